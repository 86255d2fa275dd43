// Collects what's printed, for the tests of several modules.

// Gives `print` the way to print a line, and returns the lines that it printed.
pub fn lines_from(print: fn(fn(Str))) -> List<Text> {
  var lines = List<Text>()
  print(line => lines.push(line))
  lines
}
