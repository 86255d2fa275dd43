// quake [SCRIPT] [--only PART] [--whole-mm]
//
// Runs the script in the named file, or on standard input if there's none, and prints what
// happened.
import cli
import io
import system
import ./exhibit { Exhibit }
import ./layers
import ./listing { Precision }
import ./machine { Outcome }
import ./script
import ./traces
import ./trench_log
import ./wall

type Part = traces | catalog | layers | log

// Cranks a row of spring-linked blocks until they slip, and prints the record.
data Options {
  script: cli.File?,
  only: Part?,     // print just this part of the record
  whole_mm: Bool,  // print the catalog's movements and final offsets in whole millimetres
}

Options is cli.Cli { script as "SCRIPT", only as "--only" }

fn print_report(
  parts: [Part],
  exhibit: Exhibit,
  outcome: Outcome,
  precision: Precision,
  print_line: fn(Str) fails io.Error,
) {
  for i, part in parts {
    if i > 0 { print_line("") }
    match part {
      :traces => traces.print(exhibit, outcome.paper, print_line)
      :layers => {
        layers.print(outcome.slips, outcome.offsets, print_line)
        for trench in exhibit.trenches {
          print_line("")
          wall.print(outcome.slips, trench.block, print_line)
        }
      }
      :catalog => listing.print(exhibit, outcome, precision, print_line)
      :log => trench_log.print(exhibit, outcome.slips, print_line)
    }
  }
}

// The log is left out of a script that lays no sediment, unless it's asked for.
fn parts_to_print(only: Part?, exhibit: Exhibit) -> List<Part> {
  if only is some(part) { return [part] }
  has_sediment = exhibit.actions.any(action => action is :sediment(_))
  Part.all.filter(part => part is not :log or has_sediment)
}

// Prints the message on standard error, with any control characters escaped, and returns the code.
fn complain(exit_code: u8, message: Str) -> u8 {
  io.report(exit_code, "quake: {system.unquoted_line(message)}")
}

// Gives `print` the way to print a line, and returns the exit code. All of standard output goes
// through here, since losing a line that's printed any other way would look like a panic.
fn write_output(print: fn(fn(Str) fails io.Error) fails io.Error) -> u8 {
  io.with_stdout(add => print(line => add("{line}\n"))) catch e {
    return complain(3, "the output is incomplete: {e.text()}")
  }

  0
}

fn main() -> u8 {
  options = cli.read<Options>("quake", prints_help: false) catch e {
    if e.reason is not :help { return cli.report(e) }
    return write_output(print_line => for line in e.help { print_line(line) })
  }

  bytes = io.reader_or_stdin(options.script?.path()).read_all() catch e {
    return complain(2, "{e}")
  }

  exhibit = script.parse(bytes) catch e { return complain(1, "line {e.line}: {e.message}") }
  outcome = machine.run(exhibit) catch stop {
    return complain(1, "line {exhibit.lines[stop.stroke]}: {stop.reason.message()}")
  }

  parts = parts_to_print(options.only, exhibit)
  precision: Precision = if options.whole_mm { :whole_mm } else { :exact }
  write_output(print_line => print_report(parts, exhibit, outcome, precision, print_line))
}
