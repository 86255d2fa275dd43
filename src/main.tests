// Tests of the whole record. Those of each part, and of the options and failures, are in command/,
// and share these helpers.
import server/scenarios { CommandResult, run_command }
import ./captured { lines_from }
import ./drawn
import ./trench { Trench }

pub const lone_block = "blocks 1 spring 100N/m grip 4N sliding 75%\ncrank 70mm at 1mm/y\n"

pub const talk: Str = embed "../examples/talk.quake"
pub const talk_record: Str = embed "../test/expected/talk.txt"

// Runs the real main on a simulated machine, which has `lone_block` in the file "lone".
pub fn with_tool(scene: fn()) {
  scenarios.run(main, autostart: false, files: [("lone", lone_block)], scene)
}

pub fn refusal(exit_code: u8, message: Str) -> CommandResult {
  CommandResult { exit_code, stderr: "quake: {message}\n" }
}

test "the talk's whole record" with scenarios {
  with_tool(() => {
    expect run_command("", input: talk) == CommandResult { stdout: talk_record }
    parts =
      ["traces", "catalog", "layers"].map(part => run_command("--only {part}", input: talk).stdout)
    expect parts.join("\n") == talk_record
  })
}

const readme: Str = embed "../README.md"
const first_example: Str = embed "../examples/first.quake"

// The text as a block of code in README.md, with the blank lines that set it apart.
fn code_block(text: Str) -> Text {
  lines = text.lines().map(line => if line.is_empty() { "" } else { "    {line}" })
  ":\n\n{lines.join("\n")}\n\n"
}

test "README.md's first run is as it's shown" with scenarios {
  expect readme.contains(code_block(first_example))
  with_tool(() => {
    expect readme.contains(code_block(run_command("", input: first_example).stdout))
  })
}

test "a record in which nothing happens" with scenarios {
  expected = """
    PEN TRACES
    Nothing slipped, so the drum never turned.

    CATALOG OF SLIPS
    Movements are in mm, and [3] is block 3.

    Nothing slipped.

    Final offsets at 1000y 0d 00:00:00.000, crank 1.000 mm
       [1]    0.000   [2]    0.000

    Hut, on block 1, is standing. Its widest sway was 0.000 mm, and its limit is 30.000 mm.

    LAYERS OF OFFSET
    Every block is where it began.

    TRENCH WALL AT BLOCK 2
    This block never moved, so the ground is unbroken.

    """
  input = "blocks 2\ntower Hut on 1\ntrench on 2\ncrank 1mm over 1000y"
  with_tool(() => {
    expect run_command("", input: input) == CommandResult { stdout: expected }
  })
}

test "any exhibit's whole record can be printed" (seed: u32) {
  exhibit = drawn.exhibit(seed)
  outcome = machine.run(exhibit) catch _ { return }
  lines = lines_from(print_line => print_report(Part.all, exhibit, outcome, :exact, print_line))
  expect lines.count(line => line.starts_with("Slip ") and not line.starts_with("Slip rate"))
    == outcome.slips.size
  expect lines.count(line => line.starts_with("TRENCH WALL")) == exhibit.trenches.size
  expect lines.count(line => line.starts_with("TRENCH LOG")) == exhibit.trenches.size
}

fn record(parts: [Part], exhibit: Exhibit) -> List<Text> {
  outcome = machine.run(exhibit) catch stop { return ["{stop.reason.message()} in {stop.tick}"] }
  lines_from(print_line => print_report(parts, exhibit, outcome, :exact, print_line))
}

test "the ground and the crew never change the traces, the catalog or the layers" (seed: u32) {
  exhibit = drawn.exhibit(seed)
  bare = Exhibit {
    ..exhibit,
    trenches: exhibit.trenches.map(trench => Trench { block: trench.block }),
    actions: exhibit.actions.filter(action => action is :leg(_, _) | :rebuild),
  }

  parts: List<Part> = [:traces, :catalog, :layers]
  expect record(parts, exhibit) == record(parts, bare)
}
