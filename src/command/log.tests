// When the command prints a trench's log. trench_log.tests checks what's in one.
import server/scenarios { CommandResult, run_command }
import ../main { talk, talk_record, with_tool }

test "the log comes last if there's a sediment line, and otherwise only when asked" with scenarios {
  with_tool(() => {
    log = run_command("--only log", input: talk).stdout
    expect log.starts_with("TRENCH LOG AT BLOCK 5\n")
    expect run_command("", input: "{talk}erode 1mm\n").stdout == talk_record
    expect run_command("", input: "{talk}sediment 0mm/y\n").stdout == "{talk_record}\n{log}"
  })
}

const trench_example: Str = embed "../../examples/trench.quake"
const trench_example_log: Str = embed "../../test/expected/trench.txt"

test "the example's trench misses some slips and merges others" with scenarios {
  expect trench_example_log.contains("Missed: ") and trench_example_log.contains(", slips ")
  with_tool(() => {
    expect run_command("--only log", input: trench_example)
      == CommandResult { stdout: trench_example_log }
  })
}

test "with no trench, the log says so" with scenarios {
  with_tool(() => {
    expect run_command("lone --only log") == CommandResult { stdout: "No trench was dug.\n" }
    expect run_command("", input: "blocks 1\nsediment 1mm/y").stdout
      .ends_with("began.\n\nNo trench was dug.\n")
  })
}

test "a script that takes no time has a log with no slip rate" with scenarios {
  expected = """
    PEN TRACES
    Nothing slipped, so the drum never turned.

    CATALOG OF SLIPS
    Movements are in mm, and [3] is block 3.

    Nothing slipped.

    Final offsets at 00:00:00.000, crank 0.000 mm
       [1]    0.000

    LAYERS OF OFFSET
    Every block is where it began.

    TRENCH WALL AT BLOCK 1
    This block never moved, so the ground is unbroken.

    TRENCH LOG AT BLOCK 1
    The crew can tell a bed of 1.000 mm, and sees an offset of 1.000 mm.

    Nothing slipped here.

                                     What happened              The trench shows
    Earthquakes                                  0                             0
    Since the last                               -                             -
    Mean interval                                -                             -
    Shortest                                     -                             -
    Longest                                      -                             -
    Spread                                       -                             -
    Slip rate, mm/y                              -                             -

    """
  input = "blocks 1\ntrench on 1\nsediment 1mm/y\n"
  with_tool(() => {
    expect run_command("", input: input) == CommandResult { stdout: expected }
  })
}
