// What --whole-mm changes, and what it doesn't.
import server/scenarios { CommandResult, run_command }
import ../main { talk, with_tool }

test "a catalog in whole millimetres" with scenarios {
  input = "blocks 1 grip 3.85N\ncrank 150mm over 2min\n"
  expected = """
    CATALOG OF SLIPS
    Movements are in whole mm, and [3] is block 3.

    Slip 1 at 00:00:51.334, crank 64.167 mm, from block 1, for 0.288 s
       [1]       39
    Slip 2 at 00:01:22.422, crank 103.027 mm, from block 1, for 0.288 s
       [1]       39
    Slip 3 at 00:01:53.510, crank 141.887 mm, from block 1, for 0.288 s
       [1]       39

    Final offsets at 00:02:00.000, crank 150.000 mm
       [1]      117

    """
  with_tool(() => {
    expect run_command("--only catalog --whole-mm", input: input)
      == CommandResult { stdout: expected }
  })
}

test "in whole millimetres, the times, the crank and the towers keep their decimals"
    with scenarios {
  input = """
    blocks 6 link 70N/m grip 3N
    block 3 grip 5.6N
    block 6 grip 2.7N
    tower Chimney on 3 limit 8mm
    crank 78mm over 1min
    """
  expected = """
    CATALOG OF SLIPS
    Movements are in whole mm, and [3] is block 3.

    Slip 1 at 00:00:34.617, crank 45.002 mm, from block 6, for 0.325 s
       [4]       16   [5]       17   [6]       17
    Slip 2 at 00:00:38.463, crank 50.001 mm, from block 1, for 0.245 s
       [1]       24   [2]       16
    Slip 3 at 00:00:43.168, crank 56.118 mm, from block 3, for 0.288 s
       [2]       10   [3]       17
       Chimney fell, 0.095 s after the slip began
    Slip 4 at 00:00:48.268, crank 62.748 mm, from block 6, for 0.366 s
       [4]       17   [5]       20   [6]       19
    Slip 5 at 00:00:55.779, crank 72.512 mm, from block 1, for 0.423 s
       [1]       14   [2]       10   [3]       19
    Slip 6 at 00:00:58.410, crank 75.933 mm, from block 4, for 0.158 s
       [4]        9

    Final offsets at 00:01:00.000, crank 78.000 mm
       [1]       38   [2]       36   [3]       36   [4]       42   [5]       37
       [6]       36

    Chimney, on block 3, is down. Its widest sway was 8.007 mm, and its limit is 8.000 mm.

    """
  with_tool(() => {
    scenarios.write_file("row.quake", input)
    expect run_command("--whole-mm row.quake --only catalog") == CommandResult { stdout: expected }
  })
}

test "backward slips in whole millimetres" with scenarios {
  input = """
    blocks 2 grip 3.4N
    block 2 grip 4.9N
    crank 80mm over 1min
    crank -200mm over 2min
    """
  expected = """
    CATALOG OF SLIPS
    Movements are in whole mm, and [3] is block 3.

    Slip 1 at 00:00:42.501, crank 56.668 mm, from block 1, for 0.167 s
       [1]       11
    Slip 2 at 00:00:44.140, crank 58.853 mm, from block 2, for 0.315 s
       [1]       12   [2]       16
    Slip 3 at 00:01:59.454, crank -19.090 mm, from block 1, for 0.167 s
       [1]      -11
    Slip 4 at 00:02:20.019, crank -53.365 mm, from block 1, for 0.320 s
       [1]      -40   [2]      -37
    Slip 5 at 00:02:41.504, crank -89.173 mm, from block 2, for 0.344 s
       [1]      -32   [2]      -36

    Final offsets at 00:03:00.000, crank -120.000 mm
       [1]      -60   [2]      -57

    """
  with_tool(() => {
    scenarios.write_file("back.quake", input)
    expect run_command("back.quake --whole-mm --only catalog") == CommandResult { stdout: expected }
  })
}

test "a movement that's shown as 0 is still listed, and has no sign" with scenarios {
  input = """
    blocks 2 link 0N/m spring 1000N/m grip 0.7N
    block 2 spring 100N/m grip 9N
    crank -1mm over 10s
    """
  expected = """
    CATALOG OF SLIPS
    Movements are in whole mm, and [3] is block 3.

    Slip 1 at 00:00:07.010, crank -0.701 mm, from block 1, for 0.071 s
       [1]        0

    Final offsets at 00:00:10.000, crank -1.000 mm
       [1]        0   [2]        0

    """
  with_tool(() => {
    expect run_command("--only catalog --whole-mm", input: input)
      == CommandResult { stdout: expected }
  })
}

test "half a millimetre goes up" with scenarios {
  input = "blocks 1 grip 3363mN sliding 66%\ncrank 80mm over 1min\n"
  expected = """
    CATALOG OF SLIPS
    Movements are in whole mm, and [3] is block 3.

    Slip 1 at 00:00:42.039, crank 56.052 mm, from block 1, for 0.288 s
       [1]       39

    Final offsets at 00:01:00.000, crank 80.000 mm
       [1]       39

    """
  with_tool(() => {
    expect run_command("--only catalog --whole-mm", input: input)
      == CommandResult { stdout: expected }
  })
}

test "half a millimetre goes up below zero too" with scenarios {
  input = "blocks 1 grip 4366mN sliding 69%\ncrank -80mm over 1min\n"
  expected = """
    CATALOG OF SLIPS
    Movements are in whole mm, and [3] is block 3.

    Slip 1 at 00:00:54.576, crank -72.768 mm, from block 1, for 0.288 s
       [1]      -45

    Final offsets at 00:01:00.000, crank -80.000 mm
       [1]      -45

    """
  with_tool(() => {
    expect run_command("--only catalog --whole-mm", input: input)
      == CommandResult { stdout: expected }
  })
}

// Each of these slips is 40.288 mm, so rounding them alone would give 40, 40 and 81.
test "whole millimetres add up, even where the nearest ones wouldn't" with scenarios {
  input = "blocks 1\ncrank 120mm over 120s\n"
  with_tool(() => {
    lines = run_command("--only catalog --whole-mm", input: input).stdout.lines()
    expect lines.filter(line => line.starts_with("   [1]"))
      == ["   [1]       40", "   [1]       41", "   [1]       81"]
  })
}

const whole_mm_record: Str = embed "../../test/expected/whole_mm.txt"

test "a whole record with its catalog in whole millimetres" with scenarios {
  input = "blocks 1\ntrench on 1\ndrum 1s\nsediment 1mm/s\ncrank 80mm over 1min\n"
  with_tool(() => {
    expect run_command("--whole-mm", input: input) == CommandResult { stdout: whole_mm_record }
  })
}

test "a log keeps its decimals under --whole-mm" with scenarios {
  input = "blocks 1 grip 3.85N\ntrench on 1\nsediment 1mm/s\ncrank 150mm over 2min\n"
  expected = """
    TRENCH LOG AT BLOCK 1
    The crew can tell a bed of 1.000 mm, and sees an offset of 1.000 mm.

    Event 1: 6.490 mm down, 00:00:06.490 ago, offset 38.860 mm, total 38.860 mm, slip 3
    Event 2: 37.578 mm down, 00:00:37.578 ago, offset 38.860 mm, total 77.720 mm, slip 2
    Event 3: 68.666 mm down, 00:01:08.666 ago, offset 38.860 mm, total 116.580 mm, slip 1

                                     What happened              The trench shows
    Earthquakes                                  3                             3
    Since the last                    00:00:06.490                  00:00:06.490
    Mean interval                     00:00:31.088                  00:00:31.088
    Shortest                          00:00:31.088                  00:00:31.088
    Longest                           00:00:31.088                  00:00:31.088
    Spread                                      0%                            0%
    Slip rate, mm/y                   30637224.000                  30637224.000

    """
  with_tool(() => {
    expect run_command("--only log --whole-mm", input: input) == CommandResult { stdout: expected }
  })
}

test "--whole-mm changes no other part, message or exit code" with scenarios {
  (args, input) = each(
    ("--only traces", talk),
    ("--only layers", talk),
    ("--only log", talk),
    ("missing", ""),
    ("--only nothing", talk),
    ("", "blocks 2\nblock 3"),
    ("--only catalog", "blocks 1 spring 10000N/m\ncrank 1000km over 1ms"),
  )
  with_tool(() => {
    expect run_command("{args} --whole-mm", input: input) == run_command(args, input: input)
  })
}
