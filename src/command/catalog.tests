// The catalog, as the command prints it.
import server/scenarios { CommandResult, run_command }
import ../listing { read_back }
import ../main { lone_block, with_tool }

// The block breaks loose past 4 N, at 40 mm. It then loses 1 N of friction, and so slides twice
// 10 mm, in half of its period of 0.444 s.
test "a catalog worked by hand" with scenarios {
  with_tool(() => {
    expected = """
      CATALOG OF SLIPS
      Movements are in mm, and [3] is block 3.

      Slip 1 at 40y 0d 08:45:36.000, crank 40.001 mm, from block 1, for 0.223 s
         [1]   20.002
      Slip 2 at 60y 1d 02:16:48.000, crank 60.003 mm, from block 1, for 0.223 s
         [1]   20.002

      Final offsets at 70y 0d 00:00:00.000, crank 70.000 mm
         [1]   40.004

      """
    expect run_command("lone --only catalog") == CommandResult { stdout: expected }
    expect run_command("--only catalog", input: lone_block) == CommandResult { stdout: expected }
  })
}

test "a tower's fall is listed under the slip that caused it" with scenarios {
  input = """
    blocks 1 spring 100N/m grip 4N sliding 75%
    tower Chimney on 1 limit 10mm
    crank 70mm at 1mm/y
    rebuild
    crank 15mm at 1mm/y
    rebuild
    """
  with_tool(() => {
    lines = run_command("--only catalog", input: input).stdout
      .lines()
      .map(line => line.trim().first_bytes(12))
    events = lines.filter(line => line.starts_with("Slip") or line.starts_with("Chimney"))
    expect events.join("|")
      == "Slip 1 at 40|Chimney fell|Slip 2 at 60|Slip 3 at 80|Chimney fell|Chimney, on "
  })
}

// The blocks aren't linked. The mast is still swinging from slip 1 when the other block goes.
test "a slip on another block isn't blamed for a tower's fall" with scenarios {
  input = """
    blocks 2 link 0N/m
    block 2 grip 4.011N
    tower Mast on 1 period 0.8s damping 2%
    crank 70mm over 2min
    """
  with_tool(() => {
    expect run_command("--only catalog", input: input).stdout.lines()[3..8] == [
      "Slip 1 at 00:01:54.287, crank 66.667 mm, from block 1, for 0.288 s",
      "   [1]   40.168",
      "   Mast fell, 0.480 s after the slip began",
      "Slip 2 at 00:01:54.602, crank 66.851 mm, from block 2, for 0.288 s",
      "   [2]   40.279",
    ]
  })
}

test "a tower with the least limit falls" with scenarios {
  expected = """
    CATALOG OF SLIPS
    Movements are in mm, and [3] is block 3.

    Slip 1 at 00:00:57.144, crank 66.668 mm, from block 1, for 0.288 s
       [1]   40.337
       Mast fell, 0.012 s after the slip began

    Final offsets at 00:01:00.000, crank 70.000 mm
       [1]   40.337

    Mast, on block 1, is down. Its widest sway was 0.214 mm, and its limit is 0.200 mm.

    """
  input = "blocks 1\ntower Mast on 1 limit 0.2mm\ncrank 70mm over 1min\n"
  with_tool(() => {
    expect run_command("--only catalog", input: input) == CommandResult { stdout: expected }
  })
}

type Few = Int where 1 <= it <= 12

test "the printed movements add up to the printed offsets" (count: Few, back: Few) with scenarios {
  input = """
    blocks {count} spring 900N/m link 500N/m grip 2N
    block {min(count, back)} grip 5N
    crank 12mm over 1d
    crank -{3 * back}mm over 1min
    """
  with_tool(() => {
    printed = run_command("--only catalog", input: input).stdout
    shown = read_back(printed.lines().map(line => "{line}"))
    expect shown.slips.size >= 2

    var totals = List.filled(count, 0)
    for slip in shown.slips {
      for movement in slip.movements { totals[movement.block] += movement.distance }
    }

    expect totals == shown.offsets.map(offset => Int(offset))
  })
}
