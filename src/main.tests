// These tests run the real main on a simulated machine.
import random
import server/scenarios { CommandResult, run_command, start_command }
import ./captured { lines_from }
import ./drawn
import ./model
import ./stop { Stop }
import ./quantity
import ./trench { Trench }

const lone_block = "blocks 1 spring 100N/m grip 4N sliding 75%\ncrank 70mm at 1mm/y\n"

fn with_tool(scene: fn()) {
  scenarios.run(main, autostart: false, files: [("lone", lone_block)], scene)
}

// The block breaks loose past 4 N, at 40 mm. It then loses 1 N of friction, and so slides twice
// 10 mm, in half of its period of 0.444 s.
test "a catalog worked by hand" with scenarios {
  with_tool(() => {
    expected = """
      CATALOG OF SLIPS
      Movements are in mm, and [3] is block 3.

      Slip 1 at 40y 0d 08:45:36.000, crank 40.001 mm, from block 1, for 0.223 s
         [1]   20.002
      Slip 2 at 60y 1d 02:16:48.000, crank 60.003 mm, from block 1, for 0.223 s
         [1]   20.002

      Final offsets at 70y 0d 00:00:00.000, crank 70.000 mm
         [1]   40.004

      """
    expect run_command("lone --only catalog") == CommandResult { stdout: expected }
    expect run_command("--only catalog", input: lone_block) == CommandResult { stdout: expected }
  })
}

test "a tower's fall is listed under the slip that caused it" with scenarios {
  input = """
    blocks 1 spring 100N/m grip 4N sliding 75%
    tower Chimney on 1 limit 10mm
    crank 70mm at 1mm/y
    rebuild
    crank 15mm at 1mm/y
    rebuild
    """
  with_tool(() => {
    lines = run_command("--only catalog", input: input).stdout
      .lines()
      .map(line => line.trim().first_bytes(12))
    events = lines.filter(line => line.starts_with("Slip") or line.starts_with("Chimney"))
    expect events.join("|")
      == "Slip 1 at 40|Chimney fell|Slip 2 at 60|Slip 3 at 80|Chimney fell|Chimney, on "
  })
}

// The blocks aren't linked. The mast is still swinging from slip 1 when the other block goes.
test "a slip on another block isn't blamed for a tower's fall" with scenarios {
  input = """
    blocks 2 link 0N/m
    block 2 grip 4.011N
    tower Mast on 1 period 0.8s damping 2%
    crank 70mm over 2min
    """
  with_tool(() => {
    expect run_command("--only catalog", input: input).stdout.lines()[3..8] == [
      "Slip 1 at 00:01:54.287, crank 66.667 mm, from block 1, for 0.288 s",
      "   [1]   40.168",
      "   Mast fell, 0.480 s after the slip began",
      "Slip 2 at 00:01:54.602, crank 66.851 mm, from block 2, for 0.288 s",
      "   [2]   40.279",
    ]
  })
}

// This mast's sway would pass 20 µm, but stops dead at 15 µm.
test "a limit too small for the swaying to honour is refused on its line" with scenarios {
  input = each(
    "blocks 1 mass 1kg spring 10000N/m grip 0.5N sliding 50%\n"
      + "tower Mast on 1 period 50ms limit 20um\ncrank 51um over 1d\n",
    "blocks 1\ntower Mast on 1 limit 199um\ncrank 70mm over 1min\n",
  )
  with_tool(() => {
    expect run_command("", input: input) == refusal(1, "line 2: limit has to be from 200um to 1m")
  })
}

test "a tower with the least limit falls" with scenarios {
  expected = """
    CATALOG OF SLIPS
    Movements are in mm, and [3] is block 3.

    Slip 1 at 00:00:57.144, crank 66.668 mm, from block 1, for 0.288 s
       [1]   40.337
       Mast fell, 0.012 s after the slip began

    Final offsets at 00:01:00.000, crank 70.000 mm
       [1]   40.337

    Mast, on block 1, is down. Its widest sway was 0.214 mm, and its limit is 0.200 mm.

    """
  input = "blocks 1\ntower Mast on 1 limit 0.2mm\ncrank 70mm over 1min\n"
  with_tool(() => {
    expect run_command("--only catalog", input: input) == CommandResult { stdout: expected }
  })
}

type Few = Int where 1 <= it <= 12

test "the printed movements add up to the printed offsets" (count: Few, back: Few) with scenarios {
  input = """
    blocks {count} spring 900N/m link 500N/m grip 2N
    block {min(count, back)} grip 5N
    crank 12mm over 1d
    crank -{3 * back}mm over 1min
    """
  with_tool(() => {
    printed = run_command("--only catalog", input: input).stdout
    shown = listing.read_back(printed.lines().map(line => "{line}"))
    expect shown.slips.size >= 2

    var totals = List.filled(count, 0)
    for slip in shown.slips {
      for movement in slip.movements { totals[movement.block] += movement.distance }
    }

    expect totals == shown.offsets.map(offset => Int(offset))
  })
}

test "a catalog in whole millimetres" with scenarios {
  input = "blocks 1 grip 3.85N\ncrank 150mm over 2min\n"
  expected = """
    CATALOG OF SLIPS
    Movements are in whole mm, and [3] is block 3.

    Slip 1 at 00:00:51.334, crank 64.167 mm, from block 1, for 0.288 s
       [1]       39
    Slip 2 at 00:01:22.422, crank 103.027 mm, from block 1, for 0.288 s
       [1]       39
    Slip 3 at 00:01:53.510, crank 141.887 mm, from block 1, for 0.288 s
       [1]       39

    Final offsets at 00:02:00.000, crank 150.000 mm
       [1]      117

    """
  with_tool(() => {
    expect run_command("--only catalog --whole-mm", input: input)
      == CommandResult { stdout: expected }
  })
}

test "in whole millimetres, the times, the crank and the towers keep their decimals"
    with scenarios {
  input = """
    blocks 6 link 70N/m grip 3N
    block 3 grip 5.6N
    block 6 grip 2.7N
    tower Chimney on 3 limit 8mm
    crank 78mm over 1min
    """
  expected = """
    CATALOG OF SLIPS
    Movements are in whole mm, and [3] is block 3.

    Slip 1 at 00:00:34.617, crank 45.002 mm, from block 6, for 0.325 s
       [4]       16   [5]       17   [6]       17
    Slip 2 at 00:00:38.463, crank 50.001 mm, from block 1, for 0.245 s
       [1]       24   [2]       16
    Slip 3 at 00:00:43.168, crank 56.118 mm, from block 3, for 0.288 s
       [2]       10   [3]       17
       Chimney fell, 0.095 s after the slip began
    Slip 4 at 00:00:48.268, crank 62.748 mm, from block 6, for 0.366 s
       [4]       17   [5]       20   [6]       19
    Slip 5 at 00:00:55.779, crank 72.512 mm, from block 1, for 0.423 s
       [1]       14   [2]       10   [3]       19
    Slip 6 at 00:00:58.410, crank 75.933 mm, from block 4, for 0.158 s
       [4]        9

    Final offsets at 00:01:00.000, crank 78.000 mm
       [1]       38   [2]       36   [3]       36   [4]       42   [5]       37
       [6]       36

    Chimney, on block 3, is down. Its widest sway was 8.007 mm, and its limit is 8.000 mm.

    """
  with_tool(() => {
    scenarios.write_file("row.quake", input)
    expect run_command("--whole-mm row.quake --only catalog") == CommandResult { stdout: expected }
  })
}

test "backward slips in whole millimetres" with scenarios {
  input = """
    blocks 2 grip 3.4N
    block 2 grip 4.9N
    crank 80mm over 1min
    crank -200mm over 2min
    """
  expected = """
    CATALOG OF SLIPS
    Movements are in whole mm, and [3] is block 3.

    Slip 1 at 00:00:42.501, crank 56.668 mm, from block 1, for 0.167 s
       [1]       11
    Slip 2 at 00:00:44.140, crank 58.853 mm, from block 2, for 0.315 s
       [1]       12   [2]       16
    Slip 3 at 00:01:59.454, crank -19.090 mm, from block 1, for 0.167 s
       [1]      -11
    Slip 4 at 00:02:20.019, crank -53.365 mm, from block 1, for 0.320 s
       [1]      -40   [2]      -37
    Slip 5 at 00:02:41.504, crank -89.173 mm, from block 2, for 0.344 s
       [1]      -32   [2]      -36

    Final offsets at 00:03:00.000, crank -120.000 mm
       [1]      -60   [2]      -57

    """
  with_tool(() => {
    scenarios.write_file("back.quake", input)
    expect run_command("back.quake --whole-mm --only catalog") == CommandResult { stdout: expected }
  })
}

test "a movement that's shown as 0 is still listed, and has no sign" with scenarios {
  input = """
    blocks 2 link 0N/m spring 1000N/m grip 0.7N
    block 2 spring 100N/m grip 9N
    crank -1mm over 10s
    """
  expected = """
    CATALOG OF SLIPS
    Movements are in whole mm, and [3] is block 3.

    Slip 1 at 00:00:07.010, crank -0.701 mm, from block 1, for 0.071 s
       [1]        0

    Final offsets at 00:00:10.000, crank -1.000 mm
       [1]        0   [2]        0

    """
  with_tool(() => {
    expect run_command("--only catalog --whole-mm", input: input)
      == CommandResult { stdout: expected }
  })
}

test "half a millimetre goes up" with scenarios {
  input = "blocks 1 grip 3363mN sliding 66%\ncrank 80mm over 1min\n"
  expected = """
    CATALOG OF SLIPS
    Movements are in whole mm, and [3] is block 3.

    Slip 1 at 00:00:42.039, crank 56.052 mm, from block 1, for 0.288 s
       [1]       39

    Final offsets at 00:01:00.000, crank 80.000 mm
       [1]       39

    """
  with_tool(() => {
    expect run_command("--only catalog --whole-mm", input: input)
      == CommandResult { stdout: expected }
  })
}

test "half a millimetre goes up below zero too" with scenarios {
  input = "blocks 1 grip 4366mN sliding 69%\ncrank -80mm over 1min\n"
  expected = """
    CATALOG OF SLIPS
    Movements are in whole mm, and [3] is block 3.

    Slip 1 at 00:00:54.576, crank -72.768 mm, from block 1, for 0.288 s
       [1]      -45

    Final offsets at 00:01:00.000, crank -80.000 mm
       [1]      -45

    """
  with_tool(() => {
    expect run_command("--only catalog --whole-mm", input: input)
      == CommandResult { stdout: expected }
  })
}

// Each of these slips is 40.288 mm, so rounding them alone would give 40, 40 and 81.
test "whole millimetres add up, even where the nearest ones wouldn't" with scenarios {
  input = "blocks 1\ncrank 120mm over 120s\n"
  with_tool(() => {
    lines = run_command("--only catalog --whole-mm", input: input).stdout.lines()
    expect lines.filter(line => line.starts_with("   [1]"))
      == ["   [1]       40", "   [1]       41", "   [1]       81"]
  })
}

const talk: Str = embed "../examples/talk.quake"
const talk_record: Str = embed "../test/expected/talk.txt"

test "the talk's whole record" with scenarios {
  with_tool(() => {
    expect run_command("", input: talk) == CommandResult { stdout: talk_record }
    parts =
      ["traces", "catalog", "layers"].map(part => run_command("--only {part}", input: talk).stdout)
    expect parts.join("\n") == talk_record
  })
}

const ends_forward: Str = embed "../test/expected/layers_ends_forward.txt"
const ends_near_start: Str = embed "../test/expected/layers_ends_near_start.txt"
const backward: Str = embed "../test/expected/layers_backward.txt"
const six_slips: Str = embed "../test/expected/layers_six_slips.txt"

fn to_and_fro(strokes: [Int]) -> Text {
  "blocks 1\ntrench on 1\n" + strokes.map(stroke => "crank {stroke}mm over 1min\n").join("")
}

test "the layers and the wall of a block that's cranked to and fro" with scenarios {
  (input, expected) = each(
    (to_and_fro([260, -280, 230, -330, 220]), ends_forward),
    (to_and_fro([110, -180, 150, -110]), ends_near_start),
  )
  with_tool(() => {
    expect run_command("--only layers", input: input) == CommandResult { stdout: expected }
  })
}

test "the layers and the wall of a block that only goes one way" with scenarios {
  (input, expected) = each(
    ("blocks 1\ntrench on 1\ncrank -200mm at 27mm/y\n", backward),
    ("blocks 4 link 70N/m grip 3N\nblock 3 grip 5N\ntrench on 1\ncrank 85mm over 1h\n", six_slips),
  )
  with_tool(() => {
    expect run_command("--only layers", input: input) == CommandResult { stdout: expected }
  })
}

const whole_mm_record: Str = embed "../test/expected/whole_mm.txt"

test "a whole record with its catalog in whole millimetres" with scenarios {
  input = "blocks 1\ntrench on 1\ndrum 1s\nsediment 1mm/s\ncrank 80mm over 1min\n"
  with_tool(() => {
    expect run_command("--whole-mm", input: input) == CommandResult { stdout: whole_mm_record }
  })
}

test "a log keeps its decimals under --whole-mm" with scenarios {
  input = "blocks 1 grip 3.85N\ntrench on 1\nsediment 1mm/s\ncrank 150mm over 2min\n"
  expected = """
    TRENCH LOG AT BLOCK 1
    The crew can tell a bed of 1.000 mm, and sees an offset of 1.000 mm.

    Event 1: 6.490 mm down, 00:00:06.490 ago, offset 38.860 mm, total 38.860 mm, slip 3
    Event 2: 37.578 mm down, 00:00:37.578 ago, offset 38.860 mm, total 77.720 mm, slip 2
    Event 3: 68.666 mm down, 00:01:08.666 ago, offset 38.860 mm, total 116.580 mm, slip 1

                                     What happened              The trench shows
    Earthquakes                                  3                             3
    Since the last                    00:00:06.490                  00:00:06.490
    Mean interval                     00:00:31.088                  00:00:31.088
    Shortest                          00:00:31.088                  00:00:31.088
    Longest                           00:00:31.088                  00:00:31.088
    Spread                                      0%                            0%
    Slip rate, mm/y                   30637224.000                  30637224.000

    """
  with_tool(() => {
    expect run_command("--only log --whole-mm", input: input) == CommandResult { stdout: expected }
  })
}

test "--whole-mm changes no other part, message or exit code" with scenarios {
  (args, input) = each(
    ("--only traces", talk),
    ("--only layers", talk),
    ("--only log", talk),
    ("missing", ""),
    ("--only nothing", talk),
    ("", "blocks 2\nblock 3"),
    ("--only catalog", "blocks 1 spring 10000N/m\ncrank 1000km over 1ms"),
  )
  with_tool(() => {
    expect run_command("{args} --whole-mm", input: input) == run_command(args, input: input)
  })
}

test "the help" with scenarios {
  expected = """
    usage: quake [options] [SCRIPT]
    Cranks a row of spring-linked blocks until they slip, and prints the record.
      --only NAME  print just this part of the record (one of traces, catalog, layers, log)
      --whole-mm   print the catalog's movements and final offsets in whole millimetres
      -h, --help

    """
  args = each("--help", "-h", "lone --help")
  with_tool(() => {
    expect run_command(args) == CommandResult { stdout: expected }
  })
}

test "--whole-mm takes no value" with scenarios {
  with_tool(() => {
    expect run_command("lone --whole-mm=1")
      == refusal(2, "--whole-mm doesn't take a value (see --help)")
  })
}

test "the log comes last if there's a sediment line, and otherwise only when asked" with scenarios {
  with_tool(() => {
    log = run_command("--only log", input: talk).stdout
    expect log.starts_with("TRENCH LOG AT BLOCK 5\n")
    expect run_command("", input: "{talk}erode 1mm\n").stdout == talk_record
    expect run_command("", input: "{talk}sediment 0mm/y\n").stdout == "{talk_record}\n{log}"
  })
}

const trench_example: Str = embed "../examples/trench.quake"
const trench_example_log: Str = embed "../test/expected/trench.txt"

test "the example's trench misses some slips and merges others" with scenarios {
  expect trench_example_log.contains("Missed: ") and trench_example_log.contains(", slips ")
  with_tool(() => {
    expect run_command("--only log", input: trench_example)
      == CommandResult { stdout: trench_example_log }
  })
}

test "with no trench, the log says so" with scenarios {
  with_tool(() => {
    expect run_command("lone --only log") == CommandResult { stdout: "No trench was dug.\n" }
    expect run_command("", input: "blocks 1\nsediment 1mm/y").stdout
      .ends_with("began.\n\nNo trench was dug.\n")
  })
}

test "any exhibit's whole record can be printed" (seed: u32) {
  exhibit = drawn.exhibit(seed)
  outcome = machine.run(exhibit) catch _ { return }
  lines = lines_from(print_line => print_report(Part.all, exhibit, outcome, :exact, print_line))
  expect lines.count(line => line.starts_with("Slip ") and not line.starts_with("Slip rate"))
    == outcome.slips.size
  expect lines.count(line => line.starts_with("TRENCH WALL")) == exhibit.trenches.size
  expect lines.count(line => line.starts_with("TRENCH LOG")) == exhibit.trenches.size
}

test "the ground and the crew never change the traces, the catalog or the layers" (seed: u32) {
  exhibit = drawn.exhibit(seed)
  bare = Exhibit {
    ..exhibit,
    trenches: exhibit.trenches.map(trench => Trench { block: trench.block }),
    actions: exhibit.actions.filter(action => action is :leg(_, _) | :rebuild),
  }

  parts: List<Part> = [:traces, :catalog, :layers]
  expect record(parts, exhibit) == record(parts, bare)
}

fn record(parts: [Part], exhibit: Exhibit) -> List<Text> {
  outcome = machine.run(exhibit) catch stop { return ["{stop.reason.message()} in {stop.tick}"] }
  lines_from(print_line => print_report(parts, exhibit, outcome, :exact, print_line))
}

test "a record in which nothing happens" with scenarios {
  expected = """
    PEN TRACES
    Nothing slipped, so the drum never turned.

    CATALOG OF SLIPS
    Movements are in mm, and [3] is block 3.

    Nothing slipped.

    Final offsets at 1000y 0d 00:00:00.000, crank 1.000 mm
       [1]    0.000   [2]    0.000

    Hut, on block 1, is standing. Its widest sway was 0.000 mm, and its limit is 30.000 mm.

    LAYERS OF OFFSET
    Every block is where it began.

    TRENCH WALL AT BLOCK 2
    This block never moved, so the ground is unbroken.

    """
  input = "blocks 2\ntower Hut on 1\ntrench on 2\ncrank 1mm over 1000y"
  with_tool(() => {
    expect run_command("", input: input) == CommandResult { stdout: expected }
  })
}

test "a script that takes no time has a log with no slip rate" with scenarios {
  expected = """
    PEN TRACES
    Nothing slipped, so the drum never turned.

    CATALOG OF SLIPS
    Movements are in mm, and [3] is block 3.

    Nothing slipped.

    Final offsets at 00:00:00.000, crank 0.000 mm
       [1]    0.000

    LAYERS OF OFFSET
    Every block is where it began.

    TRENCH WALL AT BLOCK 1
    This block never moved, so the ground is unbroken.

    TRENCH LOG AT BLOCK 1
    The crew can tell a bed of 1.000 mm, and sees an offset of 1.000 mm.

    Nothing slipped here.

                                     What happened              The trench shows
    Earthquakes                                  0                             0
    Since the last                               -                             -
    Mean interval                                -                             -
    Shortest                                     -                             -
    Longest                                      -                             -
    Spread                                       -                             -
    Slip rate, mm/y                              -                             -

    """
  input = "blocks 1\ntrench on 1\nsediment 1mm/y\n"
  with_tool(() => {
    expect run_command("", input: input) == CommandResult { stdout: expected }
  })
}

fn refusal(exit_code: u8, message: Str) -> CommandResult {
  CommandResult { exit_code, stderr: "quake: {message}\n" }
}

test "each way of failing has its message and its exit code" with scenarios {
  with_tool(() => {
    expect run_command("missing") == refusal(2, `"missing": no such file or folder`)
    expect run_command("", input: "blocks 2\nblock 3")
      == refusal(1, "line 2: the block has to be from 1 to 2")
    expect run_command("", input: "blocks 1 spring 10000N/m\ncrank 1000km over 1ms")
      == refusal(1, "line 2: {too_fast}")
    too_high =
      "blocks 1\ntrench on 1\nsediment 1m/y\nwait 1000000y\nerode 1m\nwait 1y\ncrank 1mm over 1s\n"
    expect run_command("", input: too_high)
      == refusal(1, "line 7: the ground would rise past 1000km")
    scenarios.write_file("binary", [u8(255)])
    expect run_command("binary") == refusal(1, "line 1: this line isn't UTF-8 text")
  })
}

const too_fast = "a block slid too fast for the machine to follow"
const off_track = "a block ran off the end of the track, which runs 1000km each way"

test "a flung block is reported with its reason, and the line of the last crank" with scenarios {
  (input, message) = each(
    ("blocks 1 mass 100g spring 10000N/m\ncrank 500m over 1ms\n", "line 2: {too_fast}"),
    (
      "blocks 1 mass 100g spring 1N/m grip 700N sliding 10%\ncrank 1000km over 100000000y\n",
      "line 2: {off_track}",
    ),
    (
      "blocks 1 mass 10kg spring 10000N/m\nwait 1s\n\ncrank 50m over 1ms\nwait 1s\n"
        + "crank 1mm over 1s\n",
      "line 4: {too_fast}",
    ),
    (
      "blocks 1 mass 10kg spring 10000N/m\ncrank -50m over 1ms\ncrank 1mm over 1ms\nrebuild\n",
      "line 3: {too_fast}",
    ),
  )
  with_tool(() => { expect run_command("", input: input) == refusal(1, message) })
}

// Lines that take so little time that a block can be flung during any of them, or after them all.
fn brief_lines(edit rng: random.Rng, longest: Int) -> List<Text> {
  List.filled_by(rng.below(6), _ => match rng.below(8) {
    0 => "rebuild"
    1 => "# a comment"
    2 | 3 => "wait {1 + rng.below(longest)}ms"
    4 => "sediment {rng.below(9)}mm/s"
    5 => "erode {1 + rng.below(9)}mm"
    else => "crank -{1 + rng.below(9)}mm over {1 + rng.below(longest)}ms"
  })
}

// A script that jerks a stiff block, or races a loose one to the end of the track.
fn reckless_script(seed: u32) -> List<Text> {
  var rng = random.new(seed)
  sign = if rng.below(2) == 0 { "" } else { "-" }
  (row, stroke, longest) = if rng.below(2) == 0 {
    ("mass 10kg spring 10000N/m", "{sign}{50 + rng.below(900)}m over {1 + rng.below(9)}ms", 5)
  } else {
    ("mass 100g spring 1N/m grip 700N", "{sign}999999m over {21 + rng.below(3)}s", 40)
  }

  var lines: List<Text> = ["blocks {1 + rng.below(2)} {row}"]
  lines.append(brief_lines(edit rng, longest))
  lines.push("crank {stroke}")
  lines + brief_lines(edit rng, longest)
}

// A line that takes time ends with it.
fn ticks_of(line: Str) -> Int {
  quantity.parse(:time, line.cut_last(' ').1 else "") catch _ { 0 }
}

// The number of the last line with a `crank` that has begun by that tick.
fn crank_line(lines: [Text], tick: Int) -> Int {
  var elapsed = 0, found = 0
  for i, line in lines {
    if elapsed >= tick { break }
    if line.starts_with("crank") { found = i + 1 }
    elapsed += ticks_of(line)
  }

  found
}

fn stepped_stop(lines: [Text]) -> Stop {
  exhibit = script.parse(lines.join("\n")) catch e { panic("{e.message}") }
  _ = model.run(exhibit) catch stop { return stop }
  panic("the script has to be stopped")
}

test "any stopped run gives the reason and the line that stepping does" (seed: u32) with scenarios {
  lines = reckless_script(seed)
  stop = stepped_stop(lines)
  reason = match stop.reason {
    :wrecked(:too_fast) => too_fast
    :wrecked(:off_track) => off_track
    :catalog_full(_, _) => panic("these scripts have few slips")
  }

  expected = refusal(1, "line {crank_line(lines, stop.tick)}: {reason}")
  with_tool(() => { expect run_command("", input: lines.join("\n")) == expected })
}

test "the reckless scripts are stopped for each reason, both before and after their ends" {
  var kinds = Set<Text>()
  for seed in 0..20 {
    lines = reckless_script(u32(seed))
    stop = stepped_stop(lines)
    kinds.add("{stop.reason} {stop.tick > lines.sum(line => ticks_of(line))}")
  }

  expect kinds.size == 4
}

// An editor that saves in Windows-1252 writes a degree sign as this one byte.
test "a script that isn't UTF-8 is refused with the line at fault" with scenarios {
  with_tool(() => {
    scenarios.write_file("dip", concat(["blocks 1\n# a dip of 45", [u8(0xb0)], "\nwait 1s\n"]))
    expect run_command("dip") == refusal(1, "line 2: this line isn't UTF-8 text")
  })
}

type HighByte = u8 where it >= 0x80

test "a stray byte is refused, on whichever line it is" (byte: HighByte, place: u16)
    with scenarios {
  at = Int(place) % (talk.size + 1)
  line = 1 + talk[..at].count("\n")
  with_tool(() => {
    scenarios.write_file("damaged", concat([talk[..at], [byte], talk[at..]]))
    expect run_command("damaged") == refusal(1, "line {line}: this line isn't UTF-8 text")
  })
}

test "a reader that goes away ends the tool with 141" with scenarios {
  with_tool(() => {
    process = start_command("lone")
    process.close_output()
    expect process.wait_for_exit(1m) == 141
  })
}
