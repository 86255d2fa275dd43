// Runs that are stopped, because a block was flung.
import random
import server/scenarios { run_command }
import ../main { refusal, with_tool }
import ../model
import ../quantity
import ../script
import ../stop { Stop }

const too_fast = "a block slid too fast for the machine to follow"
const off_track = "a block ran off the end of the track, which runs 1000km each way"

test "a flung block is reported with its reason, and the line of the last crank" with scenarios {
  (input, message) = each(
    ("blocks 1 spring 10000N/m\ncrank 1000km over 1ms", "line 2: {too_fast}"),
    ("blocks 1 mass 100g spring 10000N/m\ncrank 500m over 1ms\n", "line 2: {too_fast}"),
    (
      "blocks 1 mass 100g spring 1N/m grip 700N sliding 10%\ncrank 1000km over 100000000y\n",
      "line 2: {off_track}",
    ),
    (
      "blocks 1 mass 10kg spring 10000N/m\nwait 1s\n\ncrank 50m over 1ms\nwait 1s\n"
        + "crank 1mm over 1s\n",
      "line 4: {too_fast}",
    ),
    (
      "blocks 1 mass 10kg spring 10000N/m\ncrank -50m over 1ms\ncrank 1mm over 1ms\nrebuild\n",
      "line 3: {too_fast}",
    ),
  )
  with_tool(() => { expect run_command("", input: input) == refusal(1, message) })
}

// Lines that take so little time that a block can be flung during any of them, or after them all.
fn brief_lines(edit rng: random.Rng, longest: Int) -> List<Text> {
  List.filled_by(rng.below(6), _ => match rng.below(8) {
    0 => "rebuild"
    1 => "# a comment"
    2 | 3 => "wait {1 + rng.below(longest)}ms"
    4 => "sediment {rng.below(9)}mm/s"
    5 => "erode {1 + rng.below(9)}mm"
    else => "crank -{1 + rng.below(9)}mm over {1 + rng.below(longest)}ms"
  })
}

// A script that jerks a stiff block, or races a loose one to the end of the track.
fn reckless_script(seed: u32) -> List<Text> {
  var rng = random.new(seed)
  sign = if rng.below(2) == 0 { "" } else { "-" }
  (row, stroke, longest) = if rng.below(2) == 0 {
    ("mass 10kg spring 10000N/m", "{sign}{50 + rng.below(900)}m over {1 + rng.below(9)}ms", 5)
  } else {
    ("mass 100g spring 1N/m grip 700N", "{sign}999999m over {21 + rng.below(3)}s", 40)
  }

  var lines: List<Text> = ["blocks {1 + rng.below(2)} {row}"]
  lines.append(brief_lines(edit rng, longest))
  lines.push("crank {stroke}")
  lines + brief_lines(edit rng, longest)
}

// A line that takes time ends with it.
fn ticks_of(line: Str) -> Int {
  quantity.parse(:time, line.cut_last(' ').1 else "") catch _ { 0 }
}

// The number of the last line with a `crank` that has begun by that tick.
fn crank_line(lines: [Text], tick: Int) -> Int {
  var elapsed = 0, found = 0
  for i, line in lines {
    if elapsed >= tick { break }
    if line.starts_with("crank") { found = i + 1 }
    elapsed += ticks_of(line)
  }

  found
}

fn stepped_stop(lines: [Text]) -> Stop {
  exhibit = script.parse(lines.join("\n")) catch e { panic("{e.message}") }
  _ = model.run(exhibit) catch stop { return stop }
  panic("the script has to be stopped")
}

test "any stopped run gives the reason and the line that stepping does" (seed: u32) with scenarios {
  lines = reckless_script(seed)
  stop = stepped_stop(lines)
  reason = match stop.reason {
    :wrecked(:too_fast) => too_fast
    :wrecked(:off_track) => off_track
    :catalog_full(_, _) => panic("these scripts have few slips")
  }

  expected = refusal(1, "line {crank_line(lines, stop.tick)}: {reason}")
  with_tool(() => { expect run_command("", input: lines.join("\n")) == expected })
}

test "the reckless scripts are stopped for each reason, both before and after their ends" {
  var kinds = Set<Text>()
  for seed in 0..20 {
    lines = reckless_script(u32(seed))
    stop = stepped_stop(lines)
    kinds.add("{stop.reason} {stop.tick > lines.sum(line => ticks_of(line))}")
  }

  expect kinds.size == 4
}
