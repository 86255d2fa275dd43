import random
import ./drawn
import ./units { minute, second, year }

test "a script with every command" {
  exhibit = parse("""
    # Later settings replace earlier ones.
    blocks 4 mass 1kg spring 50N/m link 80N/m grip 3N sliding 60%

    block 2-3 grip 5.5N  # a rough patch
    block 3 link 0N/m
    tower Hāwea on 4 period 1.2s damping 5% limit 2cm
    tower Shed on 1
    pen on 4
    pen on 1
    drum 10s
    trench on 2
    trench on 3 sees 1km bed 5mm bed 0mm
    crank 20cm over 2min
    wait 5s
    rebuild
    crank -54mm at 27mm/y
    sediment 2mm/y
    erode 3cm
    """)
  usual = Settings { mass: 1000, spring: 50, link: 80, grip: 3_000_000, sliding: 60 }
  rough = Settings { ..usual, grip: 5_500_000 }
  expect exhibit.blocks == [usual, rough, Settings { ..rough, link: 0 }, usual]
  expect exhibit.towers == [
    Design { name: "Hāwea", block: 3, period: 1200, damping: 5, limit: 20_000 },
    Design { name: "Shed", block: 0, period: 400, damping: 10, limit: 30_000 },
  ]
  expect exhibit.pens == [3, 0] and exhibit.drum_turn == 10 * second
  expect exhibit.trenches == [
    Trench { block: 1, thinnest_bed: 1000, sees: 1000 },
    Trench { block: 2, thinnest_bed: 0, sees: 1_000_000_000 },
  ]
  expect exhibit.actions == [
    :leg(200_000, 2 * minute),
    :leg(200_000, 5 * second),
    :rebuild,
    :leg(146_000, 2 * year),
    :sediment(2000),
    :erode(30_000),
  ]
  expect exhibit.lines == [13, 14, 15, 16, 17, 18]
}

test "a script saved on Windows reads the same" {
  expect parse("\u{feff}blocks 2\r\nwait 1s\r\n") == parse("blocks 2\nwait 1s")
}

test "a comment ends at a lone carriage return, as the line does in an editor" {
  expect parse("blocks 1 # one block\rcrank 100mm over 1s\r").actions == [:leg(100_000, second)]
}

test "with no pens, the middle block gets one" {
  expect parse("blocks 1").pens == [0] and parse("blocks 5").pens == [2]
}

test "a speed that doesn't divide the distance rounds the time up" {
  expect parse("blocks 1\ncrank 1mm at 3mm/s").actions == [:leg(1000, 334)]
  expect parse("blocks 1\ncrank 1um at 1km/ms").actions == [:leg(1, 1)]
}

test "a rate of sediment is exact in any unit of time" (length: ground.Micrometres) {
  (symbol, in_a_year) = each(
    ("ms", 31_536_000_000),
    ("s", 31_536_000),
    ("min", 525_600),
    ("h", 8760),
    ("d", 365),
    ("y", 1),
  )
  expect parse("blocks 1\nsediment {length}um/{symbol}").actions
    == [:sediment(i128(length) * in_a_year)]
}

fn complaint(text: Str) -> Text {
  _ = parse(text) catch e { return "{e.line}: {e.message}" }
  "accepted"
}

test complaint {
  ""                                     => "1: a script has to begin with its row of blocks, as in: blocks 8"
  "\nwait 1s"                            => "2: a script has to begin with its row of blocks, as in: blocks 8"
  "blocks 0"                             => "1: the number of blocks has to be from 1 to 1000000"
  "blocks"                               => "1: expected a whole number, but the line ended"
  "blocks 2\nblocks 2"                   => "2: there's already a row of blocks"
  "blocks 2\nspin"                       => "2: expected blocks, block, tower, pen, drum, trench, crank, wait, rebuild, sediment or erode, but found 'spin'"
  "blocks 2 weight 1kg"                  => "1: expected mass, spring, link, grip or sliding, but found 'weight'"
  "blocks 2 mass 99g"                    => "1: mass has to be from 100g to 10kg"
  "blocks 2 grip 4"                      => "1: expected a force, such as 4N, but found '4'"
  "blocks 2 grip 0.4N"                   => "1: grip has to be from 500mN to 1000N"
  "blocks 2 sliding 100%"                => "1: sliding has to be from 10% to 99%"
  "blocks 2 link 0.5N/m"                 => "1: 0.5N/m is finer than the machine can measure"
  "blocks 2\nblock 1-3"                  => "2: the block has to be from 1 to 2"
  "blocks 2\nblock 2-1"                  => "2: a run of blocks has to go upward, as 3-5 does"
  "blocks 2\nwait 1s\nblock 1"           => "3: the exhibit has to be set up before it runs, so move this line up"
  "blocks 2\ntower A at 1"               => "2: expected a place, such as: on 3, but found 'at'"
  "blocks 2\ntower A on 3"               => "2: the block has to be from 1 to 2"
  "blocks 2\ntower A on 1 period 6s"     => "2: period has to be from 50ms to 5s"
  "blocks 2\ntower A on 1 height 1m"     => "2: expected period, damping or limit, but found 'height'"
  "blocks 2\ntower A on 1 damping 0%"    => "2: damping has to be from 1% to 100%"
  "blocks 2\ntower A on 1 limit 2m"      => "2: limit has to be from 200um to 1m"
  "blocks 2\ntower A on 1\ntower A on 2" => "3: there's already a tower called A"
  "blocks 2\ntower \u{1b}[2J on 1"       => "2: that name can't be printed"
  "blocks 2\nwait 1s\ntower A on 1"      => "3: the exhibit has to be set up before it runs, so move this line up"
  "blocks 2\nwait 1s\npen on 1"          => "3: the exhibit has to be set up before it runs, so move this line up"
  "blocks 2\nwait 1s\ndrum 2s"           => "3: the exhibit has to be set up before it runs, so move this line up"
  "blocks 2\nrebuild\ntrench on 1"       => "3: the exhibit has to be set up before it runs, so move this line up"
  "blocks 2\ntrench on 1 deep 1m"        => "2: expected bed or sees, but found 'deep'"
  "blocks 2\ntrench on 1 bed -1um"       => "2: bed has to be from 0km to 1km"
  "blocks 2\ntrench on 1 sees 1.001km"   => "2: sees has to be from 0km to 1km"
  "blocks 2\nwait 999999999y"            => "2: the wait has to be from 1ms to 100000000y"
  "blocks 2\ncrank 1m at 1mm"            => "2: expected a speed, such as 2mm/s or 27mm/y, but found '1mm'"
  "blocks 2\ndrum 10ms"                  => "2: a turn of the drum has to be from 1s to 1h"
  "blocks 2\nwait 0s"                    => "2: the wait has to be from 1ms to 100000000y"
  "blocks 2\nwait 1s 2s"                 => "2: expected the end of the line, but found '2s'"
  "blocks 2\ncrank 0mm over 1s"          => "2: to hold the crank still, use wait"
  "blocks 2\ncrank 1m in 1s"             => "2: expected over or at, but found 'in'"
  "blocks 2\ncrank 1m at 1mm/2s"         => "2: expected a speed, such as 2mm/s or 27mm/y, but found '1mm/2s'"
  "blocks 2\ncrank 1m at 0mm/s"          => "2: the speed's length has to be from 1um to 1000km"
  "blocks 2\ncrank 1001km over 1y"       => "2: the crank would leave the track, which runs 1000km each way"
  "blocks 2\ncrank 1000km at 1um/y"      => "2: the script would last over 100 million years"
  "blocks 2\nwait 100000000y\nwait 1ms"  => "3: the script would last over 100 million years"
}

// Each case is what follows `blocks 1` on line 1.
fn ground_complaint(lines: Str) -> Text { complaint("blocks 1\n{lines}") }

test ground_complaint {
  "sediment 0mm/y\nwait 100000000y"     => "accepted"
  "sediment 1000km/ms\nwait 1ms\nerode 1000km\nwait 1ms" => "accepted"
  "sediment 1000km/ms\nwait 100000000y" => "3: the ground would rise past 1000km"
  "sediment 1km/s\nwait 1000s\nsediment 1um/y\nwait 1ms" => "5: the ground would rise past 1000km"
  "sediment 1km/s\ncrank 1001mm at 1mm/s\nerode 1000km" => "3: the ground would rise past 1000km"
  "sediment -1mm/y"                     => "2: the speed's length has to be from 0km to 1000km"
  "sediment 2mm"                        => "2: expected a speed, such as 2mm/s or 27mm/y, but found '2mm'"
  "erode 0mm"                           => "2: the erosion has to be from 1um to 1000km"
  "erode 1000.001km"                    => "2: the erosion has to be from 1um to 1000km"
  "sediment 0mm/y\ntrench on 1"         => "3: the exhibit has to be set up before it runs, so move this line up"
  "erode 1um\npen on 1"                 => "3: the exhibit has to be set up before it runs, so move this line up"
}

// Writes an amount in one of the units, each of which is a symbol and how many decimal places it
// takes to reach the machine's own.
fn written(edit rng: random.Rng, amount: Int, choices: [(Text, Int)]) -> Text {
  (symbol, places) = choices[rng.below(choices.size)]
  digits = amount.abs().zero_pad(places + 1)
  point = digits.size - places
  decimals = if places == 0 { "" } else { ".{digits[point..]}" }
  "{if amount < 0 { "-" } else { "" }}{digits[..point]}{decimals}{symbol}"
}

const lengths: List<(Text, Int)> = [("um", 0), ("mm", 3), ("cm", 4), ("m", 6), ("km", 9)]
const times: List<(Text, Int)> = [("ms", 0), ("s", 3)]
const masses: List<(Text, Int)> = [("g", 0), ("kg", 3)]
const forces: List<(Text, Int)> = [("mN", 3), ("N", 6)]

// The lines of a script that describes the exhibit, among blank lines and comments.
fn script_for(exhibit: Exhibit, seed: u32) -> List<Text> {
  var rng = random.new(seed), crank = 0
  var lines: List<Text> = ["# Drawn", "blocks {exhibit.blocks.size}", ""]
  for i, block in exhibit.blocks {
    mass = written(edit rng, block.mass, masses)
    grip = written(edit rng, block.grip, forces)
    lines.push("block {i + 1} mass {mass} grip {grip} sliding {block.sliding}% # link 1N/m")

    // This also sets the later blocks, whose own lines then replace it.
    lines.push("block {i + 1}-{exhibit.blocks.size} link {block.link}N/m spring {block.spring}N/m")
  }

  for tower in exhibit.towers {
    period = written(edit rng, tower.period, times)
    limit = written(edit rng, tower.limit, lengths)
    settings = "limit {limit} period {period} damping {tower.damping}%"
    lines.push("tower {tower.name} on {tower.block + 1} {settings}")
  }

  for block in exhibit.pens { lines.push("pen on {block + 1}") }
  for trench in exhibit.trenches {
    bed = written(edit rng, trench.thinnest_bed, lengths)
    sees = written(edit rng, trench.sees, lengths)
    lines.push("\ttrench  on {trench.block + 1} bed {bed} sees {sees}")
  }

  lines.push("drum {written(edit rng, exhibit.drum_turn, times)}")
  for action in exhibit.actions {
    match action {
      :leg(to, duration) => {
        time = written(edit rng, duration, times)
        distance = written(edit rng, to - crank, lengths)
        lines.push(if to == crank { "wait {time}" } else { "crank {distance} over {time}" })
        crank = to
      }
      :rebuild => lines.push("rebuild")
      :sediment(rate) => lines.push("sediment {written(edit rng, Int(rate), lengths)}/y")
      :erode(depth) => lines.push("erode {written(edit rng, depth, lengths)}")
    }
  }

  lines
}

const line_endings: List<Text> = ["\n", "\r\n", "\r"]

test "any exhibit that's written as a script reads back the same" (seed: u32) {
  var exhibit = drawn.exhibit(seed)
  lines = script_for(exhibit, seed)
  if exhibit.pens.is_empty() { exhibit.pens = [(exhibit.blocks.size - 1) / 2] }
  for i, line in lines {
    if line.cut(' ').0 is "crank" | "wait" | "rebuild" | "sediment" | "erode" {
      exhibit.lines.push(i + 1)
    }
  }

  expect parse(lines.join(each(line_endings))) == exhibit
}

test "a stray word is refused, on whichever line it is" (seed: u32, place: u16) {
  var lines = script_for(drawn.exhibit(seed), seed)
  index = Int(place) % lines.size
  lines[index] = "{lines[index].cut('#').0} stray"
  expect complaint(lines.join(each(line_endings))).starts_with("{index + 1}: expected ")
}

type Micrometres = Int where 1 <= it <= 1_000_000

test "a stroke takes the fewest ticks that keep it within its speed" (
  distance: Micrometres,
  step: Micrometres,
) {
  (symbol, period) = each(
    ("ms", 1),
    ("s", 1000),
    ("min", 60_000),
    ("h", 3_600_000),
    ("d", 86_400_000),
    ("y", 31_536_000_000),
  )
  direction = each(-1, 1)
  actions = parse("blocks 1\ncrank {direction * distance}um at {step}um/{symbol}").actions
  [:leg(to, duration)] = actions[..] else panic("there's one stroke")
  expect to == direction * distance
  expect (duration - 1) * step < distance * period <= duration * step
}
