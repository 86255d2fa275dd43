import random
import ./block { Settings }
import ./captured { lines_from }
import ./drawn
import ./exhibit { Action }
import ./log_model
import ./machine
import ./script
import ./units { millimetre, second, year }

fn log_lines(exhibit: Exhibit, slips: [Slip]) -> List<Text> {
  lines_from(print_line => print(exhibit, slips, print_line))
}

fn logged(text: Str) -> Text {
  exhibit = script.parse(text)
  log_lines(exhibit, machine.run(exhibit).slips).join("\n")
}

test "a small slip is missed, and two close ones merge" {
  text = """
    blocks 2 link 30N/m
    block 2 grip 7N
    trench on 1 bed 2mm sees 30mm
    sediment 2mm/y
    crank 250mm at 27mm/y
    """
  expect logged(text) == """
    TRENCH LOG AT BLOCK 1
    The crew can tell a bed of 2.000 mm, and sees an offset of 30.000 mm.

    Event 1: 2.570 mm down, 1y 104d 00:55:28.000 ago, offset 64.043 mm, total 64.043 mm, slips 4 to 5
    Event 2: 6.948 mm down, 3y 172d 22:17:36.000 ago, offset 43.298 mm, total 107.341 mm, slip 3
    Event 3: 10.864 mm down, 5y 157d 16:58:08.000 ago, offset 50.795 mm, total 158.136 mm, slip 2
    Missed: 13.580 mm down, 6y 288d 09:22:24.000 ago, offset 26.667 mm, total 184.803 mm, slip 1

                                     What happened              The trench shows
    Earthquakes                                  5                             3
    Since the last            1y 104d 00:55:28.000          1y 104d 00:55:28.000
    Mean interval             1y 137d 08:06:44.000           2y 26d 20:01:20.000
    Shortest                     337d 05:54:56.000          1y 349d 18:40:32.000
    Longest                   1y 349d 18:40:32.000           2y 68d 21:22:08.000
    Spread                                     31%                            7%
    Slip rate, mm/y                         19.958                        17.078
    """
}

test "slips merge where no sediment fell, and where it was eroded" {
  text = """
    blocks 1
    trench on 1
    sediment 4mm/y
    crank 120mm at 20mm/y
    sediment 0mm/y
    crank 80mm at 20mm/y
    sediment 10mm/y
    crank 120mm at 20mm/y
    erode 30mm
    wait 300y
    """
  expect logged(text) == """
    TRENCH LOG AT BLOCK 1
    The crew can tell a bed of 1.000 mm, and sees an offset of 1.000 mm.

    Event 1: 3000.000 mm down, 300y 243d 05:13:33.600 ago, offset 80.002 mm, total 80.002 mm, slips 6 to 7
    Event 2: 3016.665 mm down, 304y 243d 06:06:07.200 ago, offset 40.001 mm, total 120.003 mm, slip 5
    Event 3: 3030.000 mm down, 306y 243d 06:32:24.000 ago, offset 80.002 mm, total 200.005 mm, slips 3 to 4
    Event 4: 3032.667 mm down, 310y 243d 07:24:57.600 ago, offset 40.001 mm, total 240.006 mm, slip 2
    Event 5: 3040.667 mm down, 312y 243d 07:51:14.400 ago, offset 40.001 mm, total 280.007 mm, slip 1

                                     What happened              The trench shows
    Earthquakes                                  7                             5
    Since the last          300y 243d 05:13:33.600        300y 243d 05:13:33.600
    Mean interval               2y 0d 00:26:16.800            3y 0d 00:39:25.200
    Shortest                    2y 0d 00:26:16.800            2y 0d 00:26:16.800
    Longest                     2y 0d 00:26:16.800            4y 0d 00:52:33.600
    Spread                                      0%                           38%
    Slip rate, mm/y                          0.886                         0.886
    """
}

test "each trench has its own log, and both settings are exact to the micrometre" {
  text = """
    blocks 1
    trench on 1 bed 40.288mm sees 40.288mm
    trench on 1 bed 40.289mm
    trench on 1 bed 0mm sees 40.289mm
    sediment 1mm/s
    crank 150mm over 150s
    """
  expect logged(text) == """
    TRENCH LOG AT BLOCK 1
    The crew can tell a bed of 40.288 mm, and sees an offset of 40.288 mm.

    Event 1: 2.757 mm down, 00:00:02.757 ago, offset 40.288 mm, total 40.288 mm, slip 3
    Event 2: 43.045 mm down, 00:00:43.045 ago, offset 40.288 mm, total 80.576 mm, slip 2
    Event 3: 83.333 mm down, 00:01:23.333 ago, offset 40.288 mm, total 120.864 mm, slip 1

                                     What happened              The trench shows
    Earthquakes                                  3                             3
    Since the last                    00:00:02.757                  00:00:02.757
    Mean interval                     00:00:40.288                  00:00:40.288
    Shortest                          00:00:40.288                  00:00:40.288
    Longest                           00:00:40.288                  00:00:40.288
    Spread                                      0%                            0%
    Slip rate, mm/y                   25410447.360                  25410447.360

    TRENCH LOG AT BLOCK 1
    The crew can tell a bed of 40.289 mm, and sees an offset of 1.000 mm.

    Event 1: 2.757 mm down, 00:00:02.757 ago, offset 120.864 mm, total 120.864 mm, slips 1 to 3

                                     What happened              The trench shows
    Earthquakes                                  3                             1
    Since the last                    00:00:02.757                  00:00:02.757
    Mean interval                     00:00:40.288                             -
    Shortest                          00:00:40.288                             -
    Longest                           00:00:40.288                             -
    Spread                                      0%                             -
    Slip rate, mm/y                   25410447.360                  25410447.360

    TRENCH LOG AT BLOCK 1
    The crew can tell a bed of 0.000 mm, and sees an offset of 40.289 mm.

    Missed: 2.757 mm down, 00:00:02.757 ago, offset 40.288 mm, total 40.288 mm, slip 3
    Missed: 43.045 mm down, 00:00:43.045 ago, offset 40.288 mm, total 80.576 mm, slip 2
    Missed: 83.333 mm down, 00:01:23.333 ago, offset 40.288 mm, total 120.864 mm, slip 1

                                     What happened              The trench shows
    Earthquakes                                  3                             0
    Since the last                    00:00:02.757                             -
    Mean interval                     00:00:40.288                             -
    Shortest                          00:00:40.288                             -
    Longest                           00:00:40.288                             -
    Spread                                      0%                             -
    Slip rate, mm/y                   25410447.360                         0.000
    """
}

test "backward slips, slips that cancel, and a block that never moved" {
  text = """
    blocks 2 link 0N/m
    block 2 grip 100N
    trench on 1
    trench on 2
    crank 70mm over 1y
    crank -100mm over 1y
    sediment 5mm/y
    wait 1y
    crank -80mm over 4y
    """
  expect logged(text) == """
    TRENCH LOG AT BLOCK 1
    The crew can tell a bed of 1.000 mm, and sees an offset of 1.000 mm.

    Event 1: 0.833 mm down, 60d 19:24:57.600 ago, offset -40.001 mm, total -40.001 mm, slip 4
    Event 2: 10.834 mm down, 2y 60d 19:51:14.400 ago, offset -40.001 mm, total -80.002 mm, slip 3
    Missed: 25.000 mm down, 5y 12d 04:03:30.240 ago, offset 0.000 mm, total -80.002 mm, slips 1 to 2

                                     What happened              The trench shows
    Earthquakes                                  4                             2
    Since the last                60d 19:24:57.600              60d 19:24:57.600
    Mean interval             1y 350d 12:33:42.171            2y 0d 00:26:16.800
    Shortest                    1y 5d 05:02:33.874            2y 0d 00:26:16.800
    Longest                   2y 316d 08:12:15.840            2y 0d 00:26:16.800
    Spread                                     47%                             -
    Slip rate, mm/y                        -11.428                       -11.428

    TRENCH LOG AT BLOCK 2
    The crew can tell a bed of 1.000 mm, and sees an offset of 1.000 mm.

    Nothing slipped here.

                                     What happened              The trench shows
    Earthquakes                                  0                             0
    Since the last                               -                             -
    Mean interval                                -                             -
    Shortest                                     -                             -
    Longest                                      -                             -
    Spread                                       -                             -
    Slip rate, mm/y                          0.000                         0.000
    """
}

test "fractions of a micrometre add up, after erosion to 0" {
  text = """
    blocks 1
    trench on 1 bed 1um
    sediment 1m/y
    crank 70mm over 1y
    erode 5m
    sediment 1um/y
    wait 0.6y
    wait 0.6y
    crank 40mm over 1d
    wait 0.6y
    wait 0.6y
    wait 0.6y
    """
  expect logged(text) == """
    TRENCH LOG AT BLOCK 1
    The crew can tell a bed of 0.001 mm, and sees an offset of 1.000 mm.

    Event 1: 0.002 mm down, 1y 292d 01:59:57.120 ago, offset 40.001 mm, total 40.001 mm, slip 2
    Event 2: 0.003 mm down, 3y 18d 09:06:04.114 ago, offset 40.001 mm, total 80.002 mm, slip 1

                                     What happened              The trench shows
    Earthquakes                                  2                             2
    Since the last            1y 292d 01:59:57.120          1y 292d 01:59:57.120
    Mean interval              1y 91d 07:06:06.994           1y 91d 07:06:06.994
    Shortest                   1y 91d 07:06:06.994           1y 91d 07:06:06.994
    Longest                    1y 91d 07:06:06.994           1y 91d 07:06:06.994
    Spread                                       -                             -
    Slip rate, mm/y                         19.986                        19.986
    """
}

test "the figures are exact over 99 million years" {
  text = """
    blocks 1
    trench on 1
    sediment 10mm/y
    crank 110mm over 1min
    wait 99000000y
    crank 80mm over 1h
    """
  expect logged(text) == """
    TRENCH LOG AT BLOCK 1
    The crew can tell a bed of 1.000 mm, and sees an offset of 1.000 mm.

    Event 1: 0.000 mm down, 00:01:42.240 ago, offset 80.012 mm, total 80.012 mm, slips 3 to 4
    Event 2: 990000000.001 mm down, 99000000y 0d 01:00:01.530 ago, offset 81.055 mm, total 161.067 mm, slips 1 to 2

                                     What happened              The trench shows
    Earthquakes                                  4                             2
    Since the last                    00:01:42.240                  00:01:42.240
    Mean interval        33000000y 0d 00:19:33.798     99000000y 0d 00:58:19.290
    Shortest                          00:00:22.106     99000000y 0d 00:58:19.290
    Longest              99000000y 0d 00:28:19.020     99000000y 0d 00:58:19.290
    Spread                                    173%                             -
    Slip rate, mm/y                          0.000                         0.000
    """
}

// Checks each trench's log against the model's, and returns all of their lines.
fn checked_log(exhibit: Exhibit) -> List<Text> {
  outcome = machine.run(exhibit) catch _ { return [] }
  exhibit.trenches.flat_map(trench => {
    printed = log_lines(Exhibit { ..exhibit, trenches: [trench] }, outcome.slips)
      .filter(line => not line.is_empty())
      .map(line => line.words().list().join(" "))

    expect printed[2..] == log_model.log(exhibit, outcome.slips, trench)
    if printed.last_where(line => line.contains("total")) is some(oldest) {
      expect oldest.contains("total {thousandths(outcome.offsets[trench.block])} mm")
    } else {
      expect outcome.offsets[trench.block] == 0
    }

    printed
  })
}

test "any exhibit's log is what the model gives" (seed: u32) {
  _ = checked_log(drawn.exhibit(seed))
}

// A row that slips often, under beds and offsets that are close to what the crew can make out.
fn close_exhibit(seed: u32) -> Exhibit {
  var rng = random.new(seed), actions = List<Action>(), crank = 0
  for _ in 0..8 {
    if rng.below(2) == 0 { actions.push(:sediment(rng.below(3 * year))) }
    crank += rng.below(9 * millimetre) - 3 * millimetre
    actions.push(:leg(crank, 1 + rng.below(2 * second)))
    if rng.below(3) == 0 { actions.push(:erode(1 + rng.below(2 * millimetre))) }
  }

  Exhibit {
    blocks: List.filled_by(3, _ => Settings {
      spring: 3000,
      link: 1000,
      grip: 2_000_000 + rng.below(4_000_000),
    }),
    trenches: List.filled_by(3, block => Trench {
      block,
      thinnest_bed: rng.below(500),
      sees: rng.below(4 * millimetre),
    }),
    actions,
  }
}

test "so is the log of a busy row" (seed: u32) { _ = checked_log(close_exhibit(seed)) }

test "those logs have events and missed slips, merged or alone, in both directions" {
  var kinds = Set<(Bool, Bool, Bool)>()
  for seed in 0..10 {
    for line in checked_log(close_exhibit(u32(seed))) {
      if not line.contains(" mm down") { continue }
      kinds.add((line.starts_with("Event"), line.contains("slips"), line.contains("offset -")))
    }
  }

  expect kinds.size == 8
}
