import ./units { max_ticks, millimetre, year }

type Near = Int where -40 <= it <= 40
type Short = Int where 1 <= it <= 60

fn positions(leg: Leg) -> List<Int> {
  var crank = Crank.new(leg), seen = List<Int>()
  while crank.ticks_left() > 0 {
    crank.tick()
    seen.push(crank.position())
  }

  seen
}

test "legs worked by hand" {
  expect positions(Leg { from: 0, to: 10, duration: 4 }) == [2, 5, 7, 10]
  expect positions(Leg { from: 1, to: -1, duration: 5 }) == [1, 1, 0, 0, -1]
  expect positions(Leg { from: 7, to: 7, duration: 2 }) == [7, 7]
}

test "skipping to the edge of a span agrees with ticking there" (
  from: Near,
  to: Near,
  duration: Short,
  below: Short,
  above: Short,
) {
  leg = Leg { from, to, duration }
  span = Span { low: from - below + 1, high: from + above - 1 }
  var ticked = Crank.new(leg), skipped = Crank.new(leg)
  for position in positions(leg) {
    if not span.has(position) { break }
    ticked.tick()
  }

  skipped.skip(skipped.ticks_inside(span))
  expect skipped == ticked
}

test "a leg as slow as the Alpine Fault" {
  var crank = Crank.new(Leg { from: 0, to: 27_000 * millimetre, duration: 1000 * year })
  crank.skip(crank.ticks_inside(Span { low: 0, high: 27 * millimetre - 1 }))
  expect crank.elapsed == year - 1
  crank.tick()
  expect crank.position() == 27 * millimetre
}

test "the longest leg" {
  var crank = Crank.new(Leg { from: track_length, to: -track_length, duration: max_ticks })
  crank.skip(max_ticks - 1)
  expect crank.position() == 1 - track_length
  crank.tick()
  expect crank.position() == -track_length
}
