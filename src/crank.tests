import ./units { max_ticks, millimetre, year }

type Near = Int where -40 <= it <= 40
type Short = Int where 1 <= it <= 60

fn positions(stroke: Stroke) -> List<Int> {
  var crank = Crank.new(stroke), seen = List<Int>()
  while crank.ticks_left() > 0 {
    crank.tick()
    seen.push(crank.position())
  }

  seen
}

test "strokes worked by hand" {
  expect positions(Stroke { from: 0, to: 10, duration: 4 }) == [2, 5, 7, 10]
  expect positions(Stroke { from: 1, to: -1, duration: 5 }) == [1, 1, 0, 0, -1]
  expect positions(Stroke { from: 7, to: 7, duration: 2 }) == [7, 7]
}

test "skipping to the edge of a span agrees with ticking there" (
  from: Near,
  to: Near,
  duration: Short,
  below: Short,
  above: Short,
) {
  stroke = Stroke { from, to, duration }
  span = Span { low: from - below + 1, high: from + above - 1 }
  var ticked = Crank.new(stroke), skipped = Crank.new(stroke)
  for position in positions(stroke) {
    if not span.has(position) { break }
    ticked.tick()
  }

  skipped.skip(skipped.ticks_inside(span))
  expect skipped == ticked
}

test "a stroke as slow as the Alpine Fault" {
  var crank = Crank.new(Stroke { from: 0, to: 27_000 * millimetre, duration: 1000 * year })
  crank.skip(crank.ticks_inside(Span { low: 0, high: 27 * millimetre - 1 }))
  expect crank.elapsed == year - 1
  crank.tick()
  expect crank.position() == 27 * millimetre
}

test "the longest stroke" {
  var crank = Crank.new(Stroke { from: track_length, to: -track_length, duration: max_ticks })
  crank.skip(max_ticks - 1)
  expect crank.position() == 1 - track_length
  crank.tick()
  expect crank.position() == -track_length
}
