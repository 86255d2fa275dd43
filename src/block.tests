import math { pi }
import ./units { millimetre }

test "a load that equals the grip is held, and one more micronewton isn't" {
  direction = each(-1, 1)
  var block = Block.new(Settings { grip: 4 * newton })
  expect not block.tick(direction * 4 * newton) and block.is_stuck()
  expect block.tick(direction * (4 * newton + 1)) and block.momentum == direction * 1_200_001
}

// A lone block slides for half of its period, and goes twice as far as its lost friction would
// stretch its spring.
test "a slide matches the textbook's" {
  (mass, spring) = each((100, 10), (500, 60), (10_000, 100), (2000, 1000))
  direction = each(-1, 1)
  var block = Block.new(Settings { mass, spring, grip: 30 * newton, sliding: 50 }), ticks = 0
  crank = direction * (30 * newton / spring + 1)
  while block.tick(spring * (crank - block.offset)) { ticks += 1 }

  half_period = 1000.0 * pi * (F64(mass) / 1000.0 / F64(spring)).sqrt()
  expect (F64(ticks) - half_period).abs() <= 1.5
  distance = 2 * 15 * newton / spring
  expect (block.offset - direction * distance).abs() <= distance / 1000
}

test "the span in which a block holds" {
  block = Block.new(Settings { spring: 100, grip: newton })
  expect block.holding_span(0) == Span { low: -10 * millimetre, high: 10 * millimetre }
  expect block.holding_span(1) == Span { low: -10 * millimetre, high: 10 * millimetre - 1 }

  untied = Block.new(Settings { spring: 0, grip: newton })
  expect untied.holding_span(newton).has(track_length)
  expect not untied.holding_span(newton + 1).has(0)
}

test "a block is wrecked by a huge load, or at the end of the track" {
  var jerked = Block.new(Settings {})
  expect jerked.tick(max_pull) fails Wreck.too_fast

  var last = Block { ..Block.new(Settings {}), offset: track_length }
  expect last.tick(1000 * newton) fails Wreck.off_track
}
