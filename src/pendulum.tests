import math { tau }
import ./block { Settings, newton }
import ./tower { min_limit }

const stuck = Block.new(Settings {})

fn released(period: Period, damping: Damping, micrometres: Int) -> Pendulum {
  Pendulum { ..Pendulum.new(period, damping), lean: micrometres * (1 << length_bits) }
}

test "a free swing has the textbook's period and decay" {
  period = each(200, 1000, 5000)
  damping = each(1, 5, 20)
  var pendulum = released(period, damping, 50_000)
  ratio = F64(damping) / 100.0
  damped_period = F64(period) / (1.0 - ratio * ratio).sqrt()
  for _ in 0..damped_period.round().to_int_clamped(0, 10_000) { pendulum.tick(stuck) }

  expected = 50_000.0 * (-ratio * tau * damped_period / F64(period)).exp()
  expect (F64(pendulum.sway()) - expected).abs() < 0.01 * expected
}

// It has to lag by acceleration / frequency^2, which is 2 m/s^2 over (2 pi / 0.5 s)^2.
test "a block that speeds up steadily leaves the weight behind" {
  var block = Block.new(Settings { mass: 500, grip: newton, sliding: 50 })
  var pendulum = Pendulum.new(500, 100)
  for _ in 0..2000 {
    _ = block.tick(3 * newton / 2)
    pendulum.tick(block)
  }

  expect pendulum.sway() == -12_665
}

test "every pendulum comes to an exact rest" (period: Period, damping: Damping, lean: i16) {
  var pendulum = released(period, damping, lean), ticks = 0
  while not pendulum.is_still() {
    pendulum.tick(stuck)
    ticks += 1
    expect ticks < 100 * period
  }

  expect pendulum.sway() == 0
}

fn widest_sway(take pendulum: Pendulum) -> Int {
  var widest = 0
  while not pendulum.is_still() {
    widest = max(widest, pendulum.sway().abs())
    pendulum.tick(stuck)
  }

  widest
}

type Slight = Int where -300 <= it <= 300

// A swing that's 1000 times as large has peaked long before it can stop dead, so it shows how far
// the slight one should have gone. The extra micrometre is for rounding.
test "stopping dead never hides a swing past a limit that a tower may have" (
  period: Period,
  damping: Damping,
  lean: Slight,
  push: Slight,
) {
  start = released(period, damping, lean)
  slight = Pendulum { ..start, speed: push * start.least_speed / least_swing }
  large = Pendulum { ..slight, lean: 1000 * slight.lean, speed: 1000 * slight.speed }
  expect widest_sway(large) / 1000 <= max(widest_sway(slight) + 1, min_limit)
}
