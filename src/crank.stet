// The crank, which pulls a bar along the track at a steady rate for each leg of the script.
import ./units { Position, Span, Ticks, track_length }

// A stretch of the crank's journey. It's a stroke if the crank moves, and otherwise a wait.
pub data Leg { from: Position, to: Position, duration: Ticks } where duration > 0

type Distance = Int where 0 <= it <= 2 * track_length

// Where the crank is after some ticks of a leg. It has covered its share of the distance,
// rounded down, so a leg that's slower than 1 µm a tick still arrives on time.
pub spec fn position_at(leg: Leg, tick: Int) -> Int {
  if leg.to >= leg.from {
    leg.from + (leg.to - leg.from) * tick / leg.duration
  } else {
    leg.from - (leg.from - leg.to) * tick / leg.duration
  }
}

fn Leg.distance(self) -> Distance { (@to - @from).abs() }

// A leg in progress. It carries its remainder along, as Bresenham's line does, so that a tick
// needs no division.
pub type Crank {
  pub readonly leg: Leg,
  pub readonly elapsed: Ticks,
  covered: Distance,
  remainder: Ticks,
  whole_step: Distance,
  part_step: Ticks,
}
  claim @elapsed <= @leg.duration
  claim @remainder < @leg.duration and @part_step < @leg.duration
  claim @whole_step * @leg.duration + @part_step == @leg.distance()
  claim @covered * @leg.duration + @remainder == @leg.distance() * @elapsed

pub fn Crank.new(leg: Leg) -> Crank {
  claim result.leg == leg and result.elapsed == 0

  Crank {
    leg,
    elapsed: 0,
    covered: 0,
    remainder: 0,
    whole_step: leg.distance() / leg.duration,
    part_step: leg.distance() % leg.duration,
  }
}

pub fn Crank.ticks_left(self) -> Ticks { @leg.duration - @elapsed }

pub fn Crank.position(self) -> Position {
  claim result == position_at(@leg, @elapsed)

  // The crank never overshoots, and it finishes exactly where the leg does.
  claim min(@leg.from, @leg.to) <= result <= max(@leg.from, @leg.to)
  claim if @elapsed == @leg.duration { result == @leg.to }

  if @leg.to >= @leg.from { @leg.from + @covered } else { @leg.from - @covered }
}

pub fn Crank.tick(edit self) {
  require @elapsed < @leg.duration
  claim @leg == old @leg and @elapsed == old @elapsed + 1

  sum = @remainder + @part_step
  carries = sum >= @leg.duration
  @covered += @whole_step + Int(carries)
  @remainder = if carries { sum - @leg.duration } else { sum }
  @elapsed += 1
}

// Has the same effect as that many ticks.
pub fn Crank.skip(edit self, ticks: Ticks) {
  require @elapsed + ticks <= @leg.duration
  claim @leg == old @leg and @elapsed == old @elapsed + ticks

  @elapsed += ticks
  share = i128(@leg.distance()) * i128(@elapsed)
  @covered = Int(share / i128(@leg.duration))
  @remainder = Int(share % i128(@leg.duration))
}

// Returns how many more ticks of this leg leave the crank inside the span.
pub fn Crank.ticks_inside(self, span: Span) -> Ticks {
  require span.has(@position())
  claim @elapsed + result <= @leg.duration
  claim every tick in @elapsed..=@elapsed + result {
    span.low <= position_at(@leg, tick) <= span.high
  }

  claim if @elapsed + result < @leg.duration {
    not (span.low <= position_at(@leg, @elapsed + result + 1) <= span.high)
  }

  if span.has(@leg.to) { return @ticks_left() }
  room = if @leg.to >= @leg.from { span.high - @leg.from } else { @leg.from - span.low }

  // The crank is inside for as long as distance * tick < (room + 1) * duration.
  last_tick = (i128(room + 1) * i128(@leg.duration) - 1) / i128(@leg.distance())
  Int(last_tick) - @elapsed
}
