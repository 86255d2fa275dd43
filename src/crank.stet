// The crank, which pulls a bar along the track at a steady rate for each stroke of the script.
import ./units { Position, Span, Ticks, track_length }

// A stroke that ends where it starts is a wait.
pub data Stroke { from: Position, to: Position, duration: Ticks } where duration > 0

type Distance = Int where 0 <= it <= 2 * track_length

// Where the crank is after some ticks of a stroke. It has covered its share of the distance,
// rounded down, so a stroke that's slower than 1 µm a tick still arrives on time.
pub spec fn position_at(stroke: Stroke, tick: Int) -> Int {
  if stroke.to >= stroke.from {
    stroke.from + (stroke.to - stroke.from) * tick / stroke.duration
  } else {
    stroke.from - (stroke.from - stroke.to) * tick / stroke.duration
  }
}

fn Stroke.distance(self) -> Distance { (@to - @from).abs() }

// A stroke in progress. It carries its remainder along, as Bresenham's line does, so that a tick
// needs no division.
pub type Crank {
  pub readonly stroke: Stroke,
  pub readonly elapsed: Ticks,
  covered: Distance,
  remainder: Ticks,
  whole_step: Distance,
  part_step: Ticks,
}
  claim @elapsed <= @stroke.duration
  claim @remainder < @stroke.duration and @part_step < @stroke.duration
  claim @whole_step * @stroke.duration + @part_step == @stroke.distance()
  claim @covered * @stroke.duration + @remainder == @stroke.distance() * @elapsed

pub fn Crank.new(stroke: Stroke) -> Crank {
  claim result.stroke == stroke and result.elapsed == 0

  Crank {
    stroke,
    elapsed: 0,
    covered: 0,
    remainder: 0,
    whole_step: stroke.distance() / stroke.duration,
    part_step: stroke.distance() % stroke.duration,
  }
}

pub fn Crank.ticks_left(self) -> Ticks { @stroke.duration - @elapsed }

pub fn Crank.position(self) -> Position {
  claim result == position_at(@stroke, @elapsed)

  // The crank never overshoots, and it finishes exactly where the stroke does.
  claim min(@stroke.from, @stroke.to) <= result <= max(@stroke.from, @stroke.to)
  claim if @elapsed == @stroke.duration { result == @stroke.to }

  if @stroke.to >= @stroke.from { @stroke.from + @covered } else { @stroke.from - @covered }
}

pub fn Crank.tick(edit self) {
  require @elapsed < @stroke.duration
  claim @stroke == old @stroke and @elapsed == old @elapsed + 1

  sum = @remainder + @part_step
  carries = sum >= @stroke.duration
  @covered += @whole_step + Int(carries)
  @remainder = if carries { sum - @stroke.duration } else { sum }
  @elapsed += 1
}

// Has the same effect as that many ticks.
pub fn Crank.skip(edit self, ticks: Ticks) {
  require @elapsed + ticks <= @stroke.duration
  claim @stroke == old @stroke and @elapsed == old @elapsed + ticks

  @elapsed += ticks
  share = i128(@stroke.distance()) * i128(@elapsed)
  @covered = Int(share / i128(@stroke.duration))
  @remainder = Int(share % i128(@stroke.duration))
}

// Returns how many more ticks of this stroke leave the crank inside the span.
pub fn Crank.ticks_inside(self, span: Span) -> Ticks {
  require span.has(@position())
  claim @elapsed + result <= @stroke.duration
  claim every tick in @elapsed..=@elapsed + result {
    span.low <= position_at(@stroke, tick) <= span.high
  }

  claim if @elapsed + result < @stroke.duration {
    not (span.low <= position_at(@stroke, @elapsed + result + 1) <= span.high)
  }

  if span.has(@stroke.to) { return @ticks_left() }
  room = if @stroke.to >= @stroke.from { span.high - @stroke.from } else { @stroke.from - span.low }

  // The crank is inside for as long as distance * tick < (room + 1) * duration.
  last_tick = (i128(room + 1) * i128(@stroke.duration) - 1) / i128(@stroke.distance())
  Int(last_tick) - @elapsed
}
