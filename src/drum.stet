// The paper drum. It keeps only what the pens drew, so its size doesn't depend on the quiet time.
import ./units { hour, second }

pub const dots_per_turn = 128

pub const min_turn = second
pub const max_turn = hour
pub type TurnTicks = Int where min_turn <= it <= max_turn

// How far a pen swung each way, in micrometres, while one dot's width of paper passed under it.
pub data Ink { low: Int, high: Int }

// What a lifted pen leaves.
pub const blank = Ink { low: Int.max_value(), high: Int.min_value() }

pub data Paper {
  traces: List<List<Ink>> = [],  // one for each pen, all of the same length
  slip_dots: List<Int> = [],     // where each slip began
}

pub type Drum {
  turn_ticks: TurnTicks,
  paper: Paper,
  wet: List<Ink>,  // what each pen has drawn in the current dot
  dot: Int = 0,
  phase: Int = 0,  // how much of the current dot has passed, out of `turn_ticks`
  is_dot_begun: Bool = false,
}

pub fn Drum.new(turn_ticks: TurnTicks, pen_count: Size) -> Drum {
  Drum {
    turn_ticks,
    paper: Paper { traces: List.filled(pen_count, List<Ink>()) },
    wet: List.filled(pen_count, blank),
  }
}

pub fn Drum.mark_slip(edit self) { @paper.slip_dots.push(@dot) }

pub fn Drum.draw(edit self, pen: Size, sway: Int) {
  edit ink = @wet[pen]
  ink = Ink { low: min(ink.low, sway), high: max(ink.high, sway) }
}

// Turns the drum by one tick, after the pens have drawn.
pub fn Drum.advance(edit self) {
  @is_dot_begun = true
  @phase += dots_per_turn
  if @phase >= @turn_ticks {
    @phase -= @turn_ticks
    @finish_dot()
  }
}

fn Drum.finish_dot(edit self) {
  for pen, edit ink in @wet { @paper.traces[pen].push(replace(edit ink, blank)) }
  @dot += 1
  @is_dot_begun = false
}

pub fn Drum.into_paper(take self) -> Paper {
  if @is_dot_begun { @finish_dot() }
  take @paper
}
