// The machine counts in whole numbers: micrometres, milliseconds, grams and micronewtons. A spring
// of 1 N/m that's stretched by 1 µm pulls with 1 µN, so a load needs no rounding.
//
// The ranges here are what keep the arithmetic inside 64 bits.

pub const millimetre = 1000
pub const metre = 1000 * millimetre
pub const track_length = 1_000_000 * metre

pub const second = 1000
pub const minute = 60 * second
pub const hour = 60 * minute
pub const day = 24 * hour
pub const year = 365 * day
pub const max_ticks = 100_000_000 * year

// A place on the track, measured from where the crank and the blocks all start.
pub type Position = Int where -track_length <= it <= track_length

// A length of time. One tick is a millisecond.
pub type Ticks = Int where 0 <= it <= max_ticks

// The crank positions from low to high, inclusive. There are none if low is above high.
pub data Span { low: Int, high: Int }

pub const whole_track = Span { low: -track_length, high: track_length }
pub const nowhere = Span { low: 1, high: 0 }

pub fn Span.has(self, position: Int) -> Bool { @low <= position <= @high }
