// Reads and writes numbers with units, such as 2.5mm. Nothing is rounded in either direction.
must only panic explicitly

import ./block { newton }
import ./units { day, hour, metre, millimetre, minute, second, year }

pub table Measure | example: Str {
  length          | "a length, such as 25mm"
  time            | "a time, such as 1.5s"
  mass            | "a mass, such as 500g"
  force           | "a force, such as 4N"
  stiffness       | "a stiffness, such as 60N/m"
  share           | "a percentage, such as 70%"
  count           | "a whole number"
}

pub type UnitSize = Int where 1 <= it <= year
data Unit { measure: Measure, symbol: Text, size: UnitSize }

// Each measure's units are in order, from the smallest.
const all_units: List<Unit> = [
  Unit { measure: :length, symbol: "um", size: 1 },
  Unit { measure: :length, symbol: "mm", size: millimetre },
  Unit { measure: :length, symbol: "cm", size: 10 * millimetre },
  Unit { measure: :length, symbol: "m", size: metre },
  Unit { measure: :length, symbol: "km", size: 1000 * metre },
  Unit { measure: :time, symbol: "ms", size: 1 },
  Unit { measure: :time, symbol: "s", size: second },
  Unit { measure: :time, symbol: "min", size: minute },
  Unit { measure: :time, symbol: "h", size: hour },
  Unit { measure: :time, symbol: "d", size: day },
  Unit { measure: :time, symbol: "y", size: year },
  Unit { measure: :mass, symbol: "g", size: 1 },
  Unit { measure: :mass, symbol: "kg", size: 1000 },
  Unit { measure: :force, symbol: "mN", size: newton / 1000 },
  Unit { measure: :force, symbol: "N", size: newton },
  Unit { measure: :stiffness, symbol: "N/m", size: 1 },
  Unit { measure: :share, symbol: "%", size: 1 },
  Unit { measure: :count, symbol: "", size: 1 },
]

pub type Unreadable = malformed | too_fine | too_large

const digits = ascii_set("0123456789")
const number_characters = ascii_set("0123456789.")

pub fn unit_size(measure: Measure, symbol: Str) -> UnitSize? {
  all_units.first_where(unit => unit.measure == measure and unit.symbol == symbol)?.size
}

// Returns the amount in the machine's own units.
pub fn parse(measure: Measure, word: Str) -> Int fails Unreadable {
  unsigned = word.trim_prefix("-")
  number = unsigned.first_bytes(unsigned.skip(0, number_characters))
  symbol = unsigned.trim_prefix(number)
  size = unit_size(measure, symbol) else fail :malformed

  (whole, after_point) = number.cut('.')
  decimals = after_point else "0"
  if not is_digits(whole) or not is_digits(decimals) { fail :malformed }

  // From the last decimal back, every partial amount is whole if the full one is.
  var fraction = 0
  for digit in reverse decimals.bytes {
    tenfold = (digit.to_digit(10) else panic("it was tested above")) * size + fraction
    if tenfold % 10 != 0 { fail :too_fine }
    fraction = tenfold / 10
  }

  amount = whole.to_int()?.checked_mul(size)?.checked_add(fraction) else fail :too_large
  if unsigned.size < word.size { amount.checked_mul(-1) else fail :too_large } else { amount }
}

fn is_digits(text: Str) -> Bool { not text.is_empty() and text.skip(0, digits) == text.size }

// Writes an amount as a script would have it, in the largest unit that divides it.
pub fn format(measure: Measure, amount: Int) -> Text {
  unit = all_units.last_where(unit => unit.measure == measure and amount % unit.size == 0)
    else panic("every amount that's shown is a whole number of some unit")
  "{amount / unit.size}{unit.symbol}"
}

// Writes a count of thousandths with three decimals: micrometres as millimetres, or ticks as
// seconds.
pub fn thousandths(amount: Int) -> Text {
  sign = if amount < 0 { "-" } else { "" }
  "{sign}{(amount / 1000).abs()}.{(amount % 1000).abs().zero_pad(3)}"
}

// The same, for an amount that may not fit in an Int. It's too slow for the catalog to use.
pub fn wide_thousandths(amount: i128) -> Text {
  sign = if amount < 0 { "-" } else { "" }
  "{sign}{(amount / 1000).abs()}.{Int(amount % 1000).abs().zero_pad(3)}"
}

// Writes the time since the start, as in "2y 31d 04:05:06.789".
pub fn clock(tick: Int) -> Text {
  years = if tick >= year { "{tick / year}y " } else { "" }
  days = if tick >= day { "{tick % year / day}d " } else { "" }
  hours = (tick % day / hour).zero_pad(2)
  minutes = (tick % hour / minute).zero_pad(2)
  "{years}{days}{hours}:{minutes}:{thousandths(tick % minute).pad_start(6, '0')}"
}
