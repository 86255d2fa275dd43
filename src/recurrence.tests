import ./units { max_ticks, track_length }

test "each figure needs enough to go on" {
  nothing = Figures {
    count: 0,
    since_last: none,
    mean: none,
    shortest: none,
    longest: none,
    spread: none,
    slip_rate: none,
  }

  expect figures([], 0, 0) == nothing
  one = Figures { ..nothing, count: 1, since_last: 0, slip_rate: 5 }
  expect figures([year], 5, year) == one
  two = Figures { ..one, count: 2, mean: 4, shortest: 4, longest: 4 }
  expect figures([year - 4, year], 5, year) == two
  expect figures([year - 7, year - 4, year], 5, year)
    == Figures { ..two, count: 3, mean: 3, shortest: 3, spread: 20 }
}

// Three intervals that go up in even steps have that step as their standard deviation.
test "a spread just under a whole percent is rounded down, at any scale" {
  unit = each(1, 1000, max_ticks / 300)
  expect spread([71 * unit, 100 * unit, 129 * unit]) == 29
  expect spread([71 * unit + 1, 100 * unit, 129 * unit - 1]) == 28
}

test "the spread is exact for the most uneven slips that a script could have" {
  var intervals = List.filled(10_000, 1)
  intervals[0] = max_ticks - 10_000
  expect spread(intervals) == 9999
}

test "a slip rate is rounded toward zero, and may be too large for an Int" {
  expect figures([1], -5, 3 * year).slip_rate == -1
  expect figures([1], -1, 3 * year).slip_rate == 0
  expect figures([1], track_length, 1).slip_rate == i128(track_length) * 31_536_000_000
}
