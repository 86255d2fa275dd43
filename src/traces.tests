fn trimmed(lines: [Text]) -> Text { lines.map(line => line.trim_end()).join("|") }

const at_rest = Ink { low: 0, high: 0 }

test "a pen at rest draws a level line, and a lifted one draws nothing" {
  expect trimmed(strip([at_rest, at_rest, blank, blank, at_rest], 0)) == "|⠒ ⠂|"
}

test "the widest swing reaches the edge, and forward is up" {
  trace = [Ink { low: 0, high: 50 }, Ink { low: -50, high: -40 }]
  expect peak(trace) == 50 and peak([blank]) == 0
  expect trimmed(strip(trace, 50)) == "⡇|⠃|⠰"
}

test "each slip's column is marked, and numbered if there's room" {
  slip_dots = [0, 10, 11, 20, 22, 127, 128, 300]
  expect slip_marks(slip_dots, 0) == "┬1───┬2───┬┬5" + "─".repeat(50) + "┬6"
  expect slip_marks(slip_dots, 128) == "┬7" + "─".repeat(62)
  expect slip_marks(slip_dots, 384) == "─".repeat(64)
}

test "there's a mark in just those columns where a slip begins" (dots: List<u8>) {
  slip_dots = dots.map(dot => Int(dot)).sorted()
  cells = slip_marks(slip_dots, 128).char_list()
  for column in 0..columns {
    expect (cells[column] == '┬') == slip_dots.any(dot => dot / 2 == 64 + column)
  }
}
