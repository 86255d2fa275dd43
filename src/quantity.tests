test parse {
  :length, "25mm"      => 25_000
  :length, "-0.001mm"  => -1
  :length, "1.250000m" => 1_250_000
  :time, "1.5min"      => 90_000
  :time, "0.2y"        => 6_307_200_000
  :mass, "0.125kg"     => 125
  :force, "4.5N"       => 4_500_000
  :stiffness, "60N/m"  => 60
  :share, "70%"        => 70
  :count, "12"         => 12
}

test "a word that isn't a number and one of the measure's units is refused" {
  word =
    each("", "mm", "5", "5s", "5 mm", ".5mm", "5.mm", "1.2.3mm", "--5mm", "+5mm", "5µ", "1e3mm")
  expect parse(:length, word) fails :malformed
}

test "an amount is never rounded or wrapped" {
  expect parse(:length, "0.0005mm") fails :too_fine
  expect parse(:count, "2.5") fails :too_fine
  expect parse(:length, "1.00000000000000000000000001km") fails :too_fine
  expect parse(:time, "300000000y") fails :too_large
  expect parse(:count, "99999999999999999999") fails :too_large
}

test "what's written reads back the same" (amount: i32) {
  expect parse(:length, "{thousandths(amount)}mm") == amount
  expect parse(:length, format(:length, amount)) == amount
  expect parse(:time, format(:time, amount)) == amount
}

test thousandths {
  0      => "0.000"
  -7     => "-0.007"
  12_340 => "12.340"
}

test wide_thousandths {
  0                               => "0.000"
  -7                              => "-0.007"
  -31_536_000_000_000_000_000_001 => "-31536000000000000000.001"
}

test clock {
  0                   => "00:00:00.000"
  day - 1             => "23:59:59.999"
  day + 61_005        => "1d 00:01:01.005"
  2 * year + 3 * hour => "2y 0d 03:00:00.000"
}
