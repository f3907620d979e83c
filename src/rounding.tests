type Digits = Int where 1000 <= it <= 9999
type Magnitude = Int where -33 <= it <= 40

fn read_back(text: Str) -> F64 { text.to_float() else panic("it isn't a number") }

test "a threshold goes up to the next figure, however little it's past the last" (
  digits: Digits,
  magnitude: Magnitude,
) {
  round = F64.from_decimal(digits, magnitude)
  expect read_back(rounded_up(round)) == round

  value = each(round.nextafter(0.0), round.nextafter(1e99), round * 1.00005)
  expect value <= read_back(rounded_up(value)) <= value * 1.0011
}

test "a limit goes down to the last figure, however little it's short of the next" (
  digits: Digits,
  magnitude: Magnitude,
) {
  round = F64.from_decimal(digits, magnitude)
  expect read_back(rounded_down(round)) == round

  value = each(round.nextafter(0.0), round.nextafter(1e99), round * 0.99995)
  expect value * 0.9989 <= read_back(rounded_down(value)) <= value
}
