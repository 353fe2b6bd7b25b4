fn number(text: Str) -> Concentration {
  parse_concentration(text) else panic("{text} isn't a concentration")
}

test "a concentration is written with six significant digits" {
  (typed, shown) = each(
    ("100", "100"),
    ("0.250", "0.25"),
    (".5", "0.5"),
    ("1.2345649", "1.23456"),
    ("1.234565", "1.23457"),
    ("9.999995", "10"),
    ("123450", "123450"),
    ("999999.5", "1e6"),
    ("2.5E+10", "2.5e10"),
    ("0.0001", "0.0001"),
    ("0.0000999", "9.99e-5"),
    ("10e-401", "1e-400"),
  )

  expect number(typed).text() == shown
}

test "a concentration is a positive number" {
  expect parse_concentration(each("", ".", "0", "0.0", "-1", "1e", "e1", "1.2.3", "5uM")) is none
}

test "a concentration has at most 18 digits" {
  expect number("999999999999999999").text() == "1e18"
  expect parse_concentration(each("1000000000000000000", "1.000000000000000001")) is none
}

test "a concentration is the number that was typed" (whole: u16, fraction: u16, power: i8) {
  if whole == 0 and fraction == 0 { return }
  typed = "{whole}.{Int(fraction).zero_pad(5)}e{power}"
  (some(shown), some(exact)) =
    (number(typed).text().to_float(), typed.to_float()) else panic("they're numbers")
  expect (shown / exact - 1.0).abs() <= 0.000005
}

test "a long series never reaches zero" {
  var concentration = number("3")
  for _ in 0..1535 { concentration = concentration.diluted(10, 100) }
  expect concentration.text() == "3e-1535"
}

test "a dilution agrees with floating point" (sample: Volume, diluent: Volume) {
  mixture = sample.checked_add(diluent) else return
  if sample == 0 { return }
  shown = number("7").diluted(sample, mixture).text().to_float() else panic("it's a number")
  expect (shown / (7.0 * F64(sample) / F64(mixture)) - 1.0).abs() <= 0.000005
}
