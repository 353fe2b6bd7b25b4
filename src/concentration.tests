fn number(text: Str) -> Concentration {
  parse_concentration(text) else panic("{text} isn't a concentration")
}

test "a concentration is written with six significant digits" {
  (typed, shown) = each(
    ("100", "100"),
    ("0.250", "0.25"),
    (".5", "0.5"),
    ("1.2345649", "1.23456"),
    ("1.234565", "1.23457"),
    ("9.999995", "10"),
    ("123450", "123450"),
    ("999999.5", "1e6"),
    ("2.5E+10", "2.5e10"),
    ("0.0001", "0.0001"),
    ("0.0000999", "9.99e-5"),
    ("10e-401", "1e-400"),
  )

  expect number(typed).text() == shown
}

test "a concentration is a positive number" {
  expect parse_concentration(each("", ".", "0", "0.0", "-1", "1e", "e1", "1.2.3", "5uM")) is none
}

test "a concentration has at most 18 digits" {
  expect number("999999999999999999").text() == "1e18"
  expect parse_concentration(each("1000000000000000000", "1.000000000000000001")) is none
}

test "a concentration is the number that was typed" (whole: u16, fraction: u16, power: i8) {
  if whole == 0 and fraction == 0 { return }
  typed = "{whole}.{Int(fraction).zero_pad(5)}e{power}"
  (some(shown), some(exact)) =
    (number(typed).text().to_float(), typed.to_float()) else panic("they're numbers")
  expect (shown / exact - 1.0).abs() <= 0.000005
}

test "a long series never reaches zero" {
  var concentration = number("3")
  for _ in 0..1535 { concentration = concentration.diluted(10, 100) }
  expect concentration.text() == "3e-1535"
}

test "a dilution agrees with floating point" (sample: Volume, diluent: Volume) {
  mixture = sample.checked_add(diluent) else return
  if sample == 0 { return }
  shown = number("7").diluted(sample, mixture).text().to_float() else panic("it's a number")
  expect (shown / (7.0 * F64(sample) / F64(mixture)) - 1.0).abs() <= 0.000005
}

fn portion(concentration: Str, volume: Volume) -> Portion {
  Portion { concentration: number(concentration), volume }
}

test "a blend has what both portions bring, however far apart their concentrations are" {
  expect blend(portion("2000", 25), portion("1000", 50), 100).text() == "1000"
  expect blend(portion("2000", 0), portion("3e-40", 50), 100).text() == "1.5e-40"
  expect blend(portion("2000", 1), portion("3e-40", 50), 100).text() == "20"
  expect blend(portion("9", 50), portion("9", 50), 100) == number("9")
}

test "a blend is exact even if its two parts aren't" {
  // They bring 1 1/3 and 0.666671666..., which add up to a tie.
  expect blend(portion("4", 1), portion("2.000015", 1), 3).text() == "2.00001"
}

test "a blend agrees with floating point" (strong: Volume, weak: Volume, gap: u8, more: Volume) {
  mixture = strong.checked_add(weak)?.checked_add(more) else return
  if strong + weak == 0 { return }
  made = blend(portion("7", strong), portion("3e-{gap}", weak), mixture)
  shown = made.text().to_float() else panic("it's a number")
  exact = (7.0 * F64(strong) + 3.0 * F64(0.1).powi(Int(gap)) * F64(weak)) / F64(mixture)
  expect (shown / exact - 1.0).abs() <= 0.000005
}
