test "volumes are read and written in microliters" {
  expect parse_volume("12.5") == 12_500
  expect parse_volume("0") == 0
  expect microliters(100_000) == "100"
  expect microliters(50) == "0.05"
}

test "a volume reads back" (volume: Volume) { expect parse_volume(microliters(volume)) == volume }

test "a volume is never rounded or guessed" {
  expect parse_volume(each("", ".", "-1", "0.0005", "1,5", "5uL", "1e30")) is none
}

test "a factor can't concentrate" {
  expect parse_factor("1") == 1
  expect parse_factor("3.162278") == 3.162278
  expect parse_factor(each("0.999999", "0", "-2", "")) is none
}

test "the sample is rounded to the nearest nanoliter" {
  expect sample_in(100_000, 3) == 33_333
  expect sample_in(200_000, 3) == 66_667
  expect sample_in(5, 2) == 3
  expect sample_in(Int.max_value(), 1) == Int.max_value()
}

test "the largest numbers are judged without overflow" {
  most = Int.max_value()
  factor = parse_factor("9223372036854.775807") else panic("it's the largest factor")
  expect not is_off(most, most, 1) and not is_off(1_000_000, most, factor)
  expect is_off(most, 0, factor) and is_off(0, most, factor)
}
