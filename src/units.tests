test "amounts are read exactly" {
  expect time.parse(each("1500us", "1.5ms", "0.0015s", "01.5000000000000000000000ms")) == 1500
  expect power.parse(each("0", "0W", "0.0uW")) == 0
  expect energy.parse("2.5uJ") == 2_500_000
  expect time.parse("31536000s") == max_time
  expect energy.parse("9223372.036854775807J") == Int.max_value()
}

test "an amount is refused, and never rounded or wrapped" {
  expect time.parse(
    each("", "5", "ms", "-1ms", "+1ms", "1.ms", ".5ms", "1.2.3ms", "1mW", "1µs")
  ) fails :malformed
  expect time.parse(each("0.5us", "1.0001ms")) fails :too_fine
  expect time.parse(each("31536000.000001s", "99999999999999999999us")) fails :too_large
  expect energy.parse("9223372.036854775808J") fails :too_large
}

test "amounts are shown in a unit that suits them" {
  expect time.show(999) == "999 us" and time.show(1000) == "1.000 ms"
  expect time.show(7_200_000_500) == "7200.001 s"
  expect time.show(1_999_999) == "2.000 s"
  expect energy.show(i128.max_value()) == "170141183460469231731687303.716 J"
  expect energy.show(-1_234_499) == "-1.234 uJ" and energy.show(0) == "0 pJ"
}
