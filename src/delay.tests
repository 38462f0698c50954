fn ms_of(text: Str) -> Int? { parse(text)?.ms }

test "a delay gives exactly its milliseconds" {
  expect ms_of("2.35s") == 2350
  expect ms_of("1.005s") == 1005  // As floats, 1.005 * 1000 is just under 1005.
  expect ms_of("0.001s") == 1
  expect ms_of("0s") == 0
  expect ms_of("07.5s") == 7500
  expect ms_of("2.350000s") == 2350
  expect ms_of("2350ms") == 2350
}

test "text that isn't a delay is rejected" {
  expect ms_of(each("", "s", "ms", "2", "2.35", ".5s", "5.s", ".s", "1.2.3s", "2,35s")) is none
  expect ms_of(each("-1s", "+1s", "1.-5s", "1e3s", "nans", "infs", "0x1s", "1_0s", "２s")) is none
  expect ms_of(each(" 2s", "2 s", "2s ", "2S", "2ss", "2m", "2sec", "failed")) is none
}

test "part of a millisecond is rejected, and not rounded" {
  expect ms_of(each("2.3505s", "0.0000001s", "1.5ms")) is none
}

test "a delay too long to count is rejected" {
  expect ms_of("9223372036854775.807s") == Int.max_value()
  expect ms_of(each("9223372036854775.808s", "9223372036854776s", "9223372036854775808ms")) is none
}

test "a printed delay reads back" (delay: Delay) { expect parse(delay.text()) == delay }
