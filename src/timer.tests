fn tenths(count: Int) -> Timer { Timer { tenths: count } }

const limits = Limits { min: Timer { tenths: 10 }, max: Timer { tenths: 80 } }

test "a timer is a whole number of tenths above zero" {
  expect Timer.read(each("4.5s", "4.50s", "4500ms")) == tenths(45)
  expect Timer.read(each("4.25s", "0s", "50ms", "4.5", "")) is none
}

test "a timer prints with one decimal" {
  expect "{tenths(1)} {tenths(40)} {tenths(125)}" == "0.1s 4.0s 12.5s"
}

test "a kept timer caps the routes below it" {
  expect longest_timers([none, tenths(50), none, tenths(50), tenths(10)], limits)
    == [tenths(80), tenths(50), tenths(50), tenths(50), tenths(10)]
}

test "a kept timer outside the limits is a conflict" {
  expect longest_timers([none, tenths(each(9, 81))], limits) fails :outside_limits(1)
}

test "kept timers that increase are a conflict" {
  expect longest_timers([tenths(30), none, tenths(31)], limits) fails :out_of_order(0, 2)
}

test "a route may grow to twice the longest timer from it down, within the limits" {
  current = [Int.max_value(), 151, 150, 20, 30, 4].map(tenths => Timer { tenths })
  wide = Limits { min: Timer { tenths: 10 }, max: Timer { tenths: 301 } }
  expect growth_bounds(current, wide).map(bound => bound.tenths) == [301, 301, 300, 60, 60, 10]
}
