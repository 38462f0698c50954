import ./samples { records_of }

test "each record is of one kind, and each kind is in order" {
  found = records_of([2000, 101, 100], 2, 30, [9000, 300], [3000, 2999, 500, 2999, 9000])
  expect found.instant_answers().map(answer => answer.ms) == [100]
  expect found.curve_answers().map(answer => answer.ms) == [101, 2000]
  expect found.rejections.map(rejection => rejection.ms) == [300, 9000]
  expect found.early_timeouts.map(time => (time.delay.ms, time.count)) == [(500, 1.0), (2999, 2.0)]
  expect found.silent_to_cutoff == 4
  expect (found.count, found.unrejected_count(), found.curve_count()) == (12, 10, 9)
}

test "timeouts are divided at the cutoff, even if that's past the timer" {
  found = records_of([4000, 4000, 4000], 0, 30, timeouts: [3000, 3999, 4000])
  expect found.early_timeouts.size == 2 and found.silent_to_cutoff == 1
}

test "one or two late answers move the cutoff if the curve has no others" {
  instants = List.filled(each(0, 500), 100)
  expect records_of(instants + [4000], 0, 30).cutoff == 4.0
  expect records_of(instants + [4000, 3500], 0, 30).cutoff == 4.0
}
