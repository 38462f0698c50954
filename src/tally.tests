// Equal delays have their median on the step, where the curve is off by half their share.
fn is_contradicted(ms: Int, answers: Size, failures: Size, timer: F64) -> Bool {
  delays = List.filled(answers, Delay { ms })
  Tally(delays, failures, timer).contradicts(fit.fit(delays, failures, timer))
}

test "a gap has to be more than both 0.05 and 1.5 over the root of the records" {
  (answers, records) = each((18, 36), (30, 100), (100, 1000), (1000, 10_000))
  for ms in 200..=5000 by 100 {
    expect not is_contradicted(ms, answers, records - answers, 60.0)
    expect is_contradicted(ms, answers + 1, records - answers - 1, 60.0)
  }
}

test "the cutoff's own tenth is compared, and no later one" {
  curve = Fit { answer_share: 0.1, log_median: 1.0, spread: 0.5 }
  delays = List.filled(100, Delay { ms: 2950 })
  expect Tally(delays, 0, 3.0).contradicts(curve)
  expect not Tally(delays, 0, 2.95).contradicts(curve)
}

test "a cutoff of years isn't compared a tenth at a time" {
  expect not is_contradicted(2000, 5, 30, 1e15)
}

test "the last tenth of the reach is compared, even if no answer is near it" {
  curve = Fit { answer_share: 1.0, log_median: 1.2, spread: 0.1 }
  delays = [Delay { ms: 200 }]
  expect Tally(delays, 0, 9.0, [], [Time { delay: Delay { ms: 3300 }, count: 99.0 }])
    .contradicts(curve)
  expect not Tally(delays, 0, 9.0, [], [Time { delay: Delay { ms: 2999 }, count: 99.0 }])
    .contradicts(curve)
}
