// Equal delays have their median on the step, where the curve is off by half their share.
fn is_contradicted(ms: Int, answers: Size, failures: Size, timer: F64) -> Bool {
  delays = List.filled(answers, Delay { ms })
  Tally(delays, failures, timer).contradicts(fit.fit(delays, failures, timer))
}

test "a gap has to be more than both 0.05 and 1.5 over the root of the records" {
  (answers, records) = each((18, 36), (30, 100), (100, 1000), (1000, 10_000))
  for ms in 200..=5000 by 100 {
    expect not is_contradicted(ms, answers, records - answers, 60.0)
    expect is_contradicted(ms, answers + 1, records - answers - 1, 60.0)
  }
}

test "the cutoff's own tenth is compared, and no later one" {
  curve = Fit { answer_share: 0.1, log_median: 1.0, spread: 0.5 }
  delays = List.filled(100, Delay { ms: 2950 })
  expect Tally(delays, 0, 3.0).has_wide_gap(curve, 1.0)
  expect not Tally(delays, 0, 2.95).has_wide_gap(curve, 1.0)
}

test "a cutoff of years isn't compared a tenth at a time" {
  expect not is_contradicted(2000, 5, 30, 1e15)
}

test "the last tenth of the reach is compared, even if no answer is near it" {
  curve = Fit { answer_share: 1.0, log_median: 1.2, spread: 0.1 }
  delays = [Delay { ms: 200 }]
  expect Tally(delays, 0, 9.0, [], [Time { delay: Delay { ms: 3300 }, count: 99.0 }])
    .contradicts(curve)
  expect not Tally(delays, 0, 9.0, [], [Time { delay: Delay { ms: 2999 }, count: 99.0 }])
    .contradicts(curve)
}

test "late answers count up to the reach, even between tenths, and no further" {
  curve = Fit { answer_share: 0.001, log_median: 0.0, spread: 0.1 }
  delays = List.filled(5, Delay { ms: 2950 })
  expect Tally(delays, 995, 2.95).contradicts(curve)
  expect not Tally(delays, 995, 2.949).contradicts(curve)
}

test "late answers have to be over five times as common as the curve says" {
  // The curve has one call in a hundred answered between 2.9s and 3s, unless some are rejected.
  curve = Fit { answer_share: 0.01, log_median: 2.95.ln(), spread: 0.001 }
  (exact, over) = (List.filled(50, Delay { ms: 2950 }), List.filled(51, Delay { ms: 2950 }))
  expect not Tally(exact, 950, 9.0).contradicts(curve)
  expect Tally(over, 949, 9.0).contradicts(curve)
  expect Tally(exact, 950, 9.0).contradicts(curve, 0.99)
}

test "a timeout widens the limit from the next tenth on, and not at its own" {
  // The gap is 0.16 at 3s. The limit is 0.15 until 96 of the 100 records time out, and then 0.75.
  curve = Fit { answer_share: 0.32, log_median: 3.0.ln(), spread: 0.3 }
  (ms, is_poor) = each((2999, false), (3000, true), (3099, true))
  early = [Time { delay: Delay { ms }, count: 96.0 }]
  expect Tally([], 4, 9.0, [], early).contradicts(curve) == is_poor
}
