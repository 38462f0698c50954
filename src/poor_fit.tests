import ./samples { records_of }

// Equal delays have their median on the step, where the curve is off by half their share.
fn is_contradicted(ms: Int, answers: Size, failures: Size, timer_tenths: Int) -> Bool {
  records = records_of(List.filled(answers, ms), failures, timer_tenths)
  contradicts(Tally(records), fit.fit(records))
}

test "a gap has to be more than both 0.05 and 1.5 over the root of the records" {
  (answers, records) = each((18, 36), (30, 100), (100, 1000), (1000, 10_000))
  for ms in 200..=5000 by 100 {
    expect not is_contradicted(ms, answers, records - answers, 600)
    expect is_contradicted(ms, answers + 1, records - answers - 1, 600)
  }
}

test "the cutoff's own tenth is compared, and no later one" {
  curve = Fit { answer_share: 0.1, log_median: 1.0, spread: 0.5 }
  delays = List.filled(100, 2950)
  expect has_wide_gap(Tally(records_of(delays, 0, 30)), curve, 1.0)

  // The answers are all past this timer, so they move the cutoff to 2.95s.
  expect not has_wide_gap(Tally(records_of(delays, 0, 29)), curve, 1.0)
}

test "a cutoff of years isn't compared a tenth at a time" {
  expect not is_contradicted(2000, 5, 30, 10_000_000_000_000_000)
}

test "the last tenth of the reach is compared, even if no answer is near it" {
  curve = Fit { answer_share: 1.0, log_median: 1.2, spread: 0.1 }
  (reach_ms, is_poor) = each((3300, true), (2999, false))
  records = records_of([200], 0, 90, timeouts: List.filled(99, reach_ms))
  expect contradicts(Tally(records), curve) == is_poor
}

test "late answers count up to the reach, even between tenths, and no further" {
  curve = Fit { answer_share: 0.001, log_median: 0.0, spread: 0.1 }
  (reach_ms, is_poor) = each((2950, true), (2949, false))
  records = records_of(List.filled(5, 2950), 0, 90, timeouts: List.filled(995, reach_ms))
  expect contradicts(Tally(records), curve) == is_poor
}

test "five late answers are seen, even after more tenths than a float can count" {
  unit_ms = each(1000, 1_000_000_000_000_000_000)
  curve = Fit { answer_share: 0.001, log_median: (F64(unit_ms) / 1000.0).ln(), spread: 0.1 }
  records = records_of(List.filled(5, 3 * unit_ms), 995, 9 * (unit_ms / 100))
  expect contradicts(Tally(records), curve)
}

test "late answers have to be over five times as common as the curve says" {
  // The curve has one call in a hundred answered between 2.9s and 3s, unless some are rejected.
  curve = Fit { answer_share: 0.01, log_median: 2.95.ln(), spread: 0.001 }
  (exact, over) =
    (records_of(List.filled(50, 2950), 950, 90), records_of(List.filled(51, 2950), 949, 90))
  expect not contradicts(Tally(exact), curve)
  expect contradicts(Tally(over), curve)
  expect contradicts(Tally(exact), curve, 0.99)
}

test "a timeout widens the limit from the next tenth on, and not at its own" {
  // The gap is 0.16 at 3s. The limit is 0.15 until 96 of the 100 records time out, and then 0.75.
  curve = Fit { answer_share: 0.32, log_median: 3.0.ln(), spread: 0.3 }
  (ms, is_poor) = each((2999, false), (3000, true), (3099, true))
  expect contradicts(Tally(records_of([], 4, 90, timeouts: List.filled(96, ms))), curve) == is_poor
}
