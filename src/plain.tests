// A slow, plain version of how a fitted route is judged and forecast. It only uses the real fit for
// the curve of the records that aren't instant.
import ./fit { Fit }
import ./forecast { Attempt }
import ./routes { Route }

pub fn cutoff_ms(route: Route) -> Int {
  others = route.delays.map(delay => delay.ms).filter(ms => ms > 100).sorted()
  max(100 * route.timer.tenths, others[others.size - 1 - others.size / 100])
}

pub fn is_poor_fit(route: Route) -> Bool {
  curve = curve_of(route)
  for ms in 100..=cutoff_ms(route) by 100 {
    gap = (recorded(route, ms).answered - fitted(route, curve, ms).answered).abs()
    sure_gap = gap - 1e-12  // A tie with a limit doesn't exceed it, however it's rounded.
    if sure_gap > 0.05 and sure_gap > 1.5 / F64(route.record_count()).sqrt() { return true }
  }

  false
}

// Returns what each timer from 0.1s to `max_tenths` is forecast to do.
pub fn attempts(route: Route, max_tenths: Size) -> List<Attempt> {
  (curve, cutoff, is_poor) = (curve_of(route), cutoff_ms(route), is_poor_fit(route))
  (by_records, by_fit) = (recorded(route, cutoff), fitted(route, curve, cutoff))
  List.filled_by(max_tenths, at => {
    ms = 100 * (at + 1)
    if not is_poor { return fitted(route, curve, ms) }
    if ms <= cutoff or by_records.answered == 1.0 { return recorded(route, min(ms, cutoff)) }
    (whole, scale) =
      (fitted(route, curve, ms), (1.0 - by_records.answered) / (1.0 - by_fit.answered))
    Attempt {
      answered: by_records.answered + scale * (whole.answered - by_fit.answered),
      wait: by_records.wait + scale * (whole.wait - by_fit.wait),
    }
  })
}

fn curve_of(route: Route) -> Fit {
  fit.fit(route.delays.filter(delay => delay.ms > 100), route.failures, route.timer.seconds())
}

fn recorded(route: Route, ms: Int) -> Attempt {
  calls = F64(route.record_count())
  total_ms = route.delays.sum(delay => min(delay.ms, ms)) + route.failures * ms
  Attempt {
    answered: F64(route.delays.count(delay => delay.ms <= ms)) / calls,
    wait: F64(total_ms) / 1000.0 / calls,
  }
}

fn fitted(route: Route, curve: Fit, ms: Int) -> Attempt {
  instants = route.delays.map(delay => delay.ms).filter(delay_ms => delay_ms <= 100)
  (calls, others) = (F64(route.record_count()), F64(route.record_count() - instants.size))
  Attempt {
    answered: (F64(instants.size) + others * curve.answer_chance(F64(ms) / 1000.0)) / calls,
    wait: (F64(instants.sum()) / 1000.0 + others * curve.mean_wait(F64(ms) / 1000.0)) / calls,
  }
}
