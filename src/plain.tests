// A slow, plain version of how a route is judged and forecast. It only uses the real fit for the
// curve of the records that are neither instant nor rejected.
import ./fit { Fit }
import ./forecast { Attempt }
import ./records { Records }
import ./routes { Route }

type Kind = answer | rejection | failure | early_timeout

// `ms` is how long the call waited.
data Record { kind: Kind, ms: Int, weight: F64 = 1.0 }

pub fn cutoff_ms(route: Route) -> Int {
  others = route.delays.map(delay => delay.ms).filter(ms => ms > 100).sorted()
  timer_ms = 100 * route.timer.tenths
  longer = others.count(ms => ms > timer_ms)
  moves = (longer >= 3 or longer == others.size) and 100 * longer > others.size
  if moves { others[others.size - 1 - others.size / 100] } else { timer_ms }
}

pub fn reach_ms(route: Route) -> Int {
  records = records_of(route)
  rarely_outlasted = records.filter(record => {
    record.kind == :early_timeout and records.count(other => other.ms > record.ms + 100) < 3
  })

  rarely_outlasted.map(record => record.ms).min() else cutoff_ms(route)
}

pub fn is_poor_fit(route: Route) -> Bool {
  (curve, records) = (curve_of(route), weighted(route))
  reach = reach_ms(route)
  fitted_by_reach = fitted(route, curve, reach).answered
  for ms in 100..=reach by 100 {
    chance = fitted(route, curve, ms).answered
    gap = (recorded(records, ms).answered - chance).abs()
    sure_gap = gap - 1e-12  // A tie with a limit doesn't exceed it, however it's rounded.
    if sure_gap > 0.05 and sure_gap > 1.5 / (F64(records.size) / weight_at(records, ms)).sqrt() {
      return true
    }

    later = records.filter(record => record.kind == :answer and ms < record.ms <= reach)
    later_share = later.sum(record => record.weight) / F64(records.size)
    if later.size >= 5 and later_share - 1e-12 > 5.0 * (fitted_by_reach - chance) { return true }
  }

  false
}

// Returns what each timer from 0.1s to `max_tenths` is forecast to do, for a route with a curve.
pub fn attempts(route: Route, max_tenths: Size) -> List<Attempt> {
  (curve, reach, is_poor) = (curve_of(route), reach_ms(route), is_poor_fit(route))
  records = weighted(route)
  (by_records, by_fit) = (recorded(records, reach), fitted(route, curve, reach))

  // The weight that's neither answered nor rejected by the reach, and the fitted route's.
  left = records
    .filter(record => record.kind is :failure | :early_timeout or record.ms > reach)
    .sum(record => record.weight)
  left_by_fit = F64(records.size) * (1.0 - by_fit.answered)
    - F64(route.rejections.count(rejection => rejection.ms <= reach))
  List.filled_by(max_tenths, at => {
    ms = 100 * (at + 1)
    if not is_poor { return fitted(route, curve, ms) }
    if ms <= reach or left == 0.0 { return recorded(records, min(ms, reach)) }
    (whole, scale) = (fitted(route, curve, ms), left / left_by_fit)
    Attempt {
      answered: by_records.answered + scale * (whole.answered - by_fit.answered),
      wait: by_records.wait + scale * (whole.wait - by_fit.wait),
    }
  })
}

// The same, for a route with no curve.
pub fn attempts_without_curve(route: Route, max_tenths: Size) -> List<Attempt> {
  silence = Record { kind: :failure, ms: 100 * max_tenths }
  records = ended(route) + List.filled(route.failures + route.timeouts.size + 1, silence)
  List.filled_by(max_tenths, at => recorded(records, 100 * (at + 1)))
}

fn ended(route: Route) -> List<Record> {
  route.delays.map(delay => Record { kind: :answer, ms: delay.ms })
    + route.rejections.map(rejection => Record { kind: :rejection, ms: rejection.ms })
}

fn records_of(route: Route) -> List<Record> {
  failure = Record { kind: :failure, ms: cutoff_ms(route) }
  ended(route) + List.filled(route.failures, failure) + route.timeouts.map(timeout => {
    if timeout.ms < failure.ms { Record { kind: :early_timeout, ms: timeout.ms } } else { failure }
  })
}

fn weighted(route: Route) -> List<Record> {
  reach = reach_ms(route)
  var records = records_of(route).sorted_by(record => record.ms)
  for at in 0..records.size {
    giver = records[at]
    if giver.kind != :early_timeout or giver.ms >= reach { continue }
    part = giver.weight / F64(records.count(other => other.ms > giver.ms))
    for edit other in records {
      if other.ms > giver.ms { other.weight += part }
    }

    records[at].weight = 0.0
  }

  records
}

// An answer at `ms`, within the reach, weighs as much as the other records that waited that long
// did then. Between them, they had all the weight that hadn't ended sooner.
fn weight_at(records: [Record], ms: Int) -> F64 {
  ended = records.filter(record => record.ms < ms)
  if ended.size == records.size { return records[records.size - 1].weight }
  (F64(records.size) - ended.sum(record => record.weight)) / F64(records.size - ended.size)
}

fn curve_of(route: Route) -> Fit {
  cutoff = cutoff_ms(route)
  early = route.timeouts.filter(timeout => timeout.ms < cutoff)
  failures = route.failures + route.timeouts.count(timeout => timeout.ms >= cutoff)
  delays = route.delays.filter(delay => delay.ms > 100)
  given = Records(Route { name: route.name, timer: route.timer, delays, failures, timeouts: early })
  expect given.cutoff == F64(cutoff) / 1000.0 and given.silent_to_cutoff == failures
  likeliest = fit.estimate(given)
  records = F64(delays.size + failures + early.size)
  Fit {
    answer_share: min(likeliest.answer_share, records / (records + 1.0)),
    log_median: likeliest.log_median,
    spread: likeliest.spread,
  }
}

// This is only for timers up to the reach, by which all shorter silences weigh nothing.
fn recorded(records: [Record], ms: Int) -> Attempt {
  calls = F64(records.size)
  in_time = records.filter(record => record.kind == :answer and record.ms <= ms)
  Attempt {
    answered: in_time.sum(record => record.weight) / calls,
    wait: records.sum(record => record.weight * F64(min(record.ms, ms))) / 1000.0 / calls,
  }
}

fn fitted(route: Route, curve: Fit, ms: Int) -> Attempt {
  instants = route.delays.map(delay => delay.ms).filter(delay_ms => delay_ms <= 100)
  others = F64(route.delays.size - instants.size + route.failures + route.timeouts.size)
  calls = others + F64(instants.size + route.rejections.size)
  total_ms = instants.sum() + route.rejections.sum(rejection => min(rejection.ms, ms))
  Attempt {
    answered: (F64(instants.size) + others * curve.answer_chance(F64(ms) / 1000.0)) / calls,
    wait: (F64(total_ms) / 1000.0 + others * curve.mean_wait(F64(ms) / 1000.0)) / calls,
  }
}
