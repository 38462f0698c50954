// Judges a search's answer by trying every set of timers.
import ./forecast { Model }
import ./timer { Limits, Timer }

// `answer` is none if the search refused.
pub fn expect_none_better(
  answer: List<Timer>?,
  models: [Model],
  kept: [Timer?],
  bounds: [Timer],
  limits: Limits,
  redial: F64,
) {
  unbounded = all_allowed(kept, limits.min.tenths, limits.max.tenths)
  expect (answer is none) == unbounded.is_empty()
  found = answer else return
  allowed =
    unbounded.filter(timers => every at, timer in timers { timer.tenths <= bounds[at].tenths })
  expect allowed.has(found)
  found_setup = forecast.forecast(models, found, redial).setup
  for timers in allowed {
    expect found_setup <= forecast.forecast(models, timers, redial).setup * (1.0 + 1e-9)
    if shortened_route(found, timers) is some(at) {
      // Equal setup times would show a tie only as far as rounding lets them, and not at all for a
      // route that calls rarely reach. But time that buys no answer is never worth waiting.
      expect models[at].attempt(timers[at]).answered < models[at].attempt(found[at]).answered
      expect found_setup < F64.infinity()
    }
  }
}

// Lists every set of timers that the spec allows.
fn all_allowed(kept: [Timer?], low: Int, high: Int) -> List<List<Timer>> {
  if kept.is_empty() { return [List<Timer>()] }
  var found = List<List<Timer>>()
  for tenths in low..=high {
    if kept[0] is some(timer) and timer.tenths != tenths { continue }
    for rest in all_allowed(kept[1..], low, tenths) { found.push([Timer { tenths }] + rest) }
  }

  found
}

// The route that has a shorter timer in `other`, if that's the only difference.
fn shortened_route(found: [Timer], other: [Timer]) -> Int? {
  [at] = List.filled_by(found.size, at => at).filter(at => other[at] != found[at]) else return none
  if other[at].tenths < found[at].tenths { at } else { none }
}
