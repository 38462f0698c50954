import ./forecast { Forecast }

const limits = Limits { min: Timer { tenths: 10 }, max: Timer { tenths: 300 } }

fn timers_of(tenths: [Int]) -> List<Timer> { tenths.map(length => Timer { tenths: length }) }

// The saving that's forgone, if any, where the best timers are 5s and 4s. `setups` has the setup
// times before and after.
fn forgone(current: [Int], setups: (F64, F64), min_gain_ms: Int) -> F64? {
  best = Tuning {
    models: [],
    timers: timers_of([50, 40]),
    before: Forecast { setup: setups.0, unanswered: 0.25 },
    after: Forecast { setup: setups.1, unanswered: 0.5 },
  }

  routes = timers_of(current).map(timer => Route { name: "a", timer })
  found = hold_back(best, routes, limits, Delay { ms: min_gain_ms })
  if found.forgone_saving is none {
    expect found == best
  } else {
    expect found.timers == timers_of(current)
    expect found.before == best.before and found.after == best.before
  }

  found.forgone_saving
}

test "the saving isn't rounded before it's compared" {
  expect forgone([60, 60], (3.0, 2.9740001), 26) == 3.0 - 2.9740001
  expect forgone([60, 60], (3.0, 2.9739999), 26) is none
}

test "a saving of exactly the minimum isn't held back, however its times are rounded" {
  after_ms = each(1, 2947, 86_400_001)
  for ms in 1..=2000 {
    setups = (F64(after_ms + ms) / 1000.0, F64(after_ms) / 1000.0)
    expect forgone([60, 60], setups, ms) is none
    expect forgone([60, 60], setups, ms + 1) is not none
  }
}

test "a minimum of 0s does nothing, even if nothing is saved" {
  expect forgone(each([50, 40], [60, 60]), (3.0, each(2.0, 3.0, 3.0 + 1e-9)), 0) is none
}

test "nothing is held back if either setup time is unknown" {
  unknown = F64.infinity()
  setups = each((unknown, 3.0), (3.0, unknown), (unknown, unknown))
  expect forgone(each([50, 40], [60, 60]), setups, Int.max_value()) is none
}

test "the current timers save nothing, however long the setup time" {
  setup = each(0.0, 3.0, 1e12, 1e300)
  expect forgone([50, 40], (setup, setup), 1) == 0.0
}

test "rounding doesn't make a saving negative" {
  expect forgone([60, 60], (3.0, 3.0 + 1e-15), 1)?.to_fixed(3) == "0.000"
}

test "current timers are only kept if they're within the limits and in order" {
  setups = (3.0, each(2.99, 3.0, 3.5))
  expect forgone(each([301, 40], [50, 9], [50, 51]), setups, 1000) is none
  expect forgone(each([300, 300], [300, 10], [10, 10]), setups, 1000) is not none
}
