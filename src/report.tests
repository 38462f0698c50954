import ./delay { Delay }
import ./fit
import ./forecast { Forecast }
import ./records { Records }
import ./tally { Tally }
import ./timer { Limits }

// The remark on a route whose timer goes from 4s to `new_tenths`, where two records are enough.
fn remark_for(delays: [Int], failures: Size, new_tenths: Int) -> Text? {
  route = Route {
    name: "a",
    timer: Timer { tenths: 40 },
    delays: delays.map(ms => Delay { ms }),
    failures,
  }

  limits = Limits { min: Timer { tenths: 1 }, max: Timer { tenths: 300 } }
  settings = Settings { limits, min_records: 2, redial: Delay { ms: 0 } }
  remark(route, Model.recorded(Records(route)), Timer { tenths: new_tenths }, settings)
}

const extrapolated = "extrapolated: longer than any recorded delay"

test "a timer is only extrapolated if it has grown" {
  expect remark_for([1000, 2000], 0, each(30, 39, 40)) is none
  expect remark_for([1000, 2000], 0, 41) == extrapolated
}

test "among few delays, a timer is only extrapolated if it's longer than all" {
  expect remark_for([1000, 4499, 2000], 0, 45) == extrapolated
  expect remark_for([1000, each(4500, 4501, Int.max_value()), 2000], 0, 45) is none
}

test "one delay in a hundred doesn't hide that a timer is extrapolated" {
  expect remark_for(List.filled(99, 1000) + [9000], 0, 45)
    == "extrapolated: longer than all but 1 recorded delay"
  expect remark_for(List.filled(198, 1000) + [4500, 9000], 0, 45)
    == "extrapolated: longer than all but 2 recorded delays"
  expect remark_for(List.filled(98, 1000) + [9000], 0, 45) is none
}

test "a route that's kept or never answered isn't called extrapolated" {
  expect remark_for([1000], 0, 45) == "kept: fewer than 2 records"
  expect remark_for([], 1, 45) == "kept: fewer than 2 records"
  expect remark_for([], 2, 45) == "never answered"
  expect remark_for([1000], 1, 45) == extrapolated
}

test "a poor fit is remarked on, after any extrapolation" {
  route = Route { name: "a", timer: Timer { tenths: 40 }, delays: [Delay { ms: 1000 }] }
  model = Model { basis: :poorly_fitted(fit.fit(Records(route)), Tally(Records(route))) }
  limits = Limits { min: Timer { tenths: 1 }, max: Timer { tenths: 300 } }
  settings = Settings { limits, min_records: 1, redial: Delay { ms: 0 } }
  expect remark(route, model, Timer { tenths: 40 }, settings) == "poor fit: tuned from its records"
  expect remark(route, model, Timer { tenths: 41 }, settings)
    == "{extrapolated}; poor fit: tuned from its records"
}

// What the summary says after its two lines of figures.
fn warnings(before: F64, after: F64) -> List<Text> {
  tuning = Tuning {
    models: [],
    timers: [],
    before: Forecast { setup: before, unanswered: 0.0 },
    after: Forecast { setup: after, unanswered: 0.0 },
  }

  summary(tuning).lines()[2..].map(line => "{line}")
}

test "the current timers are only called faster if they gain over half a millisecond" {
  expect warnings(3.0, each(2.0, 3.0, 3.0004)).is_empty()
  expect warnings(F64.infinity(), 3.0).is_empty()
  expect warnings(3.0, 3.001)
    == ["The current timers are faster, but break the limits or increase down the order."]
  expect warnings(each(3.0, F64.infinity()), F64.infinity())
    == ["By these records, no route would answer within any timers that are allowed."]
}
