import ./exhaustive
import ./fit { Fit }
import ./samples

type Digit = Int where 0 <= it <= 9

// A route whose delays are around a second, so that a dozen timers span them.
data SmallRoute { share: Digit, median: Digit, spread: Digit, kept: Digit? }

fn SmallRoute.model(self) -> Model {
  if @share == 0 { return repeating([], 40) }
  if @kept is not none { return repeating([100 * @median], @spread) }
  fitted(F64(@share + 1) / 10.0, F64(@median + 1) / 8.0, F64(@spread + 1) / 10.0)
}

fn fitted(answer_share: F64, median: F64, spread: F64) -> Model {
  Model { basis: :fitted(Fit { answer_share, log_median: median.ln(), spread }) }
}

fn repeating(answers: [Int], failures: Size) -> Model {
  Model.recorded(samples.records_of(answers, failures, 50))
}

fn between(low: Int, high: Int) -> Limits {
  Limits { min: Timer { tenths: low }, max: Timer { tenths: high } }
}

fn without_bounds(models: [Model], kept: [Timer?], limits: Limits, redial: F64) -> List<Timer> {
  best_timers(models, kept, List.filled(kept.size, limits.max), limits, redial)
}

fn expect_best(models: [Model], kept: [Timer?], low: Int, high: Int, redial: F64) {
  expect_best_within(
    models,
    kept,
    List.filled(kept.size, Timer { tenths: high }),
    between(low, high),
    redial,
  )
}

fn expect_best_within(
  models: [Model],
  kept: [Timer?],
  bounds: [Timer],
  limits: Limits,
  redial: F64,
) {
  found = some(best_timers(models, kept, bounds, limits, redial)) catch _ { none }
  exhaustive.expect_none_better(found, models, kept, bounds, limits, redial)
}

type SmallNetwork = List<SmallRoute> where 1 <= it.size <= 4

test "no allowed timers are faster, on any small network" (
  routes: SmallNetwork,
  low: Digit,
  width: Digit,
  redial: Digit,
) {
  kept = routes.map(route => route.kept.map(tenths => Timer { tenths: tenths + 1 }))
  expect_best(routes.map(route => route.model()), kept, low + 1, low + 1 + width, F64(redial))
}

test "no allowed timers are faster, where a slow backup needs more time than the first route" {
  models = [fitted(0.7, 0.8, 0.3), fitted(0.5, 1.5, 0.8), fitted(0.98, 3.0, 0.3)]
  expect_best(models, [none, each(none, some(Timer { tenths: 35 })), none], 5, 60, each(0.0, 10.0))
}

test "a lone route isn't cut short, even if redialing is free" {
  [found] = without_bounds([fitted(0.9, 3.0, 0.2)], [none], between(1, 300), 0.0)
    else panic("there's one route")
  expect found.tenths > 40
}

test "routes that never answer get the shortest timers" {
  dead = repeating([], 40)
  expect without_bounds([dead, dead], [none, none], between(10, 300), 10.0)
    == [Timer { tenths: 10 }, Timer { tenths: 10 }]
}

test "a huge maximum changes nothing, and isn't searched to its end" {
  models = [fitted(each(0.9, 1.0), 2.0, each(0.3, 2.0)), fitted(1.0, 3.0, 0.4)]
  expect without_bounds(models, [none, none], between(10, Int.max_value() / 100), 10.0)
    == without_bounds(models, [none, none], between(10, 3000), 10.0)
}

test "a backup that's almost never reached isn't left at the maximum" {
  models = [fitted(1.0, 2.0, 0.1), repeating([], 40)]
  found = without_bounds(models, [none, none], between(10, 300), each(0.0, 10.0))
  expect found[0].tenths < 50 and found[1].tenths == 10
}

test "no allowed timers are faster, where almost no call is answered in time" {
  expect_best([fitted(0.2, 0.5, 0.1), repeating([], 40)], [none, none], 1, 2, 0.0)
}

test "of two timers that set up calls equally fast, the shorter is chosen" {
  models = [repeating([500, 1500], 1)]
  expect forecast.forecast(models, [Timer { tenths: each(5, 15) }], 0.25).setup == 2.75
  expect without_bounds(models, [none], between(1, 30), 0.25) == [Timer { tenths: 5 }]
  expect without_bounds(models, [none], between(1, 30), 0.26) == [Timer { tenths: 15 }]
}

test "a tie isn't left at the maximum, however long the redial" {
  redial = each(0.0, 10.0, 3600.0, 86_400.0, 1e6)
  backup = fitted(0.85, 0.18, 0.03)
  for ms in 50..=150 {
    expect_best([fitted(1.0, F64(ms) / 1000.0, 0.22), backup], [none, none], 1, 12, redial)
  }
}

test "the timers are the best within the bounds, and not the best ones trimmed" {
  models = [fitted(0.9, 1.0, 0.4), fitted(0.95, 1.0, 0.4)]
  (bounds, limits) = ([Timer { tenths: 40 }, Timer { tenths: 6 }], between(1, 40))
  expect_best_within(models, [none, none], bounds, limits, 10.0)

  // With its backup cut short, the first route is worth waiting longer for.
  expect best_timers(models, [none, none], bounds, limits, 10.0)[0].tenths
    > without_bounds(models, [none, none], limits, 10.0)[0].tenths
}
