// The tests are grouped by rule. A helper that several groups use is at the top.
import random
import ./exhaustive
import ./forecast { Attempt }
import ./lognormal { around }
import ./plain

const settings = Settings {
  limits: Limits { min: Timer { tenths: 10 }, max: Timer { tenths: 300 } },
  min_records: 30,
  redial: Delay { ms: 10_000 },
}

// A route that answers nine calls in ten, after about three seconds, as its timer let it be
// recorded.
fn route_with(calls: Size, tenths: Int) -> Route {
  var rng = random.new(calls), route = Route { name: "a", timer: Timer { tenths } }
  for _ in 0..calls {
    ms = lognormal.draw_ms(edit rng, 3000.0, 0.3)
    if rng.chance(0.9) and ms <= 100 * tenths {
      route.delays.push(Delay { ms })
    } else {
      route.failures += 1
    }
  }

  route
}

// A route with anything from no records to thousands of failures, whose delays may be equal or
// scattered, and far below its timer or far above it.
fn odd_route(edit rng: random.Rng) -> Route {
  median_ms = 10.0.pow(1.3 + 2.5 * rng.float())
  spread = [0.0, 0.05, 0.3, 1.5][rng.below(4)]
  var delays = List<Delay>()
  for _ in 0..[0, 1, 2, 5, 40][rng.below(5)] {
    delays.push(Delay { ms: lognormal.draw_ms(edit rng, median_ms, spread) })
  }

  failures = [0, 0, 1, 3, 50, 5000][rng.below(6)]
  Route { name: "a", timer: Timer { tenths: 1 + rng.below(14) }, delays, failures }
}

// A route whose delays come in up to three clusters. They may be instant, rounded to tenths or to
// seconds, or past the timer.
fn clustered_route(edit rng: random.Rng) -> Route {
  var route = Route { name: "a", timer: Timer { tenths: 1 + rng.below(80) } }
  (calls, unit) = ([12, 100, 1200][rng.below(3)], [1, 1, 100, 1000][rng.below(4)])
  for _ in 0..=rng.below(3) {
    (median_ms, spread) = (10.0.pow(1.8 + 2.0 * rng.float()), 0.5 * rng.float())
    for _ in 0..=rng.below(calls) {
      ms = lognormal.draw_ms(edit rng, median_ms, spread)
      route.delays.push(Delay { ms: ms.round_up(unit) })
    }
  }

  route.failures = rng.below([1, 4, calls][rng.below(3)])
  route
}

// Adds rejections and timeouts in up to two clusters each. They may be of no length, tie with an
// answer or with each other, differ by a few milliseconds, or be at or past the timer.
fn add_timed_failures(edit route: Route, edit rng: random.Rng) {
  if rng.chance(0.3) { route.failures = 0 }
  timer_ms = 100 * route.timer.tenths
  for cluster in 0..4 {
    if rng.chance(0.4) { continue }
    answer_ms = rng.choice(route.delays)?.ms else 300
    last_ms = route.delays.map(delay => delay.ms).max() else 300
    start = [0, answer_ms, last_ms, timer_ms - 100, timer_ms - 3, rng.below(timer_ms)][rng.below(6)]
    (width, unit) = ([1, 6, 200, 2 * timer_ms][rng.below(4)], [1, 1, 100][rng.below(3)])
    edit failed = if cluster < 2 { route.rejections } else { route.timeouts }
    for _ in 0..=rng.below([3, 20, 300][rng.below(3)]) {
      failed.push(Delay { ms: (start + rng.below(width)).round_up(unit) })
    }
  }
}

// Up to four routes of any kind.
fn any_network(edit rng: random.Rng) -> List<Route> {
  var routes = List<Route>()
  for _ in 0..=rng.below(4) {
    var route = if rng.chance(0.7) { clustered_route(edit rng) } else { odd_route(edit rng) }
    if rng.chance(0.5) { add_timed_failures(edit route, edit rng) }
    routes.push(route)
  }

  routes
}

fn expect_as_plain(route: Route, min_records: Int) {
  has_curve = route.record_count() >= min_records and route.delays.any(delay => delay.ms > 100)
  model = model_of(route, Settings { ..settings, min_records })
  expect (model.basis is :poorly_fitted(_, _)) == (has_curve and plain.is_poor_fit(route))
  attempts = if has_curve {
    plain.attempts(route, 200)
  } else {
    plain.attempts_without_curve(route, 200)
  }

  for at, expected in attempts {
    found = model.attempt(Timer { tenths: at + 1 })
    expect (found.answered - expected.answered).abs() < 1e-9 and 0.0 <= found.answered <= 1.0
    expect (found.wait - expected.wait).abs() < 1e-9
  }
}

// ---- Kept timers and the bound on growth ----

test "a route is tuned once it has the minimum of records, counting failures" {
  expect tune([route_with(29, 200)], settings).timers[0].tenths == 200
  expect tune([route_with(30, 200)], settings).timers[0].tenths < 200
  dead = Route { name: "a", timer: Timer { tenths: 200 }, failures: 30 }
  expect tune([dead], settings).timers[0].tenths == 10
}

test "a kept timer bounds the routes above and below it" {
  expect tune([route_with(500, 200), route_with(3, 150)], settings).timers[0].tenths == 150
  expect tune([route_with(3, 40), route_with(500, 200)], settings).timers[1].tenths == 40
}

test "bounds that aren't reached don't move a timer" {
  route = route_with(each(100..160), each(150, 160, 170, 180))
  routes = [Route { ..route, failures: 0 }]
  limits = Limits { ..settings.limits, max: Timer { tenths: 100_000 } }
  tuning = tune(routes, Settings { ..settings, limits })
  free = search.best_timers(tuning.models, [none], [limits.max], limits, 10.0)
  if free[0].tenths <= 2 * route.timer.tenths { expect tuning.timers == free }
}

// ---- The timers are the fastest ----

fn expect_best(routes: [Route], models: List<Model>, kept: [Timer?], chosen: Settings) {
  bounds = List.filled_by(routes.size, at => {
    longest = routes[at..].map(route => route.timer.tenths).max() else panic("it has this route")
    Timer { tenths: max(2 * longest, chosen.limits.min.tenths) }
  })

  redial = F64(chosen.redial.ms) / 1000.0
  outcome = some(tune(routes, chosen)) catch _ { none }
  exhaustive.expect_none_better(outcome?.timers, models, kept, bounds, chosen.limits, redial)
  if outcome is some(tuning) {
    expect tuning.models == models
    expect tuning.before == forecast.forecast(models, routes.map(route => route.timer), redial)
    expect tuning.after == forecast.forecast(models, tuning.timers, redial)
  }
}

test "no allowed timers are better, going by the fit of each route's own records" (seed: Int) {
  var rng = random.new(seed), routes = List<Route>()
  for _ in 0..=rng.below(3) { routes.push(odd_route(edit rng)) }

  low = 1 + rng.below(5)
  limits = Limits { min: Timer { tenths: low }, max: Timer { tenths: low + rng.below(12) } }
  min_records = 1 + rng.below(3)
  redial_ms = [0, 100, 10_000, 3_600_000][rng.below(4)]

  var models = List<Model>(), kept = List<Timer?>()
  for route in routes {
    (delays, records) = (route.delays, Records(route))
    has_enough = delays.size + route.failures >= min_records
    kept.push(if has_enough { none } else { some(route.timer) })
    if has_enough and delays.any(delay => delay.ms > 100) {
      expect records.cutoff == F64(plain.cutoff_ms(route)) / 1000.0
      (curve, tally) = (fit.fit(records), Tally(records))
      in_curve = F64(delays.count(delay => delay.ms > 100) + route.failures)
      expect curve.answer_share
        == min(fit.estimate(records).answer_share, in_curve / (in_curve + 1.0))
      is_poor = plain.is_poor_fit(route)
      models.push(Model {
        basis: if is_poor { :poorly_fitted(curve, tally) } else { :fitted(curve) },
        rejections: Rejections.among([], route.record_count()),
      })
    } else {
      models.push(Model.recorded(records))
    }
  }

  expect_best(routes, models, kept, Settings {
    limits,
    min_records,
    redial: Delay { ms: redial_ms },
  })
}

test "no allowed timers are better, with rejections and timeouts too" (seed: Int) {
  var rng = random.new(seed), routes = List<Route>()
  for _ in 0..=rng.below(3) {
    var route = odd_route(edit rng)
    add_timed_failures(edit route, edit rng)
    routes.push(route)
  }

  low = 1 + rng.below(5)
  chosen = Settings {
    limits: Limits { min: Timer { tenths: low }, max: Timer { tenths: low + rng.below(20) } },
    min_records: [1, 3, 30][rng.below(3)],
    redial: Delay { ms: [0, 100, 10_000, 3_600_000][rng.below(4)] },
  }

  kept = routes.map(route => {
    records = route.delays.size + route.failures + route.rejections.size + route.timeouts.size
    if records < chosen.min_records { some(route.timer) } else { none }
  })

  expect_best(routes, routes.map(route => model_of(route, chosen)), kept, chosen)
}

type Tenths = Int where 10 <= it <= 300

test "timers that already follow the rules are never made slower" (
  histories: List<(List<u16>, u8, Tenths)>,
  min_records: u8,
) {
  routes = histories.sorted_by(history => -history.2).map(((delays, failures, tenths)) => Route {
    name: "a",
    timer: Timer { tenths },
    delays: delays.map(ms => Delay { ms }),
    failures,
  })

  tuning = tune(routes, Settings { ..settings, min_records })
  expect tuning.after.setup <= tuning.before.setup * (1.0 + 1e-9)
}

test "timers aren't made slower where every delay is far above the maximum" {
  dead = Route { name: "a", timer: Timer { tenths: 10 } }
  delays = [Delay { ms: 64_722 }] + List.filled(18, Delay { ms: 64_851 })
  slow = Route { name: "b", timer: Timer { tenths: 299 }, delays, failures: 153 }
  tuning = tune([slow, dead], Settings { ..settings, min_records: 0 })
  expect tuning.after.setup <= tuning.before.setup
}

test "a timer that's too long and one that's too short end up close together" {
  from_long = tune([route_with(20_000, 200)], settings)
  from_short = tune([route_with(20_000, 35)], settings)
  expect 60 < from_long.timers[0].tenths < 90
  expect (from_short.timers[0].tenths - from_long.timers[0].tenths).abs() <= 10
  expect from_long.after.setup < from_long.before.setup
  expect from_short.after.unanswered < from_short.before.unanswered / 2.0
}

// ---- What a route is forecast to do ----

test "a fit is judged and forecast as the plain version says" (seed: Int) {
  var rng = random.new(seed)
  route = clustered_route(edit rng)
  expect_as_plain(route, 1)
}

test "a route with rejections and timeouts is judged and forecast as the plain version says" (
  seed: Int,
) {
  var rng = random.new(seed)
  var route = if rng.chance(0.7) { clustered_route(edit rng) } else { odd_route(edit rng) }
  add_timed_failures(edit route, edit rng)
  expect_as_plain(route, if rng.chance(0.9) { 1 } else { 100_000 })
}

test "no forecast is far from the records, for any timer that they cover" (seed: Int) {
  var rng = random.new(seed)
  route = clustered_route(edit rng)
  model = tune([route], Settings { ..settings, min_records: 1 }).models[0]
  calls = F64(route.record_count())
  for tenths in 1..=route.timer.tenths {
    recorded = F64(route.delays.count(delay => delay.ms <= 100 * tenths)) / calls
    gap = (model.attempt(Timer { tenths }).answered - recorded).abs()
    expect gap <= max(0.05, 1.5 / calls.sqrt()) + 1e-9
  }
}

// The search relies on this to stop early.
test "a longer timer never answers fewer calls or waits less, whatever the records" (
  delays: List<Delay>,
  failures: u8,
  rejections: List<Delay>,
  timeouts: List<Delay>,
  timer: Timer,
) {
  route = Route { name: "a", timer, delays, failures, rejections, timeouts }
  model = model_of(route, Settings { ..settings, min_records: 1 })
  var shorter = Attempt { answered: 0.0, wait: 0.0 }
  for power in 0..=60 {
    found = model.attempt(Timer { tenths: 1 << power })
    expect shorter.answered - 1e-12 <= found.answered <= 1.0 + 1e-12

    // The share that's still waiting is rounded, and then multiplied by the timer.
    limit = F64(1 << power) / 10.0
    expect shorter.wait - 1e-12 * limit <= found.wait <= limit * (1.0 + 1e-12)
    shorter = found
  }
}

test "no curve is forecast to answer every call, so a longer timer always costs time" (seed: Int) {
  var rng = random.new(seed)
  for route in any_network(edit rng) {
    model = model_of(route, Settings { ..settings, min_records: 1 })
    curve = model.curve() else continue
    expect curve.answer_chance(1e30) < 1.0

    // Up to its reach, a poor fit may show that every call has ended.
    (long, longer) = (Timer { tenths: 1_000_000 }, Timer { tenths: 2_000_000 })
    if model.basis is :poorly_fitted(_, tally) and tally.within(long.tenths).ended_share == 1.0 {
      continue
    }

    // At least one record is still waiting, and at least one such call in that many goes silent.
    least_wait = (longer.seconds() - long.seconds()) / F64(route.record_count() + 1).powi(2)
    expect model.attempt(longer).wait - model.attempt(long).wait > least_wait
  }
}

test "a route whose answers are all instant is forecast as a kept route is" {
  route = Route {
    name: "a",
    timer: Timer { tenths: 50 },
    delays: [Delay { ms: 0 }, Delay { ms: 35 }, Delay { ms: 100 }],
    failures: each(0, 7),
    rejections: List.filled(each(0, 3), Delay { ms: 150 }),
  }

  timer = Timer { tenths: each(1, 2, 300) }
  expect model_of(route, Settings { ..settings, min_records: 1 }).attempt(timer)
    == model_of(route, settings).attempt(timer)
}

test "instant answers, however many, only take their own share of a route's calls" (seed: Int) {
  var rng = random.new(seed)
  clean = route_with(2000 + rng.below(1000), 30 + rng.below(60))
  instants = List.filled_by(1 + rng.below([5, 100, 5000][rng.below(3)]), _ => rng.below(101))
  mixed = Route { ..clean, delays: instants.map(ms => Delay { ms }) + clean.delays }

  without = tune([clean], settings).models[0]
  model = tune([mixed], settings).models[0]
  (others, calls) = (F64(clean.record_count()), F64(mixed.record_count()))
  for tenths in 1..=300 {
    (rest, found) = (without.attempt(Timer { tenths }), model.attempt(Timer { tenths }))
    expect (found.answered - (F64(instants.size) + others * rest.answered) / calls).abs() < 1e-9
    expect (found.wait - (F64(instants.sum()) / 1000.0 + others * rest.wait) / calls).abs() < 1e-9
  }
}

test "a few answers past the timer, however late, barely change the tuning" (seed: Int) {
  var rng = random.new(seed)
  clean = route_with(4000 + rng.below(1000), 30 + rng.below(60))
  var with_strays = copy clean
  for _ in 0..=rng.below(5) {
    lateness = 10.0.pow(9.0 * rng.float()).to_int() else panic("it's small")
    with_strays.delays.push(Delay { ms: 100 * clean.timer.tenths + lateness })
  }

  expected = tune([clean], settings)
  found = tune([with_strays], settings)
  expect (found.before.setup / expected.before.setup - 1.0).abs() < 0.02
  expect (found.after.setup / expected.after.setup - 1.0).abs() < 0.02

  // Its timer is as good for the other records as the one that they give alone.
  redial = settings.redial.seconds()
  expect forecast.forecast(expected.models, found.timers, redial).setup
    < 1.02 * expected.after.setup
}

// ---- Rejections and timeouts ----

test "rejections, however many or late, only take their own share of a route's calls" (seed: Int) {
  var rng = random.new(seed)
  clean = route_with(2000 + rng.below(1000), 30 + rng.below(60))
  longest = [1, 600, 60_000][rng.below(3)]
  times = List.filled_by(1 + rng.below([5, 100, 5000][rng.below(3)]), _ => rng.below(longest))
  mixed = Route { ..clean, rejections: times.map(ms => Delay { ms }) }

  (without, model) = (model_of(clean, settings), model_of(mixed, settings))
  expect model.basis is :fitted(_) and model.basis == without.basis
  (others, calls) = (F64(clean.record_count()), F64(mixed.record_count()))
  for tenths in 1..=300 {
    (rest, found) = (without.attempt(Timer { tenths }), model.attempt(Timer { tenths }))
    rejected_wait = F64(times.sum(ms => min(ms, 100 * tenths))) / 1000.0
    expect (found.answered - others * rest.answered / calls).abs() < 1e-9
    expect (found.wait - (rejected_wait + others * rest.wait) / calls).abs() < 1e-9
  }
}

test "however long the timer, rejected calls aren't answered and don't wait for it" {
  (quick, slow) = (List.filled(60, Delay { ms: 1000 }), List.filled(30, Delay { ms: 7000 }))
  route = Route {
    name: "a",
    timer: Timer { tenths: 90 },
    delays: quick + slow,
    rejections: List.filled(30, Delay { ms: 300 }),
    timeouts: List.filled(each(0, 1, 7, 100), Delay { ms: 2000 }),
  }

  // Any timeouts came after the rejections, so they're taken for slow answers.
  (calls, late) = (F64(route.record_count()), F64(30 + route.timeouts.size))
  found = model_of(route, settings).attempt(Timer { tenths: each(70, 91, Int.max_value()) })
  expect (found.answered - (1.0 - 30.0 / calls)).abs() < 1e-12
  expect (found.wait - (30.0 * 0.3 + 60.0 * 1.0 + late * 7.0) / calls).abs() < 1e-12
}

// One attempt on a route that rejects a quarter of its calls near 0.3s, and answers most others.
// Returns the milliseconds until it ends, if it ever does, and whether it's answered.
fn congested_call(edit rng: random.Rng) -> (Int?, Bool) {
  is_rejected = rng.chance(0.25)
  median_ms = if is_rejected { 300.0 } else { 2500.0 }
  ms = lognormal.draw_ms(edit rng, median_ms, 0.4)
  if is_rejected or rng.chance(0.95) { (some(ms), not is_rejected) } else { (none, false) }
}

// The mean seconds that it really takes to set up a call over such routes.
fn true_setup(edit rng: random.Rng, timers: [Timer]) -> F64 {
  var total_ms = 0, answers = 0, at = 0
  while answers < 100_000 {
    (end, is_answered) = congested_call(edit rng)
    limit = 100 * timers[at].tenths
    total_ms += min(end else limit, limit)
    if is_answered and end is some(ms) and ms <= limit {
      (answers, at) = (answers + 1, 0)
    } else {
      at = (at + 1) % timers.size
      if at == 0 { total_ms += settings.redial.ms }
    }
  }

  F64(total_ms) / 1000.0 / F64(answers)
}

test "the promised times are the true ones, for rejecting routes whose timers were changed" {
  var rng = random.new(1), route = Route { name: "a", timer: Timer { tenths: 120 } }
  for call in 0..60_000 {
    limit = if call < 40_000 { 3000 } else { 12_000 }
    match congested_call(edit rng) {
      (some(ms), true) if ms <= limit => route.delays.push(Delay { ms })
      (some(ms), false) if ms <= limit => route.rejections.push(Delay { ms })
      else => route.timeouts.push(Delay { ms: limit - 2 + rng.below(5) })
    }
  }

  tuning = tune([route, route, route], settings)
  before = true_setup(edit rng, List.filled(3, route.timer))
  after = true_setup(edit rng, tuning.timers)
  expect (tuning.before.setup / before - 1.0).abs() < 0.02
  expect (tuning.after.setup / after - 1.0).abs() < 0.02
  expect after < before
}

// ---- Poor fits ----

// A route that fits well, but for up to 40 slow answers. They may be at the timer, or past it.
fn route_with_slow_answers(edit rng: random.Rng) -> Route {
  var route = route_with([100, 400, 1500][rng.below(3)] + rng.below(100), 60 + rng.below(100))
  start = [5000 + rng.below(8000), 100 * route.timer.tenths][rng.below(2)]
  (width, unit) = ([1, 300, 3000][rng.below(3)], [1, 100][rng.below(2)])
  for _ in 0..=rng.below([8, 40][rng.below(2)]) {
    route.delays.push(Delay { ms: (start + rng.below(width)).round_up(unit) })
  }

  route
}

// The records of calls that had these delays, where the first ones had a timer of `short_ms`.
fn pooled_route(with_short: [Int], short_ms: Int, with_long: [Int]) -> Route {
  Route {
    name: "a",
    timer: Timer { tenths: 200 },
    delays: (with_short.filter(ms => ms <= short_ms) + with_long).map(ms => Delay { ms }),
    timeouts: List.filled(with_short.count(ms => ms > short_ms), Delay { ms: short_ms }),
  }
}

test "a route with a few slow answers is judged as the plain version says" (seed: Int) {
  var rng = random.new(seed)
  var route = route_with_slow_answers(edit rng)
  if rng.chance(0.5) { add_timed_failures(edit route, edit rng) }
  expect_as_plain(route, 1)
}

test "no shorter timer drops far more recorded answers than it's forecast to" (seed: Int) {
  var rng = random.new(seed)
  route = route_with_slow_answers(edit rng)
  model = model_of(route, settings)
  longest = Timer { tenths: plain.cutoff_ms(route).ceil_div(100) }
  for tenths in 1..route.timer.tenths {
    dropped = route.delays.count(delay => 100 * tenths < delay.ms <= 100 * route.timer.tenths)
    loss = model.attempt(longest).answered - model.attempt(Timer { tenths }).answered
    expect dropped < 5 or F64(dropped) / F64(route.record_count()) <= 5.0 * loss + 1e-9
  }
}

test "a route with a few records from a long timer is judged as the plain version says" (
  seed: Int,
) {
  var rng = random.new(seed)
  many = around(100 + rng.below(500), 3000.0, 0.4)
  few = around(3 + rng.below(60), 2000.0 + 4000.0 * rng.float(), 0.1 + 0.5 * rng.float())
  var route = pooled_route(many, (2000 + rng.below(2000)).round_up([1, 100][rng.below(2)]), few)
  if rng.chance(0.3) { add_timed_failures(edit route, edit rng) }
  expect_as_plain(route, 1)
}

test "a right curve is kept, however few of its records had a long timer" (seed: Int) {
  var rng = random.new(seed)
  (median_ms, spread) = (2000.0 + 2000.0 * rng.float(), 0.2 + 0.3 * rng.float())
  many = around(300 + rng.below(1500), median_ms, spread)
  few = around(rng.below([15, 100][rng.below(2)]), median_ms, spread)
  route = pooled_route(many, many[many.size / 4 + rng.below(many.size / 2)], few)
  expect model_of(route, settings).basis is :fitted(_)
}

// ---- Ties, and what mustn't settle them ----

// A poor fit whose calls are all answered or rejected within 1s, so a longer timer costs it
// nothing.
fn quick_route(rejections: Size) -> Route {
  Route {
    name: "a",
    timer: Timer { tenths: 120 },
    delays: List.filled(60, Delay { ms: 1000 }) + List.filled(40, Delay { ms: 300 }),
    rejections: List.filled(rejections, Delay { ms: 300 }),
  }
}

// A route whose counts and times are so round that its timers often tie.
fn round_route(edit rng: random.Rng) -> Route {
  var route = Route { name: "a", timer: Timer { tenths: 80 }, failures: 60 * rng.below(2) }
  for _ in 0..=rng.below(3) {
    route.delays += List.filled(60 * (1 + rng.below(3)), Delay { ms: 1000 * (1 + rng.below(7)) })
  }

  route.rejections = List.filled(60 * rng.below(2), Delay { ms: 500 * rng.below(3) })
  route
}

// A route that fits well enough, and fails half its calls.
fn unreliable_route(edit rng: random.Rng) -> Route {
  median_ms = 1000.0 + 4000.0 * rng.float()
  delays = around(30, median_ms, 0.2 + 0.6 * rng.float()).map(ms => Delay { ms })
  Route { name: "a", timer: Timer { tenths: 120 }, delays, failures: 30 }
}

fn expect_unmoved_by_limits(routes: [Route], chosen: Settings) {
  timers = tune(routes, chosen).timers
  (shortest, longest) = (timers[timers.size - 1], timers[0])
  for limits in [
    Limits { ..chosen.limits, max: longest },
    Limits { ..chosen.limits, min: shortest },
    Limits { min: shortest, max: longest },
  ] {
    expect tune(routes, Settings { ..chosen, limits }).timers == timers
  }
}

test "of two timers that the records make equally fast, the shorter is chosen" {
  (quick, slow, failures) = each((33, 6, 5), (39, 13, 20))
  delays = List.filled(quick, Delay { ms: 1000 }) + List.filled(slow, Delay { ms: 9000 })
  tuning = tune([Route { name: "a", timer: Timer { tenths: 100 }, delays, failures }], settings)
  longer = forecast.forecast(tuning.models, [Timer { tenths: 90 }], 10.0)
  expect (longer.setup - tuning.after.setup).abs() < 1e-12
  expect tuning.timers == [Timer { tenths: 10 }]
}

test "of two equally fast timers, the shorter is chosen for a route that rejects calls" {
  count = each(20..60)
  route = Route {
    name: "a",
    timer: Timer { tenths: 200 },
    delays: List.filled(2 * count, Delay { ms: 1100 }) + List.filled(2 * count, Delay { ms: 4900 }),
    rejections: List.filled(count, Delay { ms: 700 }),
  }

  tuning = tune([route], Settings { ..settings, redial: Delay { ms: 500 } })
  longer = forecast.forecast(tuning.models, [Timer { tenths: 49 }], 0.5)
  expect (longer.setup - tuning.after.setup).abs() < 1e-12
  expect tuning.timers == [Timer { tenths: 11 }]
}

test "of two equally fast timers, the shorter is chosen for a route that answers every call" {
  // Waiting for the slow calls takes as long as redialing them, in each of these.
  (quick, slow, slow_ms) = each((20, 27, 5700), (10, 10, 5000), (30, 15, 4000), (10, 20, 7000))
  scale = each(3..20)
  route = Route {
    name: "a",
    timer: Timer { tenths: each(slow_ms / 100, 200) },
    delays: List.filled(scale * quick, Delay { ms: 1000 })
      + List.filled(scale * slow, Delay { ms: slow_ms }),
  }

  tuning = tune([route], Settings { ..settings, redial: Delay { ms: 1000 } })
  expect (tuning.before.setup - tuning.after.setup).abs() < 1e-12
  expect tuning.timers == [Timer { tenths: 10 }]
}

test "of two equally fast timers, the shorter is chosen above a backup that answers every call" {
  // The slow calls take 0.5s more, and so does the backup.
  (quick, slow) = (each(100, 170, 1000), each(70..90))
  first = Route {
    name: "a",
    timer: Timer { tenths: 15 },
    delays: List.filled(quick, Delay { ms: 1000 }) + List.filled(slow, Delay { ms: 1500 }),
  }

  delays = List.filled(50, Delay { ms: 200 }) + List.filled(50, Delay { ms: 800 })
  redial = Delay { ms: each(0, 10_000, 999_999_000) }
  tuning = tune([first, Route { ..first, delays }], Settings { ..settings, redial })
  expect (tuning.before.setup - tuning.after.setup).abs() < 1e-12
  expect tuning.timers == [Timer { tenths: 10 }, Timer { tenths: 10 }]
}

test "the same records in any order give the same tuning, to the last bit" (seed: Int) {
  var rng = random.new(seed)
  routes = any_network(edit rng)
  var shuffled = copy routes
  for edit route in shuffled {
    rng.shuffle(edit route.delays)
    rng.shuffle(edit route.rejections)
    rng.shuffle(edit route.timeouts)
  }

  chosen = Settings { ..settings, min_records: [0, 30][rng.below(2)] }
  expect (some(tune(shuffled, chosen)) catch _ { none })
    == (some(tune(routes, chosen)) catch _ { none })
}

test "limits that rule out none of the chosen timers move none, on any network" (seed: Int) {
  var rng = random.new(seed)
  for _ in 0..10 {
    backups = match rng.below(4) {
      0 => any_network(edit rng)
      1 => List.filled_by(1 + rng.below(3), _ => round_route(edit rng))
      else => List.filled_by(1 + rng.below(3), _ => unreliable_route(edit rng))
    }

    // Each of these leaves few calls for the next, until a backup's gains are as small as rounding.
    quick = List.filled_by([0, 5, 6, 7, 8][rng.below(5)], _ => quick_route(1 + rng.below(3)))
    (low, high) = ([1, 10][rng.below(2)], [10, 40, 300, 90_000_000_000][rng.below(4)])
    expect_unmoved_by_limits(quick + backups, Settings {
      limits: Limits { min: Timer { tenths: low }, max: Timer { tenths: high } },
      min_records: 0,
      redial: Delay { ms: [0, 1000, 10_000, 3_600_000, Int.max_value()][rng.below(5)] },
    })
  }
}

// ---- A huge maximum isn't searched to its end ----

test "one wild delay in a poor fit isn't searched for, under a huge maximum" {
  delays = List.filled(30, Delay { ms: 20_000 }) + [Delay { ms: 1_700_000_000_000 }]
  huge = Timer { tenths: 90_000_000_000 }
  route = Route {
    name: "a",
    timer: each(huge, Timer { tenths: 300 }),
    delays,
    failures: each(0, 5),
  }

  tuning =
    tune([route, route], Settings { ..settings, limits: Limits { ..settings.limits, max: huge } })
  expect tuning.timers == [Timer { tenths: 200 }, Timer { tenths: 200 }]
}

// The first route's wait stops growing once every call is answered or rejected, so only the second
// can end its search.
test "a poor fit whose calls all end isn't searched out to a huge timer" {
  huge = Timer { tenths: 90_000_000_000 }
  rejecting = Route {
    name: "a",
    timer: huge,
    delays: List.filled(60, Delay { ms: 1000 }) + List.filled(30, Delay { ms: 2000 }),
    rejections: List.filled(each(1, 10, 30, 100), Delay { ms: 300 }),
  }

  backup = Route { ..route_with(each(100..110), 300), failures: 0 }
  limits = Limits { ..settings.limits, max: huge }
  expect tune([rejecting, backup], Settings { ..settings, limits }).timers[0].tenths < 600
}

test "a maximum past the bound on growth changes nothing, even if the only answer is far past it" {
  route = Route {
    name: "a",
    timer: Timer { tenths: 60 },
    delays: [Delay { ms: 100_000_000 }],
    rejections: List.filled(99, Delay { ms: 300 }),
  }

  limits = Limits { ..settings.limits, max: Timer { tenths: 90_000_000_000 } }
  expect tune([route], Settings { ..settings, limits }) == tune([route], settings)
}
