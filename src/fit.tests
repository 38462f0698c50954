import math
import random
import ./delay { Delay }
import ./lognormal
import ./routes { Route }
import ./samples { records_of }
import ./timer { Timer }

const typical = Fit { answer_share: 0.9, log_median: 1.0, spread: 0.5 }

// Draws the records that a network would keep of the typical route. From a random number under 1,
// `give_up` says after how many milliseconds a call is given up on, if the timer lets it go on.
fn draw(calls: Size, tenths: Int, seed: Int, give_up: fn(F64) -> Int = never_gives_up) -> Route {
  var rng = random.new(seed), route = Route { name: "a", timer: Timer { tenths } }
  for _ in 0..calls {
    ms = lognormal.draw_ms(edit rng, 1000.0 * typical.median(), typical.spread)
    limit = min(give_up(rng.float()), 100 * tenths)
    if rng.chance(typical.answer_share) and ms <= limit {
      route.delays.push(Delay { ms })
    } else if limit < 100 * tenths {
      route.timeouts.push(Delay { ms: limit })
    } else {
      route.failures += 1
    }
  }

  route
}

fn never_gives_up(_luck: F64) -> Int { Int.max_value() }

// The estimates are compared too, since the cap could hide a difference in their shares.
fn expect_same_fit(first: Records, second: Records) {
  expect estimate(first) == estimate(second) and fit(first) == fit(second)
}

fn expect_typical(route: Route) {
  found = fit(Records(route))
  expect (found.answer_share - 0.9).abs() < 0.02
  expect (found.log_median - 1.0).abs() < 0.02 and (found.spread - 0.5).abs() < 0.01
}

// The likelihood as a textbook gives it, one record at a time. Each timeout is a failure with a
// timer of its own.
fn plain_log_likelihood(model: Estimate, route: Route) -> F64 {
  silences = List.filled(route.failures, route.timer.seconds())
    + route.timeouts.map(timeout => timeout.seconds())
  silences.sum(seconds => {
    in_time = 0.5 * (1.0 + ((seconds.ln() - model.log_median) / model.spread / 2.0.sqrt()).erf())
    (1.0 - model.answer_share * in_time).ln()  // This can be minus infinity.
  })
    + route.delays.sum(delay => {
      z = (delay.seconds().ln() - model.log_median) / model.spread
      (model.answer_share / (delay.seconds() * model.spread)).ln() - z * z / 2.0
    })
}

fn expect_none_likelier(route: Route) {
  found = estimate(Records(route))
  highest = plain_log_likelihood(found, route)
  for stride in [0.00001, 0.001, 0.2] {
    for a in -4..=4 {
      for b in -4..=4 {
        for c in -4..=4 {
          other = Estimate {
            answer_share: min(found.answer_share * (stride * F64(a)).exp(), 1.0),
            log_median: found.log_median + stride * F64(b),
            spread: found.spread * (stride * F64(c)).exp(),
          }

          expect plain_log_likelihood(other, route) <= highest + 1e-9
        }
      }
    }
  }
}

test "with no failures, the fit is the mean and deviation of the logarithms" {
  records = records_of([1000, 4000], 0, 50)
  found = fit(records)
  expect estimate(records).answer_share == 1.0 and found.answer_share == 2.0 / 3.0
  expect (found.median() - 2.0).abs() < 1e-12 and (found.spread - 2.0.ln()).abs() < 1e-12
}

test "it recovers a route, even from records that a short timer cut off" {
  expect_typical(draw(50_000, each(40, 300), 1))
}

test "it recovers a route from records that span a change of timer, or whose callers gave up" {
  is_change = each(true, false)
  expect_typical(draw(50_000, 90, 3, luck => {
    if not is_change { return (12_000.0 * luck).to_int() else panic("it's small") }
    if luck < 0.8 { 2500 } else { 9000 }
  }))
}

test "delays past the timer show that the failures were held that long too" {
  route = Route { ..draw(5000, 300, 2), timer: Timer { tenths: 20 } }
  expect (fit(Records(route)).answer_share - 0.9).abs() < 0.02
}

test "no model on a grid, or close by, is likelier than the fit" {
  expect_none_likelier(draw(80, each(20, 30, 60), each(0..4)))
}

test "with early timeouts, no model on a grid, or close by, is likelier than the fit" {
  range = each(2.0, 2000.0, 12_000.0)
  expect_none_likelier(draw(80, each(30, 90), each(0..4), luck => {
    1999 + ((range * luck).to_int() else panic("it's small"))
  }))
}

test "Newton's method converges for any cutoff and any rate of failure" {
  for step in 0..=120 {
    cutoff = if step <= 100 { F64(step) / 20.0 } else { 5.0 * 2.0.powi(step - 100) }
    for power in -90..=90 {
      sample = Sample { cutoff, failures: 10.0.pow(F64(power) / 10.0) }
      expect sample.likeliest() is not none
    }
  }
}

test "any records give chances and waits that make sense" (
  first: Delay,
  rest: List<Delay>,
  failures: u32,
  tenths: u16,
) {
  answers = ([first] + rest).map(delay => delay.ms)
  if answers.all(ms => ms <= 100) { return }  // Such a route isn't fitted.
  timer = (F64(tenths) + 1.0) / 10.0
  found = fit(records_of(answers, failures, Int(tenths) + 1))
  expect 0.0 <= found.answer_chance(timer) <= 1.0
  expect 0.0 < found.mean_wait(timer) <= timer * (1.0 + 1e-12)
}

test "equal delays can be fitted, beside delays of zero too" {
  expect (fit(records_of(List.filled(100, 2000), 10, 80)).median() - 2.0).abs() < 1e-9
  zeros = List.filled(99, 0)
  expect (fit(records_of(zeros + [2000], 0, 80)).answer_chance(0.1) - 0.99).abs() < 1e-9
}

test "the mean wait is the area under the chance of still waiting" {
  timer = each(0.5, 3.0, 20.0)
  var area = 0.0
  for slice in 0..10_000 {
    area += (1.0 - typical.answer_chance((F64(slice) + 0.5) * timer / 1e4)) * timer / 1e4
  }

  expect (typical.mean_wait(timer) - area).abs() < 1e-6
}

// Each of these used to panic, since the line search found nothing higher just short of the top.
test "a route that almost never answers can be fitted" {
  (ms, failures) = each((5882, 1286), (5915, 8172), (5930, 25_519))
  found = fit(records_of([ms], failures, 100))
  expect found.answer_share > 0.99
  expect (found.answer_chance(10.0) * F64(failures + 1) - 1.0).abs() < 1e-3
}

// The likelihood's curvature jumps where the answer share reaches 1. These samples have their
// maximum on that seam or just beside it, which a plain sweep steps over.
test "Newton's method converges where the likeliest share is just about all calls" {
  for step in -65..=30 {
    // The cutoff and the failures of a route that would answer every call, if cut off at `z`.
    z = F64(step) / 10.0
    hazard = (-z * z / 2.0).exp() / math.tau.sqrt() / normal_cdf(z)
    cutoff = (z + hazard) / (1.0 - z * hazard - hazard * hazard).sqrt()
    failures = 1.0 / normal_cdf(z) - 1.0
    for power in 4..=24 {
      for side in [-1.0, 1.0] {
        sample = Sample { cutoff: cutoff + side * 10.0.pow(F64(-power) / 2.0), failures }
        expect sample.likeliest() is not none
      }
    }
  }
}

test "the curve leaves out a delay of up to 100 ms, and no longer one" {
  found = fit(records_of([each(0, 50, 100), 101], 0, 80))
  expect (found.median() - 0.101).abs() < 1e-12 and found.instant.share == 0.5
}

test "equal delays get a spread of 0.5 over the square root of their number" {
  (answers, spread) = each((1, 0.5), (4, 0.25), (100, 0.05))
  expect (fit(records_of(List.filled(answers, 2000), 0, 80)).spread - spread).abs() < 1e-12
}

test "up to one answer in a hundred may be past the timer, and counts as a failure" {
  in_time = List.filled_by(198, at => 1030 + 10 * at)
  late = List.filled(2, each(3001, Int.max_value()))
  expect_same_fit(records_of(in_time + late, 50, 30), records_of(in_time, 52, 30))
}

test "one or two answers past the timer are only failures, beside any that came in time" (
  first: u16,
  rest: List<u16>,
  failures: u8,
  lateness: (u32, u32?),
) {
  in_time = [101 + Int(first) % 2900] + rest.map(ms => Int(ms) % 3001)
  var late: List<Int> = [3001 + Int(lateness.0)]
  if lateness.1 is some(ms) { late.push(3001 + Int(ms)) }
  expect_same_fit(
    records_of(in_time + late, failures, 30),
    records_of(in_time, failures + late.size, 30),
  )
}

test "over one answer in a hundred past the timer moves the cutoff, but only as far as they go" {
  delays = List.filled_by(198, at => 1030 + 10 * at)
  strays = [20_000, 9000]
  expect_same_fit(records_of(strays + delays, 50, each(1, 20, 29)), records_of(delays, 52, 30))

  // With 300 answers, three can be strays, and with 299 only two.
  (more, three) = (delays + delays[..99], strays[..] + [8000])
  expect_same_fit(records_of(three + more, 50, 30), records_of(more, 53, 30))
  expect_same_fit(records_of(three + more[1..], 50, 30), records_of(three[2..] + more[1..], 52, 80))
}

test "instant answers don't count toward the hundred that allow a stray" {
  delays = List.filled_by(96, at => 1030 + 10 * at) + List.filled(3, 9000)
  expect estimate(records_of(List.filled(500, 100) + delays, 50, 30))
    == estimate(records_of(delays, 50, 90))
}

test "with silences of one length, the likelihood and its derivatives are the formula's" {
  sample = Sample { cutoff: each(0.5, 2.0, 30.0), failures: each(0.001, 0.2, 50.0) }
  halves = List.filled(2, Silence { until: sample.cutoff, weight: sample.failures / 2.0 })
  [x, y] = dual.Dual.variables(dual.Dual.variables([each(-0.3, 0.0, 2.0), each(0.0, 0.7)]))
  gap = log_likelihood_with(halves, x, y) - sample.log_likelihood(x, y)
  for part in [gap.v, gap.d[0], gap.d[1]] {
    expect part.v.abs() + part.d[0].abs() + part.d[1].abs() < 1e-9
  }
}

test "Newton's method converges for any early timeouts" (seed: Int) {
  var rng = random.new(seed)
  for _ in 0..100 {
    cutoff = [5.0 * rng.float(), 10.0.pow(6.0 * rng.float())][rng.below(2)]
    var timeouts = List<Silence>()
    for _ in 0..=rng.below(5) {
      until = [
        8.0 * rng.float() - 4.0,
        cutoff * (2.0 * rng.float() - 1.0),
        cutoff - 10.0.pow(-6.0 * rng.float()),
      ][rng.below(3)]
      timeouts.push(Silence { until: min(until, cutoff), weight: any_weight(edit rng) })
    }

    failures = if rng.chance(0.3) { 0.0 } else { any_weight(edit rng) }
    expect Sample { cutoff, failures, timeouts }.likeliest() is not none
  }
}

// From one in a billion answers to a billion for each.
fn any_weight(edit rng: random.Rng) -> F64 { 10.0.pow(18.0 * rng.float() - 9.0) }

test "a timeout of no length is a record, but says nothing about the curve" {
  records = records_of([50, 1000, 1500, 2500], 1, 30, timeouts: [0, 0, 0])
  expect fit(records).instant.share == 0.125
  expect estimate(records) == estimate(records_of([1000, 1500, 2500], 1, 30))
}
