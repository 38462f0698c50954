import random
import ./lognormal
import ./samples { records_of }

test "a route without a fit repeats its records, and one more failure" {
  model = Model.recorded(records_of([1000, 4000, 4001], 0, 50))
  expect model.attempt(Timer { tenths: 40 }) == Attempt { answered: 0.5, wait: 3.25 }
}

test "a rejection costs its own time or the timer, whichever is shorter" {
  model = Model.recorded(records_of([1500], 2, 50, rejections: [9000, 250, 250, 4000]))
  expect model.attempt(Timer { tenths: 40 }) == Attempt { answered: 0.125, wait: 22.0 / 8.0 }
  expect model.attempt(Timer { tenths: 100 }) == Attempt { answered: 0.125, wait: 45.0 / 8.0 }
}

test "a call that no route answers is dialed again" {
  // Half the dials take 1s and are answered. The others take 4s, and a pause of 10s.
  model = Model.recorded(records_of([1000], 0, 50))
  expect forecast([model], [Timer { tenths: 40 }], 10.0)
    == Forecast { setup: 15.0, unanswered: 0.5 }
}

test "dropping every call isn't fast" {
  expect forecast([Model.recorded(records_of([], each(0, 50), 50))], [Timer { tenths: 1 }], 0.0)
    == Forecast { setup: F64.infinity(), unanswered: 1.0 }
}

// Plays out one call, redials included, and returns its seconds.
fn place_call(edit rng: random.Rng, routes: [Fit], timers: [Timer], redial: F64) -> F64 {
  var elapsed = 0.0
  loop {
    for at, route in routes {
      seconds = lognormal.draw(edit rng, route.median(), route.spread)
      if rng.chance(route.answer_share) and seconds <= timers[at].seconds() {
        return elapsed + seconds
      }

      elapsed += timers[at].seconds()
    }

    elapsed += redial
  }
}

test "the forecast matches simulated calls" {
  routes = [
    Fit { answer_share: 0.8, log_median: 1.0, spread: 0.5 },
    Fit { answer_share: 0.6, log_median: 0.5, spread: 0.9 },
  ]
  timers = [Timer { tenths: 40 }, Timer { tenths: 25 }]
  var rng = random.new(1), total = 0.0
  for _ in 0..200_000 { total += place_call(edit rng, routes, timers, 10.0) }

  expected = forecast(routes.map(route => Model { basis: :fitted(route) }), timers, 10.0).setup
  expect (total / 200_000.0 / expected - 1.0).abs() < 0.01
}
