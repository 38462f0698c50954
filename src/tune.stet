// Goes from routes and their records to new timers.
import ./delay { Delay }
import ./fit
import ./forecast { Forecast, Model }
import ./poor_fit
import ./records { Records }
import ./rejections { Rejections }
import ./routes { Route, all_records }
import ./search
import ./tally { Tally }
import ./timer { Limits, Timer }
import ./times

pub data Settings { limits: Limits, min_records: Int, redial: Delay }

// `models` and `timers` have an item for each route.
pub data Tuning {
  models: List<Model>,
  timers: List<Timer>,
  before: Forecast,
  after: Forecast,
  forgone_saving: F64? = none,  // the seconds that the best timers would save, if they're held back
}

pub fn keeps_timer(route: Route, settings: Settings) -> Bool {
  route.record_count() < settings.min_records
}

// All that SPEC.md demands of the new timers, in terms of the engineer's own input.
pub spec fn is_acceptable(timers: [Timer], routes: [Route], settings: Settings) -> Bool {
  timers.size == routes.size and every at in 0..routes.size {
    settings.limits.min.tenths <= timers[at].tenths <= settings.limits.max.tenths
      and (every above in 0..at { timers[at].tenths <= timers[above].tenths })
      and if all_records(routes[at]) < settings.min_records { timers[at] == routes[at].timer }
  }
}

// No timer more than doubles the longest current one from its route down, unless it's the minimum.
pub spec fn grows_gradually(timers: [Timer], routes: [Route], settings: Settings) -> Bool {
  timers.size == routes.size and every at in 0..routes.size {
    timers[at] == settings.limits.min
      or any below in at..routes.size { timers[at].tenths <= 2 * routes[below].timer.tenths }
  }
}

spec fn must_keep(route: Route, settings: Settings) -> Timer? {
  if all_records(route) < settings.min_records { route.timer } else { none }
}

pub fn tune(routes: [Route], settings: Settings) -> Tuning {
  claim if succeeds { is_acceptable(result.timers, routes, settings) }
  claim if succeeds { grows_gradually(result.timers, routes, settings) }
  claim if succeeds { result.forgone_saving is none }
  claim if succeeds {
    identical(result.models, routes.map(route => model_of(route, settings)))
  }

  // The engineer is never turned away while there's an acceptable answer. That leaves out growth,
  // so the bound on it never causes a refusal.
  claim if fails {
    every timers: List<Timer> { not is_acceptable(timers, routes, settings) }
  }

  // Nor by a hang or a panic, unless Newton's method fails to fit a route.
  claim never panics except [fit.did_not_converge]
  claim terminates

  // A refusal names routes that are at fault.
  claim if fails conflict {
    timer.is_real(conflict, routes.map(route => must_keep(route, settings)), settings.limits)
  }

  models = routes.map(route => model_of(route, settings))
  kept = routes.map(route => if keeps_timer(route, settings) { some(route.timer) } else { none })
  redial = settings.redial.seconds()
  current = routes.map(route => route.timer)
  bounds = timer.growth_bounds(current, settings.limits)
  timers = search.best_timers(models, kept, bounds, settings.limits, redial)
  before = forecast.forecast(models, current, redial)
  after = forecast.forecast(models, timers, redial)
  Tuning { models, timers, before, after }
}

// Whatever rejections a route has, it gets the same curve. They can only decide whether it has
// enough records to get one.
pub proof fn rejections_leave_the_curve(route: Route, rejections: List<Delay>, settings: Settings) {
  spec other = Route { ..route, rejections }
  claim if model_of(route, settings) returns first {
    if model_of(other, settings) returns second {
      keeps_timer(route, settings) != keeps_timer(other, settings)
        or identical(first.curve(), second.curve())
    }
  }
}

// The same records in any order give the same model, down to its rounding.
pub proof fn order_leaves_the_model(route: Route, other: Route, settings: Settings) {
  require route.name == other.name
    and route.timer == other.timer
    and route.failures == other.failures
  require is_permutation(route.delays, other.delays)
  require is_permutation(route.rejections, other.rejections)
  require is_permutation(route.timeouts, other.timeouts)
  claim if model_of(route, settings) returns first {
    if model_of(other, settings) returns second { identical(first, second) }
  }

  // Both routes sort to the same three lists, and the model is made from those.
  times.sorting_forgets_the_order(route.delays, other.delays)
  times.sorting_forgets_the_order(route.rejections, other.rejections)
  times.sorting_forgets_the_order(route.timeouts, other.timeouts)
}

fn model_of(route: Route, settings: Settings) -> Model {
  records = Records(route)
  if keeps_timer(route, settings) or records.curve_answers().is_empty() {
    Model.recorded(records)
  } else {
    fitted_model(records)
  }
}

fn fitted_model(records: Records) -> Model {
  curve = fit.fit(records)
  rejections = Rejections.among(records.rejections, records.count)
  tally = Tally(records)
  is_poor = poor_fit.contradicts(tally, curve, rejections.other_share())
  Model { basis: if is_poor { :poorly_fitted(curve, tally) } else { :fitted(curve) }, rejections }
}
