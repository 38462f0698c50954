// Finds the timers with the least expected setup time, among all that the rules allow.
//
// The search is over whole tenths from the start. Rounding and reordering the best unconstrained
// timers afterward would be simpler, but wouldn't give the best of those that are allowed.
import ./forecast { Attempt, Model }
import ./timer { Limits, Timer, follows_rules }

const rounding_error = 1e-12

// No route gets a longer timer than its item in `bounds`.
pub fn best_timers(
  models: [Model],
  kept: [Timer?],
  bounds: [Timer],
  limits: Limits,
  redial: F64,
) -> List<Timer> {
  require models.size == kept.size
  proved require leave_room(bounds, kept, limits)
  claim never panics
  claim terminates
  claim if succeeds {
    follows_rules(result, kept, limits) and are_within(result, bounds)
  }

  claim if fails {
    every timers: List<Timer> { not follows_rules(timers, kept, limits) }
  }

  claim if fails conflict { timer.is_real(conflict, kept, limits) }

  // The longest timers answer the most calls, so if any timers have a finite setup time, they do.
  unbounded = timer.longest_timers(kept, limits)
  longest =
    List.filled_by(kept.size, at => Timer { tenths: min(unbounded[at].tenths, bounds[at].tenths) })
  var best = cheapest_dial(models, kept, bounds, limits, redial)
  if setup(models, longest, redial) < setup(models, best, redial) { best = longest }

  // An unanswered dial costs the pause and then a whole new setup, which depends on the timers
  // too. So this prices it by the best timers so far, and chooses again until nothing is gained,
  // which only happens at the minimum (Dinkelbach's method).
  var best_setup = setup(models, best, redial)
  if best_setup == F64.infinity() { return best }

  // A poor fit may hold one wild delay. If the timers so far are very slow, their price would send
  // the search all the way out to it, a tenth at a time. So lower prices are tried first.
  if models.any(model => model.basis is :poorly_fitted(_, _)) {
    for power in 2..16 {
      guess = 10.0.powi(power)
      if best_setup <= guess { break }
      next = cheapest_dial(models, kept, bounds, limits, redial + guess)
      next_setup = setup(models, next, redial)
      if next_setup < best_setup { (best, best_setup) = (next, next_setup) }
    }
  }

  loop {
    decreases rank(best_setup)

    penalty = redial + best_setup
    next = cheapest_dial(models, kept, bounds, limits, penalty)
    next_setup = setup(models, next, redial)
    if not (next_setup < best_setup) {
      // A tie goes to the newer timers, which are also the best for routes that calls rarely reach.
      // They were chosen by costs that include the penalty, so their rounding grows with it.
      return if next_setup <= best_setup + penalty * rounding_error { next } else { best }
    }

    (best, best_setup) = (next, next_setup)
  }
}

// The bounds are within the limits, don't increase down the order, and rule out no kept timer that
// the limits allow.
spec fn leave_room(bounds: [Timer], kept: [Timer?], limits: Limits) -> Bool {
  bounds.size == kept.size and every at, bound in bounds {
    limits.allows(bound)
      and (every above in 0..at { bound.tenths <= bounds[above].tenths })
      and if kept[at] is some(timer) and limits.allows(timer) { timer.tenths <= bound.tenths }
  }
}

pub fn are_within(timers: [Timer], bounds: [Timer]) -> Bool {
  timers.size == bounds.size and every at, timer in timers { timer.tenths <= bounds[at].tenths }
}

// A float's place among all floats, from the lowest.
spec fn rank(value: F64) -> Int {
  bits = Int(value.bits())
  if bits < 1 << 63 { (1 << 63) + bits } else { (1 << 64) - bits }
}

fn setup(models: [Model], timers: [Timer], redial: F64) -> F64 {
  forecast.forecast(models, timers, redial).setup
}

// A timer for one route, and the mean seconds that a call costs from when it reaches that route,
// if the routes below have the best timers that are no longer than this one.
//
// The cost credits the penalty to each answer, rather than charging it to each dial that gets none.
// That ranks timers the same, but where answers are very rare the penalty is huge, and charging it
// in full would round the waits away.
data Choice { timer: Timer, cost: F64 }

// The kept timers are within the limits, and don't increase down the order.
spec fn can_be_kept(kept: [Timer?], limits: Limits) -> Bool {
  every at in 0..kept.size {
    if kept[at] is some(timer) {
      limits.allows(timer) and every above in 0..at {
        if kept[above] is some(higher) { timer.tenths <= higher.tenths }
      }
    }
  }
}

spec fn starts_with_shortest(choices: [Choice], shortest: Timer) -> Bool {
  choices.size > 0
    and choices[0].timer == shortest
    and every choice in choices { shortest.tenths <= choice.timer.tenths }
}

spec fn are_allowed(choices: [Choice], kept: Timer?, limits: Limits) -> Bool {
  every choice in choices {
    limits.allows(choice.timer) and if kept is some(timer) { choice.timer == timer }
  }
}

// The shortest timer that the route at `at` may have: the next kept one from there down, if any.
spec fn shortest_allowed(kept: [Timer?], limits: Limits, at: Int) -> Timer {
  decreases kept.size - at
  claim result == limits.min or any below in max(at, 0)..kept.size { kept[below] == some(result) }

  if not 0 <= at < kept.size { return limits.min }
  kept[at] else shortest_allowed(kept, limits, at + 1)
}

// Returns the timers that minimise the mean cost of one dial, where a dial that no route answers
// costs `penalty` seconds more.
fn cheapest_dial(
  models: [Model],
  kept: [Timer?],
  bounds: [Timer],
  limits: Limits,
  penalty: F64,
) -> List<Timer> {
  require models.size == kept.size
  proved require can_be_kept(kept, limits) and leave_room(bounds, kept, limits)
  claim never panics
  claim follows_rules(result, kept, limits) and are_within(result, bounds)

  var choices = List.filled(kept.size, List<Choice>())
  var below: List<Choice> = [Choice { timer: limits.min, cost: 0.0 }]
  for at in reverse 0..kept.size {
    invariant every done in at..kept.size {
      are_allowed(choices[done], kept[done], Limits { ..limits, max: bounds[done] })
    }

    invariant every done in at..kept.size {
      starts_with_shortest(choices[done], shortest_allowed(kept, limits, done))
    }

    invariant starts_with_shortest(below, shortest_allowed(kept, limits, at))

    below =
      route_choices(models[at], kept[at], Limits { ..limits, max: bounds[at] }, penalty, below)
    choices[at] = below
  }

  var timers = List<Timer>(), ceiling = limits.max
  for at in 0..kept.size {
    invariant follows_rules(timers, kept[..at], limits) and are_within(timers, bounds[..at])
    invariant every above in timers { ceiling.tenths <= above.tenths }
    invariant shortest_allowed(kept, limits, at).tenths <= ceiling.tenths

    ceiling = cheapest_within(choices[at], ceiling).timer
    timers.push(ceiling)
  }

  timers
}

// Lists each timer for a route that's cheaper than all shorter ones, shortest first. `below` is
// that list for the next route down.
fn route_choices(
  model: Model,
  kept: Timer?,
  limits: Limits,
  penalty: F64,
  below: [Choice],
) -> List<Choice> {
  require not below.is_empty() and limits.allows(kept else below[0].timer)
  proved require if kept is some(timer) { below[0].timer.tenths <= timer.tenths }
  claim never panics
  claim are_allowed(result, kept, limits)
  claim starts_with_shortest(result, kept else below[0].timer)

  shortest = kept else below[0].timer
  longest = kept else limits.max
  least_onward_cost = onward_cost(model.attempt(longest), penalty, below[below.size - 1])

  var choices = List<Choice>(), least_cost = F64.infinity()
  for tenths in shortest.tenths..=longest.tenths {
    candidate = Timer { tenths }
    attempt = model.attempt(candidate)
    cost = attempt.wait + onward_cost(attempt, penalty, cheapest_within(below, candidate))

    // Counts of records can tie exactly, and rounding mustn't then favor the longer timer.
    margin = if model.follows_curve(candidate) { 0.0 } else { attempt.wait * rounding_error }
    if choices.is_empty() or cost < least_cost - margin {
      choices.push(Choice { timer: candidate, cost })
      least_cost = cost
    }

    // The wait only grows, so no longer timer can be cheaper. This keeps a huge maximum quick.
    //
    // It stops growing once each call is answered or rejected, and a cost within the margin would
    // then never end the search.
    if attempt.wait + least_onward_cost >= least_cost - margin { break }
  }

  choices
}

// The part of a choice's cost that comes after its wait: an answer's credit, or else the next
// route.
fn onward_cost(attempt: Attempt, penalty: F64, next: Choice) -> F64 {
  (1.0 - attempt.answered) * next.cost - attempt.answered * penalty
}

fn cheapest_within(choices: [Choice], ceiling: Timer) -> Choice {
  proved require choices.size > 0 and choices[0].timer.tenths <= ceiling.tenths
  claim never panics
  claim result.timer.tenths <= ceiling.tenths
  claim any choice in choices { choice.timer == result.timer }

  count = choices.partition_point(choice => choice.timer.tenths <= ceiling.tenths)
  choices[count - 1]
}
