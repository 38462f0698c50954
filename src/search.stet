// Finds the timers with the least expected setup time, among all that the rules allow.
//
// The search is over whole tenths from the start. Rounding and reordering the best unconstrained
// timers afterward would be simpler, but wouldn't give the best of those that are allowed.
//
// A limit that allows the chosen timers mustn't move them, even in a near tie. So every set of
// timers has its own place in one order, rounding and all: first by its `break_even` price, and
// then by each route's cost at that price and its timer, from the top down. The search finds the
// very first in that order. A tolerance in any comparison would make it matter which others were
// tried.
import ./forecast { Attempt, Model }
import ./timer { Limits, Timer, follows_rules }

// Counts of records can tie exactly, and rounding mustn't then favor the longer timer. Shorter ones
// fail over more often, so each failover is taken to save this many seconds.
const failover_credit = 1e-9

// No route gets a longer timer than its item in `bounds`.
pub fn best_timers(
  models: [Model],
  kept: [Timer?],
  bounds: [Timer],
  limits: Limits,
  redial: F64,
) -> List<Timer> {
  require models.size == kept.size
  proved require leave_room(bounds, kept, limits)
  claim never panics
  claim terminates
  claim if succeeds {
    follows_rules(result, kept, limits) and are_within(result, bounds)
  }

  claim if fails {
    every timers: List<Timer> { not follows_rules(timers, kept, limits) }
  }

  claim if fails conflict { timer.is_real(conflict, kept, limits) }

  unbounded = timer.longest_timers(kept, limits)  // This fails if no timers follow the rules.
  longest =
    List.filled_by(kept.size, at => Timer { tenths: min(unbounded[at].tenths, bounds[at].tenths) })
  search = Search { models, kept, bounds, limits, redial }

  // Any timers give a price to start from. The longest answer the most calls, so if any timers have
  // a finite setup time, they do. But theirs can be huge. Those that are best when an answer earns
  // nothing waste no wait, so they usually start far closer, and they're the choice if no route
  // can answer.
  impatient = search.cheapest_dial(0.0)
  start = min(search.break_even(impatient), search.break_even(longest))
  if start == F64.infinity() { return impatient }

  // Several sets of timers may break even at the least price, and the limits can decide which is
  // met first. Choosing at that very price gives the first of them in the order.
  search.cheapest_dial(search.least_price(search.safe_price(start)))
}

// What stays the same from one price to the next. Each list has an item for each route.
type Search { models: [Model], kept: [Timer?], bounds: [Timer], limits: Limits, redial: F64 }
  claim @models.size == @kept.size
  claim can_be_kept(@kept, @limits) and leave_room(@bounds, @kept, @limits)

// Few setup times reach 10^2 seconds, so most networks need no guess. No delay reaches 10^16, so a
// guess that high would spare the search none.
const first_guess_power = 2
const last_guess_power = 15

// Lowers a price that some timers break even at, until it's safe to search from.
//
// A poor fit may hold one wild delay. If the timers so far are very slow, their price would send
// the search all the way out to it, a tenth at a time. So this guesses low prices first, each ten
// times the last, and stops once some timers break even within the next guess.
fn Search.safe_price(self, start: F64) -> F64 {
  if not @models.any(model => model.is_poor_fit()) { return start }
  var price = start
  for power in first_guess_power..=last_guess_power {
    guess = 10.0.powi(power)
    if price <= guess { break }
    price = min(price, @break_even(@cheapest_dial(guess)))
  }

  price
}

// Returns the least price at which any timers break even, given one at which some do.
//
// An answer saves a whole new setup, which depends on the timers too. So this prices it just under
// the best so far, and chooses again until no timers break even (Dinkelbach's method).
fn Search.least_price(self, start: F64) -> F64 {
  var price = start
  loop {
    decreases rank(price)

    next = @break_even(@cheapest_dial(price.nextafter(0.0)))
    if not (next < price) { return price }
    price = next
  }
}

// The bounds are within the limits, don't increase down the order, and rule out no kept timer that
// the limits allow.
spec fn leave_room(bounds: [Timer], kept: [Timer?], limits: Limits) -> Bool {
  bounds.size == kept.size and every at, bound in bounds {
    limits.allows(bound)
      and (every above in 0..at { bound.tenths <= bounds[above].tenths })
      and if kept[at] is some(timer) and limits.allows(timer) { timer.tenths <= bound.tenths }
  }
}

spec fn are_within(timers: [Timer], bounds: [Timer]) -> Bool {
  timers.size == bounds.size and every at, timer in timers { timer.tenths <= bounds[at].tenths }
}

// A float's place among all floats, from the lowest.
spec fn rank(value: F64) -> Int {
  bits = Int(value.bits())
  if bits < 1 << 63 { (1 << 63) + bits } else { (1 << 64) - bits }
}

// The least price of an answer at which a dial with these timers costs nothing, or infinity. That's
// their setup time, but rounded just as `cheapest_dial` rounds its costs.
fn Search.break_even(self, timers: [Timer]) -> F64 {
  attempts = List.filled_by(@models.size, at => @models[at].attempt(timers[at]))

  // The floats from zero up are in the order of their bits.
  bits = Int(F64.infinity().bits()).partition_point(tried => {
    var cost = @redial
    for attempt in reverse attempts {
      cost = attempt.wait + onward_cost(attempt, F64.from_bits(u64(tried)), cost)
    }

    cost > 0.0
  })

  F64.from_bits(u64(bits))
}

// A timer for one route, and the mean seconds that a call costs from when it reaches that route,
// if the routes below have the best timers that are no longer than this one.
//
// The cost credits the price to each answer, rather than charging it to each dial that gets none.
// That ranks timers the same, but where answers are very rare the price is huge, and charging it
// in full would round the waits away.
data Choice { timer: Timer, cost: F64 }

// The kept timers are within the limits, and don't increase down the order.
spec fn can_be_kept(kept: [Timer?], limits: Limits) -> Bool {
  every at in 0..kept.size {
    if kept[at] is some(timer) {
      limits.allows(timer) and every above in 0..at {
        if kept[above] is some(higher) { timer.tenths <= higher.tenths }
      }
    }
  }
}

spec fn starts_with_shortest(choices: [Choice], shortest: Timer) -> Bool {
  choices.size > 0
    and choices[0].timer == shortest
    and every choice in choices { shortest.tenths <= choice.timer.tenths }
}

spec fn are_allowed(choices: [Choice], kept: Timer?, limits: Limits) -> Bool {
  every choice in choices {
    limits.allows(choice.timer) and if kept is some(timer) { choice.timer == timer }
  }
}

// The shortest timer that the route at `at` may have: the next kept one from there down, if any.
spec fn shortest_allowed(kept: [Timer?], limits: Limits, at: Int) -> Timer {
  decreases kept.size - at
  claim result == limits.min or any below in max(at, 0)..kept.size { kept[below] == some(result) }

  if not 0 <= at < kept.size { return limits.min }
  kept[at] else shortest_allowed(kept, limits, at + 1)
}

// Returns the timers that minimise the mean cost of one dial, where a dial that no route answers
// costs `redial` seconds more, and an answer earns `price` seconds.
fn Search.cheapest_dial(self, price: F64) -> List<Timer> {
  claim never panics
  claim follows_rules(result, @kept, @limits) and are_within(result, @bounds)

  var choices = List.filled(@kept.size, List<Choice>())
  var below: List<Choice> = [Choice { timer: @limits.min, cost: @redial }]
  for at in reverse 0..@kept.size {
    invariant every done in at..@kept.size {
      are_allowed(choices[done], @kept[done], Limits { ..@limits, max: @bounds[done] })
    }

    invariant every done in at..@kept.size {
      starts_with_shortest(choices[done], shortest_allowed(@kept, @limits, done))
    }

    invariant starts_with_shortest(below, shortest_allowed(@kept, @limits, at))

    below =
      route_choices(@models[at], @kept[at], Limits { ..@limits, max: @bounds[at] }, price, below)
    choices[at] = below
  }

  var timers = List<Timer>(), ceiling = @limits.max
  for at in 0..@kept.size {
    invariant follows_rules(timers, @kept[..at], @limits) and are_within(timers, @bounds[..at])
    invariant every above in timers { ceiling.tenths <= above.tenths }
    invariant shortest_allowed(@kept, @limits, at).tenths <= ceiling.tenths

    ceiling = cheapest_within(choices[at], ceiling).timer
    timers.push(ceiling)
  }

  timers
}

// Lists each timer for a route that's cheaper than all shorter ones, shortest first. `below` is
// that list for the next route down.
fn route_choices(
  model: Model,
  kept: Timer?,
  limits: Limits,
  price: F64,
  below: [Choice],
) -> List<Choice> {
  require not below.is_empty() and limits.allows(kept else below[0].timer)
  proved require if kept is some(timer) { below[0].timer.tenths <= timer.tenths }
  claim never panics
  claim are_allowed(result, kept, limits)
  claim starts_with_shortest(result, kept else below[0].timer)

  shortest = kept else below[0].timer
  longest = kept else limits.max
  least_onward_cost = onward_cost(model.attempt(longest), price, below[below.size - 1].cost)

  var choices = List<Choice>(), least_cost = F64.infinity()
  for tenths in shortest.tenths..=longest.tenths {
    candidate = Timer { tenths }
    attempt = model.attempt(candidate)
    cost = attempt.wait + onward_cost(attempt, price, cheapest_within(below, candidate).cost)
    if choices.is_empty() or cost < least_cost {
      choices.push(Choice { timer: candidate, cost })
      least_cost = cost
    }

    // The wait only grows, so no longer timer can be cheaper. This keeps a huge maximum quick.
    if attempt.wait + least_onward_cost >= least_cost { break }
  }

  choices
}

// The part of a choice's cost that comes after its wait: an answer's credit, or else the next
// route.
fn onward_cost(attempt: Attempt, price: F64, next_cost: F64) -> F64 {
  (1.0 - attempt.answered) * (next_cost - failover_credit) - attempt.answered * price
}

fn cheapest_within(choices: [Choice], ceiling: Timer) -> Choice {
  proved require choices.size > 0 and choices[0].timer.tenths <= ceiling.tenths
  claim never panics
  claim result.timer.tenths <= ceiling.tenths
  claim any choice in choices { choice.timer == result.timer }

  count = choices.partition_point(choice => choice.timer.tenths <= ceiling.tenths)
  choices[count - 1]
}
