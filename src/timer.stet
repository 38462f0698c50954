// Failover timers, and the rules that a set of them has to follow.
import ./delay

pub data Timer { tenths: Int } where tenths >= 1

pub Timer is FromText {
  misfit = "must be a whole number of tenths of a second above zero, such as 4.5s"

  fn read(text: Str) -> Timer? {
    // Nothing is rounded.
    claim if result is some(timer) { delay.spells(text, 100 * timer.tenths) }

    // Every whole number of tenths above zero is accepted, however it's written.
    claim every length: delay.Delay {
      if delay.spells(text, length.ms) and length.ms > 0 and length.ms % 100 == 0 {
        result is some(timer) and 100 * timer.tenths == length.ms
      }
    }

    from_delay(try delay.parse(text))
  }
}

pub Timer is Shown {
  fn text(self) -> Text {
    claim shows(result, self)

    "{@tenths / 10}.{@tenths % 10}s"
  }
}

// Whether `text` gives exactly the timer's length, in seconds with one digit after the point.
pub spec fn shows(text: [u8], timer: Timer) -> Bool {
  delay.spells(text, 100 * timer.tenths) and text.size >= 4 and text[text.size - 3] == '.'
}

// A printed timer can be pasted into the routes file.
pub proof fn printed_timer_reads_back(timer: Timer) {
  require 100 * timer.tenths <= Int.max_value()
  claim Timer.read(timer.text()) == timer
}

fn from_delay(length: delay.Delay) -> Timer? {
  claim if result is some(timer) { timer.tenths * 100 == length.ms }

  if length.ms == 0 or length.ms % 100 != 0 { return none }
  Timer { tenths: length.ms / 100 }
}

pub fn Timer.seconds(self) -> F64 { F64(@tenths) / 10.0 }

pub data Limits { min: Timer, max: Timer } where min.tenths <= max.tenths

pub fn Limits.allows(self, timer: Timer) -> Bool { @min.tenths <= timer.tenths <= @max.tenths }

// Whether the timers are within the limits, and don't increase down the order.
pub fn are_valid(timers: [Timer], limits: Limits) -> Bool {
  claim result == follows_rules(timers, timers.map(timer => some(timer)), limits)

  timers.all(timer => limits.allows(timer)) and timers.map(timer => -timer.tenths).is_sorted()
}

// Why the timers that have to be kept rule out every answer. Routes are given by position.
pub type Conflict = outside_limits(Size) | out_of_order(Size, Size)

// `kept` has an item for each route in priority order: the timer that it has to keep, if any.
pub spec fn follows_rules(timers: [Timer], kept: [Timer?], limits: Limits) -> Bool {
  timers.size == kept.size
    and (every timer in timers { limits.min.tenths <= timer.tenths <= limits.max.tenths })
    and (every at in 0..timers.size {
      every above in 0..at { timers[at].tenths <= timers[above].tenths }
    })
    and (every at in 0..kept.size {
      if kept[at] is some(timer) { timers[at] == timer }
    })
}

// Whether the routes that the conflict names really have to keep timers that break a rule.
pub spec fn is_real(conflict: Conflict, kept: [Timer?], limits: Limits) -> Bool {
  match conflict {
    :outside_limits(at) => at < kept.size
      and kept[at] is some(timer)
      and not limits.min.tenths <= timer.tenths <= limits.max.tenths
    :out_of_order(above, below) => above < below < kept.size
      and kept[above] is some(higher)
      and kept[below] is some(lower)
      and lower.tenths > higher.tenths
  }
}

// Gives each route the longest timer that the rules allow it.
pub fn longest_timers(kept: [Timer?], limits: Limits) -> List<Timer> {
  claim if succeeds { follows_rules(result, kept, limits) }
  claim if fails {
    every timers: List<Timer> { not follows_rules(timers, kept, limits) }
  }

  claim if fails conflict { is_real(conflict, kept, limits) }

  var longest = List<Timer>(), ceiling = limits.max, last_kept: Size? = none
  for at, item in kept {
    invariant match last_kept {
      some(above) => above < at and kept[above] == some(ceiling)
      none => ceiling == limits.max
    }

    if item is some(timer) {
      if not limits.allows(timer) { fail Conflict.outside_limits(at) }
      if last_kept is some(above) and timer.tenths > ceiling.tenths {
        fail Conflict.out_of_order(above, at)
      }

      ceiling = timer
      last_kept = at
    }

    longest.push(ceiling)
  }

  longest
}

spec fn is_growth_bound(bound: Timer, current: [Timer], at: Size, limits: Limits) -> Bool {
  limits.allows(bound)
    and (every below in at..current.size {
      min(2 * current[below].tenths, limits.max.tenths) <= bound.tenths
    })
    and (bound == limits.min
      or any below in at..current.size { bound.tenths <= 2 * current[below].tenths })
}

// Gives each route the longest timer that it may have after one run: twice the longest current
// timer from that route down, within the limits. The routes below count, since a route's timer has
// to keep up with theirs.
pub fn growth_bounds(current: [Timer], limits: Limits) -> List<Timer> {
  claim result.size == current.size
  claim every at, bound in result {
    is_growth_bound(bound, current, at, limits)
      and every above in 0..at { bound.tenths <= result[above].tenths }
  }

  var bounds = List.filled(current.size, limits.min), bound = limits.min
  for at, timer in reverse current {
    invariant is_growth_bound(bound, current, at, limits)

    longest = limits.max.tenths
    doubled = if timer.tenths > longest / 2 { longest } else { 2 * timer.tenths }
    bound = Timer { tenths: max(bound.tenths, doubled) }
    bounds[at] = bound
  }

  bounds
}
