// Decides whether the best timers save enough to be worth a change to the switch.
import ./delay { Delay }
import ./routes { Route }
import ./timer { Limits, Timer }
import ./tune { Tuning }

// As a share of the setup time. A saving can be exactly the minimum, and rounding mustn't put it
// under that.
const rounding_error = 1e-12

// Whether `shown` is the best tuning untouched, or else changes no timer and no figure, and gives
// up less than `min_gain`.
pub spec fn is_best_or_no_change(
  shown: Tuning,
  best: Tuning,
  routes: [Route],
  min_gain: Delay,
) -> Bool {
  forgone = shown.forgone_saving else return identical(shown, best)
  saving = best.before.setup - best.after.setup
  min_gain.ms > 0
    and saving < F64(min_gain.ms) / 1000.0
    and best.before.setup != F64.infinity()
    and best.after.setup != F64.infinity()
    and forgone == (if saving > 0.0 { saving } else { 0.0 })
    and shown.timers == routes.map(route => route.timer)
    and identical(shown.models, best.models)
    and identical(shown.before, best.before)
    and identical(shown.after, best.before)
}

// Returns `best`, or the current timers if it saves less than `min_gain`. Current timers that break
// the limits or the order have to change, however little that saves.
pub fn hold_back(take best: Tuning, routes: [Route], limits: Limits, min_gain: Delay) -> Tuning {
  claim if (old best).forgone_saving is none {
    is_best_or_no_change(result, old best, routes, min_gain)
  }

  current = routes.map(route => route.timer)
  if not (timer.are_valid(current, limits) and saves_too_little(best, current, min_gain)) {
    return best
  }

  // Valid current timers were among those searched, so only rounding can make the best ones slower.
  saving = max(best.before.setup - best.after.setup, 0.0)
  Tuning { ..best, timers: current, after: best.before, forgone_saving: saving }
}

fn saves_too_little(best: Tuning, current: [Timer], min_gain: Delay) -> Bool {
  (before, after) = (best.before.setup, best.after.setup)
  if min_gain.ms == 0 or before == F64.infinity() or after == F64.infinity() { return false }

  // The same timers save exactly nothing, even where the setup time is too long to round finely.
  (saving, least) = (before - after, min_gain.seconds())
  saving < least and (best.timers == current or least - saving > before * rounding_error)
}
