// Judges whether a route's records contradict its curve, by either of two measures.
import ./fit { Fit }
import ./tally { Tally }

// The gap between the recorded and the fitted share of answers is wide if it's over `max_gap`, and
// also over `max_chance_gap` divided by the square root of the number of records.
const max_gap = 0.05
const max_chance_gap = 1.5

// Late answers contradict a curve if there are this many, and they're over this many times as
// common as it says.
const min_late_answers = 5.0
const max_late_ratio = 5.0

// Equal delays can give a gap of exactly the limit, and rounding mustn't put that over it.
const rounding_error = 1e-12

// The curve covers `curve_share` of the calls, and the others are rejected.
pub fn contradicts(tally: Tally, curve: Fit, curve_share: F64 = 1.0) -> Bool {
  has_wide_gap(tally, curve, curve_share) or has_late_cluster(tally, curve, curve_share)
}

// Whether, at some whole tenth up to the reach, the curve is too far from the records.
//
// The reach may be years, so only the tenths where the gap can peak are tried. The curve only
// rises, and the rest only changes at a step. So those are a step's own, the one before it, and the
// last of all.
fn has_wide_gap(tally: Tally, curve: Fit, curve_share: F64) -> Bool {
  // The reach of the very longest timer rounds up to just past the greatest Int.
  last_tenth = (10.0 * tally.reach).to_int_clamped()
  is_wide_gap(tally, curve, curve_share, last_tenth) or tally.steps.any(step => {
    is_wide_gap(tally, curve, curve_share, step.tenths - 1)
      or is_wide_gap(tally, curve, curve_share, step.tenths)
  })
}

// No timer is shorter than a tenth, and the records say nothing past the reach, so there's no gap
// at either.
fn is_wide_gap(tally: Tally, curve: Fit, curve_share: F64, tenths: Int) -> Bool {
  seconds = F64(tenths) / 10.0
  if tenths < 1 or seconds > tally.reach { return false }
  step = tally.within(tenths)
  gap = (step.answered_share - curve_share * curve.answer_chance(seconds)).abs()

  // Where each record stands for many calls, the share is that much less sure.
  effective_records = F64(tally.record_count) / step.record_weight
  gap > max(max_gap, max_chance_gap / effective_records.sqrt()) + rounding_error
}

// Whether, after some whole tenth, far more answers came within the reach than the curve says.
//
// The same answers are least likely in the shortest span, so only the tenth before each step is
// tried.
fn has_late_cluster(tally: Tally, curve: Fit, curve_share: F64) -> Bool {
  last = tally.steps.last() else return false
  by_reach = curve.answer_chance(tally.reach)
  tally.steps.any(step => {
    tenths = step.tenths - 1
    before = tally.within(tenths)
    if tenths < 1 or last.answer_count - before.answer_count < min_late_answers { return false }
    chance = curve_share * (by_reach - curve.answer_chance(F64(tenths) / 10.0))
    last.answered_share - before.answered_share > max_late_ratio * chance + rounding_error
  })
}
