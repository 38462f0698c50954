// A route's weighted records up to their reach, added up by the tenth of a second, so that trying a
// timer doesn't mean going through them all again.
import ./answers { Answers }
import ./fit { Fit }
import ./records { Records }
import ./timer { Timer }
import ./weights { Weights }

// Equal delays can give a gap of exactly the limit, and rounding mustn't put that over it.
const rounding_error = 1e-12

// Late answers contradict a curve if there are this many, and they're over this many times as
// common as it says.
const min_late_answers = 5.0
const max_late_ratio = 5.0

// What the calls have come to by some time. `answered` is a share of them, and `ended` has both the
// answers and the rejections.
pub data Progress { answered: F64 = 0.0, ended: Answers = Answers {} }

data Step {
  tenths: F64 = 0.0,
  within: Progress = Progress {},
  answers: F64 = 0.0,  // how many records were answered by then, whatever they weigh
  weight: F64 = 1.0,   // of an answer at exactly this time
}

// There's a step for each tenth that has an answer, a rejection or a new weight, in order. `reach`
// is in seconds.
pub type Tally { steps: List<Step>, records: F64, pub readonly reach: F64 }

// The number of answers, their weight, the weight that was answered or rejected, and how long that
// took.
data Sums { answers: F64 = 0.0, answered: F64 = 0.0, ended: F64 = 0.0, seconds: F64 = 0.0 }

fn Sums.add(edit self, other: Sums) {
  @answers += other.answers
  @answered += other.answered
  @ended += other.ended
  @seconds += other.seconds
}

pub fn Tally.new(records: Records) -> Tally {
  weights = Weights(records)
  var by_tenth = Map<Int, Sums>(), unended = F64(records.count)
  for tenth in weights.rises() { by_tenth[tenth] = Sums {} }
  for (ends, is_answer) in [(records.answers[..], true), (records.rejections[..], false)] {
    for time in ends {
      if time.seconds() > weights.reach { continue }
      weight = weights.of(time)
      (answers, answered) = if is_answer { (1.0, weight) } else { (0.0, 0.0) }
      by_tenth.get_or_insert(time.ms.ceil_div(100), Sums {})
        .add(Sums { answers, answered, ended: weight, seconds: weight * time.seconds() })
      unended -= 1.0
    }
  }

  // The weights add up to the count of records, but only this sum leaves a share of exactly zero
  // waiting when no record is.
  tenths = by_tenth.entry_list().sorted_by(entry => entry.key)
  var total = 0.0
  for entry in tenths { total += entry.value.ended }
  total += weights.of_waiting(unended)

  var steps = List<Step>(), sums = Sums {}
  for entry in tenths {
    sums.add(entry.value)
    ended = Answers { share: sums.ended / total, wait: sums.seconds / total }
    within = Progress { answered: sums.answered / total, ended }
    weight = weights.at_tenth(entry.key)
    steps.push(Step { tenths: F64(entry.key), within, answers: sums.answers, weight })
  }

  Tally { steps, records: F64(records.count), reach: weights.reach }
}

// What came within both the timer and the reach.
pub fn Tally.within(self, timer: Timer) -> Progress { @step_at(F64(timer.tenths)).within }

fn Tally.step_at(self, tenths: F64) -> Step {
  count = @steps.partition_point(step => step.tenths <= tenths)
  if count == 0 { Step {} } else { @steps[count - 1] }
}

// Whether the records contradict the curve, by either measure. It covers `curve_share` of the
// calls, and the others are rejected.
pub fn Tally.contradicts(self, curve: Fit, curve_share: F64 = 1.0) -> Bool {
  @has_wide_gap(curve, curve_share) or @has_late_cluster(curve, curve_share)
}

// Whether, after some whole tenth, far more answers came within the reach than the curve says.
//
// The same answers are least likely in the shortest span, so only the tenth before each step is
// tried.
fn Tally.has_late_cluster(self, curve: Fit, curve_share: F64) -> Bool {
  last = @steps.last() else return false
  by_reach = curve.answer_chance(@reach)
  @steps.any(step => {
    tenths = step.tenths - 1.0
    before = @step_at(tenths)
    if tenths < 1.0 or last.answers - before.answers < min_late_answers { return false }
    chance = curve_share * (by_reach - curve.answer_chance(tenths / 10.0))
    last.within.answered - before.within.answered > max_late_ratio * chance + rounding_error
  })
}

// Whether, at some whole tenth up to the reach, the curve is too far from the records.
//
// The reach may be years, so only the tenths where the gap can peak are tried. The curve only
// rises, and the rest only changes at a step. So those are a step's own, the one before it, and the
// last of all.
fn Tally.has_wide_gap(self, curve: Fit, curve_share: F64) -> Bool {
  @is_wide_gap(curve, curve_share, (10.0 * @reach).floor()) or @steps.any(step => {
    @is_wide_gap(curve, curve_share, step.tenths - 1.0)
      or @is_wide_gap(curve, curve_share, step.tenths)
  })
}

// No timer is shorter than a tenth, and the records say nothing past the reach, so there's no gap
// at either.
fn Tally.is_wide_gap(self, curve: Fit, curve_share: F64, tenths: F64) -> Bool {
  if tenths < 1.0 or tenths / 10.0 > @reach { return false }
  step = @step_at(tenths)
  gap = (step.within.answered - curve_share * curve.answer_chance(tenths / 10.0)).abs()

  // Where each record stands for many calls, the share is that much less sure.
  gap > max(0.05, 1.5 / (@records / step.weight).sqrt()) + rounding_error
}
