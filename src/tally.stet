// A route's weighted records up to their reach, added up by the tenth of a second, so that trying a
// timer doesn't mean going through them all again.
import ./answers { Answers }
import ./delay { Delay }
import ./fit { FailureCount, Fit }
import ./timer { Timer }
import ./times { Time }
import ./weights { Weights }

// Equal delays can give a gap of exactly the limit, and rounding mustn't put that over it.
const rounding_error = 1e-12

// What the calls have come to by some time. `answered` is a share of them, and `ended` has both the
// answers and the rejections.
pub data Progress { answered: F64 = 0.0, ended: Answers = Answers {} }

data Step { tenths: F64, within: Progress }

// There's a step for each tenth that has an answer or a rejection, in order. `reach` is in
// seconds.
pub type Tally { steps: List<Step>, records: F64, pub readonly reach: F64 }

// The weight that was answered, the weight that was answered or rejected, and how long that took.
data Sums { answered: F64 = 0.0, ended: F64 = 0.0, seconds: F64 = 0.0 }

fn Sums.add(edit self, other: Sums) {
  @answered += other.answered
  @ended += other.ended
  @seconds += other.seconds
}

// `early` has the timeouts before the cutoff. Any others are among the `failures`.
pub fn Tally.new(
  delays: [Delay],
  failures: FailureCount,
  cutoff: F64,
  rejections: [Delay] = [],
  early: [Time] = [],
) -> Tally {
  weights = Weights(delays, failures, cutoff, rejections, early)
  records = F64(delays.size + failures + rejections.size) + times.total(early)
  var by_tenth = Map<Int, Sums>(), unended = records
  for (ends, is_answer) in [(delays, true), (rejections, false)] {
    for time in ends {
      if time.seconds() > weights.reach { continue }
      weight = weights.of(time)
      answered = if is_answer { weight } else { 0.0 }
      by_tenth.get_or_insert(time.ms.ceil_div(100), Sums {})
        .add(Sums { answered, ended: weight, seconds: weight * time.seconds() })
      unended -= 1.0
    }
  }

  // The weights add up to `records`, but only this sum leaves a share of exactly zero waiting when
  // no record is.
  tenths = by_tenth.entry_list().sorted_by(entry => entry.key)
  var total = 0.0
  for entry in tenths { total += entry.value.ended }
  total += weights.of_waiting(unended)

  var steps = List<Step>(), sums = Sums {}
  for entry in tenths {
    sums.add(entry.value)
    ended = Answers { share: sums.ended / total, wait: sums.seconds / total }
    within = Progress { answered: sums.answered / total, ended }
    steps.push(Step { tenths: F64(entry.key), within })
  }

  Tally { steps, records, reach: weights.reach }
}

// What came within both the timer and the reach.
pub fn Tally.within(self, timer: Timer) -> Progress { @within_tenths(F64(timer.tenths)) }

fn Tally.within_tenths(self, tenths: F64) -> Progress {
  count = @steps.partition_point(step => step.tenths <= tenths)
  if count == 0 { Progress {} } else { @steps[count - 1].within }
}

// Whether, at some whole tenth up to the reach, the curve is too far from the records. It covers
// `curve_share` of the calls, and the others are rejected.
//
// The reach may be years, so only the tenths where the gap can peak are tried. The curve only
// rises, so those are a step's own, the one before it, and the last of all.
pub fn Tally.contradicts(self, curve: Fit, curve_share: F64 = 1.0) -> Bool {
  max_gap = max(0.05, 1.5 / @records.sqrt()) + rounding_error
  @gap(curve, curve_share, (10.0 * @reach).floor()) > max_gap or @steps.any(step => {
    @gap(curve, curve_share, step.tenths - 1.0) > max_gap
      or @gap(curve, curve_share, step.tenths) > max_gap
  })
}

// No timer is shorter than a tenth, and the records say nothing past the reach, so there's no gap
// at either.
fn Tally.gap(self, curve: Fit, curve_share: F64, tenths: F64) -> F64 {
  if tenths < 1.0 or tenths / 10.0 > @reach { return 0.0 }
  (@within_tenths(tenths).answered - curve_share * curve.answer_chance(tenths / 10.0)).abs()
}
