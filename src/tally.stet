// A route's records up to its cutoff, added up by the tenth of a second, so that trying a timer
// doesn't mean going through them all again.
import ./answers { Answers }
import ./delay { Delay }
import ./fit { Fit }
import ./timer { Timer }

// Equal delays can give a gap of exactly the limit, and rounding mustn't put that over it.
const rounding_error = 1e-12

// What the calls have come to by some time. `answered` is a share of them, and `ended` has both the
// answers and the rejections.
pub data Progress { answered: F64 = 0.0, ended: Answers = Answers {} }

data Step { tenths: Int, within: Progress }

// There's a step for each tenth that has an answer or a rejection, in order. `cutoff` is in
// seconds.
pub type Tally { steps: List<Step>, records: F64, pub readonly cutoff: F64 }

// How many records were answered, how many were answered or rejected, and how long those took.
data Sums { answered: F64 = 0.0, ended: F64 = 0.0, seconds: F64 = 0.0 }

fn Sums.add(edit self, other: Sums) {
  @answered += other.answered
  @ended += other.ended
  @seconds += other.seconds
}

pub fn Tally.new(delays: [Delay], failures: Size, cutoff: F64, rejections: [Delay] = []) -> Tally {
  var by_tenth = Map<Int, Sums>()
  for (times, answered) in [(delays, 1.0), (rejections, 0.0)] {
    for time in times {
      if time.seconds() > cutoff { continue }
      by_tenth.get_or_insert(time.ms.ceil_div(100), Sums {})
        .add(Sums { answered, ended: 1.0, seconds: time.seconds() })
    }
  }

  records = F64(delays.size + failures + rejections.size)
  var steps = List<Step>(), sums = Sums {}
  for entry in by_tenth.entry_list().sorted_by(entry => entry.key) {
    sums.add(entry.value)
    ended = Answers { share: sums.ended / records, wait: sums.seconds / records }
    within = Progress { answered: sums.answered / records, ended }
    steps.push(Step { tenths: entry.key, within })
  }

  Tally { steps, records, cutoff }
}

// What came within both the timer and the cutoff.
pub fn Tally.within(self, timer: Timer) -> Progress {
  count = @steps.partition_point(step => step.tenths <= timer.tenths)
  if count == 0 { Progress {} } else { @steps[count - 1].within }
}

// Whether, at some whole tenth up to the cutoff, the curve is too far from the records. It covers
// `curve_share` of the calls, and the others are rejected.
//
// The cutoff may be years, so only the tenths where the gap can peak are tried. The curve only
// rises, so those are a step's own and the one before it. After the last step the gap only narrows,
// since a fit never expects more answers by the cutoff than there were.
pub fn Tally.contradicts(self, curve: Fit, curve_share: F64 = 1.0) -> Bool {
  max_gap = max(0.05, 1.5 / @records.sqrt()) + rounding_error
  @steps.any(step => {
    (step.tenths > 1 and @gap(curve, curve_share, Timer { tenths: step.tenths - 1 }) > max_gap)
      or (step.tenths > 0 and @gap(curve, curve_share, Timer { tenths: step.tenths }) > max_gap)
  })
}

// The records say nothing past the cutoff, so there's no gap there.
fn Tally.gap(self, curve: Fit, curve_share: F64, timer: Timer) -> F64 {
  if timer.seconds() > @cutoff { return 0.0 }
  (@within(timer).answered - curve_share * curve.answer_chance(timer.seconds())).abs()
}
