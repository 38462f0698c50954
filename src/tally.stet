// A route's records up to its cutoff, added up by the tenth of a second, so that trying a timer
// doesn't mean going through them all again.
import ./answers { Answers }
import ./delay { Delay }
import ./fit { Fit }
import ./timer { Timer }

// Equal delays can give a gap of exactly the limit, and rounding mustn't put that over it.
const rounding_error = 1e-12

// The answers that come within a timer of `tenths`.
data Step { tenths: Int, within: Answers }

// There's a step for each tenth that has an answer, in order. `cutoff` is in seconds.
pub type Tally { steps: List<Step>, records: F64, pub readonly cutoff: F64 }

pub fn Tally.new(delays: [Delay], failures: Size, cutoff: F64) -> Tally {
  var by_tenth = Map<Int, (F64, F64)>()
  for delay in delays {
    if delay.seconds() > cutoff { continue }
    edit sums = by_tenth.get_or_insert(delay.ms.ceil_div(100), (0.0, 0.0))
    sums = (sums.0 + 1.0, sums.1 + delay.seconds())
  }

  records = F64(delays.size + failures)
  var steps = List<Step>(), count = 0.0, seconds = 0.0
  for entry in by_tenth.entry_list().sorted_by(entry => entry.key) {
    count += entry.value.0
    seconds += entry.value.1
    within = Answers { share: count / records, wait: seconds / records }
    steps.push(Step { tenths: entry.key, within })
  }

  Tally { steps, records, cutoff }
}

// The answers that came within both the timer and the cutoff.
pub fn Tally.within(self, timer: Timer) -> Answers {
  count = @steps.partition_point(step => step.tenths <= timer.tenths)
  if count == 0 { Answers {} } else { @steps[count - 1].within }
}

// Whether, at some whole tenth up to the cutoff, the curve is too far from the records.
//
// The cutoff may be years, so only the tenths where the gap can peak are tried. The curve only
// rises, so those are a step's own and the one before it. After the last step the gap only narrows,
// since a fit never expects more answers by the cutoff than there were.
pub fn Tally.contradicts(self, curve: Fit) -> Bool {
  max_gap = max(0.05, 1.5 / @records.sqrt()) + rounding_error
  @steps.any(step => {
    (step.tenths > 1 and @gap(curve, Timer { tenths: step.tenths - 1 }) > max_gap)
      or (step.tenths > 0 and @gap(curve, Timer { tenths: step.tenths }) > max_gap)
  })
}

// The records say nothing past the cutoff, so there's no gap there.
fn Tally.gap(self, curve: Fit, timer: Timer) -> F64 {
  if timer.seconds() > @cutoff { return 0.0 }
  (@within(timer).share - curve.answer_chance(timer.seconds())).abs()
}
