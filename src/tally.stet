// A route's weighted records up to their reach, added up by the tenth of a second, so that trying a
// timer doesn't mean going through them all again. A call has *ended* if it was answered or
// rejected.
import ./delay { Delay }
import ./records { Records }
import ./weights { Tenths, Weights }

// There's a step for each tenth that has an answer, a rejection or a new weight, in order. `reach`
// is in seconds.
pub type Tally {
  pub readonly steps: List<Step>,
  pub readonly record_count: Int,
  pub readonly reach: F64,
}

// What the route's calls have come to after this many tenths.
pub data Step {
  tenths: Tenths = 0,
  answer_count: F64 = 0.0,  // of records, whatever they weigh
  answered_share: F64 = 0.0,
  ended_share: F64 = 0.0,
  ended_wait: F64 = 0.0,     // the seconds that the ended calls add to the mean wait
  record_weight: F64 = 1.0,  // of an answer at exactly this time
}

// The route's mean wait, if the calls that haven't ended wait for `others` seconds.
pub fn Step.mean_wait(self, others: F64) -> F64 { @ended_wait + (1.0 - @ended_share) * others }

pub fn Tally.new(records: Records) -> Tally {
  weights = Weights(records)
  answers = up_to(records.answers, weights.reach)
  rejections = up_to(records.rejections, weights.reach)
  by_tenth = sums_by_tenth(answers, rejections, weights)

  // The weights add up to the count of records, but only this sum leaves a share of exactly zero
  // waiting when no record is.
  total_weight = by_tenth.sum(entry => entry.value.ended_weight)
    + weights.of_waiting(F64(records.count - answers.size - rejections.size))

  var steps = List<Step>(), so_far = Sums {}
  for entry in by_tenth {
    so_far.add(entry.value)
    steps.push(Step {
      tenths: entry.key,
      answer_count: so_far.answer_count,
      answered_share: so_far.answered_weight / total_weight,
      ended_share: so_far.ended_weight / total_weight,
      ended_wait: so_far.weighted_seconds / total_weight,
      record_weight: weights.at_tenth(entry.key),
    })
  }

  Tally { steps, record_count: records.count, reach: weights.reach }
}

// What came within both this many tenths and the reach.
pub fn Tally.within(self, tenths: Int) -> Step {
  count = @steps.partition_point(step => step.tenths <= tenths)
  if count == 0 { Step {} } else { @steps[count - 1] }
}

fn up_to(in_order: [Delay], seconds: F64) -> [Delay] {
  in_order[..in_order.partition_point(time => time.seconds() <= seconds)]
}

// Some records that ended. `weighted_seconds` adds up each one's time, multiplied by its weight.
data Sums {
  answer_count: F64 = 0.0,
  answered_weight: F64 = 0.0,
  ended_weight: F64 = 0.0,
  weighted_seconds: F64 = 0.0,
}

fn Sums.add(edit self, other: Sums) {
  @answer_count += other.answer_count
  @answered_weight += other.answered_weight
  @ended_weight += other.ended_weight
  @weighted_seconds += other.weighted_seconds
}

// Returns what ended in each tenth that needs a step, in order.
fn sums_by_tenth(
  answers: [Delay],
  rejections: [Delay],
  weights: Weights,
) -> List<MapEntry<Tenths, Sums>> {
  var by_tenth = Map<Tenths, Sums>()
  for tenths in weights.rises() { by_tenth[tenths] = Sums {} }
  for (ended, is_answer) in [(answers, true), (rejections, false)] {
    for time in ended {
      weight = weights.of(time)
      by_tenth.get_or_insert(time.ms.ceil_div(100), Sums {}).add(Sums {
        answer_count: if is_answer { 1.0 } else { 0.0 },
        answered_weight: if is_answer { weight } else { 0.0 },
        ended_weight: weight,
        weighted_seconds: weight * time.seconds(),
      })
    }
  }

  by_tenth.entry_list().sorted_by(entry => entry.key)
}
