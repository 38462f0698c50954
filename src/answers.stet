// Recorded answers, as what they contribute to a forecast.
import ./delay { Delay }
import ./timer { Timer }
import ./times

// Some of a route's answers: the share of its calls that they make up, and the seconds that they
// add to its mean wait.
pub data Answers { share: F64 = 0.0, wait: F64 = 0.0 }

pub fn Answers.among(delays: [Delay], calls: F64) -> Answers {
  seconds = delays.sum(delay => delay.seconds())
  Answers { share: F64(delays.size) / calls, wait: seconds / calls }
}

// The route's mean wait, if its other calls wait for `others` seconds on average.
pub fn Answers.mean_wait(self, others: F64) -> F64 { @wait + (1.0 - @share) * others }

// A route's answers, added up so that trying a timer doesn't mean going through them all again. A
// timer gets all of a tenth's answers or none, so there's a step for each tenth that has any.
pub type AnswersByTime { steps: List<Step> }

// The answers that came within `seconds`, which is the time of a tenth's last one.
data Step { seconds: F64, answers: Answers }

pub fn AnswersByTime.among(delays: [Delay], calls: F64) -> AnswersByTime {
  proved require times.are_in_order(delays)

  var steps = List<Step>(), count = 0.0, total = 0.0
  for run in delays.chunks_by(delay => delay.ms.ceil_div(100)) {
    count += F64(run.size)
    for delay in run { total += delay.seconds() }
    answers = Answers { share: count / calls, wait: total / calls }
    steps.push(Step { seconds: run[run.size - 1].seconds(), answers })
  }

  AnswersByTime { steps }
}

pub fn AnswersByTime.within(self, timer: Timer) -> Answers {
  count = @steps.partition_point(step => step.seconds <= timer.seconds())
  if count == 0 { Answers {} } else { @steps[count - 1].answers }
}
