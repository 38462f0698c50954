// Recorded answers, as what they contribute to a forecast.
import ./delay { Delay }

// Some of a route's answers: the share of its calls that they make up, and the seconds that they
// add to its mean wait. A tally adds rejections in too, since they also end a wait.
pub data Answers { share: F64 = 0.0, wait: F64 = 0.0 }

pub fn Answers.among(delays: [Delay], calls: F64) -> Answers {
  seconds = delays.sum(delay => delay.seconds())
  Answers { share: F64(delays.size) / calls, wait: seconds / calls }
}

// The route's mean wait, if its other calls wait for `others` seconds on average.
pub fn Answers.mean_wait(self, others: F64) -> F64 { @wait + (1.0 - @share) * others }
