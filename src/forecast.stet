// Predicts how long calls take to set up with a given set of timers.
import ./answers { Answers }
import ./delay { Delay }
import ./fit { Fit }
import ./tally { Tally }
import ./timer { Timer }

// How a route treats calls. One that has no fit is taken to repeat its records.
pub type Model =
  | fitted(Fit)
  | poorly_fitted(Fit, Tally)
  | recorded(delays: List<Delay>, failures: Size)
  | instant(Answers)  // As `recorded`, but added up just once, since every timer gets them all.

pub fn Model.all_instant(delays: [Delay], failures: Size) -> Model {
  :instant(repeated(delays, delays.size + failures))
}

// One more failure is counted, so that a few lucky records don't make a route look perfect, and a
// route with no records isn't relied on at all.
fn repeated(in_time: [Delay], records: Int) -> Answers { Answers.among(in_time, records + 1) }

// What happens to the calls that reach a route: the share that it answers, and the mean seconds
// that they spend on it.
pub data Attempt { answered: F64, wait: F64 }

pub fn Model.attempt(self, timer: Timer) -> Attempt {
  limit = timer.seconds()
  match self {
    :fitted(curve) => Attempt { answered: curve.answer_chance(limit), wait: curve.mean_wait(limit) }
    :poorly_fitted(curve, tally) => {
      if limit <= tally.cutoff { return Attempt.of(tally.within(timer), limit) }
      Attempt.of(tally.within(timer), tally.cutoff).extended(curve, tally.cutoff, limit)
    }
    :recorded(delays, failures) => {
      in_time = delays.filter(delay => delay.seconds() <= limit)
      Attempt.of(repeated(in_time, delays.size + failures), limit)
    }
    :instant(in_time) => Attempt.of(in_time, limit)
  }
}

// Whether a curve alone forecasts the timer's last tenth.
pub fn Model.follows_curve(self, timer: Timer) -> Bool {
  match self {
    :fitted(_) => true
    :poorly_fitted(_, tally) => F64(timer.tenths - 1) / 10.0 >= tally.cutoff
    :recorded(_, _) | :instant(_) => false
  }
}

// These answers come in time, and every other call waits for `limit` seconds.
fn Attempt.of(in_time: Answers, limit: F64) -> Attempt {
  Attempt { answered: in_time.share, wait: in_time.mean_wait(limit) }
}

// Lengthens an attempt from `cutoff` to `limit` seconds. The calls that it left unanswered go on as
// the curve's own do.
fn Attempt.extended(self, curve: Fit, cutoff: F64, limit: F64) -> Attempt {
  if @answered == 1.0 { return self }

  // A fit leaves at least as many calls unanswered as its records do, so this isn't zero.
  waiting = 1.0 - curve.answer_chance(cutoff)
  later_chance = (curve.answer_chance(limit) - curve.answer_chance(cutoff)) / waiting
  later_wait = (curve.mean_wait(limit) - curve.mean_wait(cutoff)) / waiting
  Attempt {
    answered: @answered + (1.0 - @answered) * later_chance,
    wait: @wait + (1.0 - @answered) * later_wait,
  }
}

// `setup` is the mean seconds from dialing until a route answers, and is infinite if none ever
// does. `unanswered` is the share of dials that go through every route without an answer.
pub data Forecast { setup: F64, unanswered: F64 }

// A caller whom no route answers dials again after `redial` seconds, from the top.
pub fn forecast(models: [Model], timers: [Timer], redial: F64) -> Forecast {
  require models.size == timers.size

  // The answered share has its own sum, since 1 - unanswered would round a tiny one to zero.
  var wait = 0.0, answered = 0.0, unanswered = 1.0
  for at, model in models {
    attempt = model.attempt(timers[at])
    wait += unanswered * attempt.wait
    answered += unanswered * attempt.answered
    unanswered *= 1.0 - attempt.answered
  }

  // A call takes 1 / answered dials on average.
  Forecast { setup: (wait + unanswered * redial) / answered, unanswered }
}
