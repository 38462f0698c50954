// Predicts how long calls take to set up with a given set of timers.
import ./answers { AnswersByTime }
import ./fit { Fit }
import ./records { Records }
import ./rejections { Rejections }
import ./tally { Tally }
import ./timer { Timer }

// How a route treats calls. It rejects some, and `basis` is how it treats the others.
pub data Model { basis: Basis, rejections: Rejections = Rejections.among([], 1) }

// A route that has no fit is taken to repeat its records. A tally is of all the route's calls,
// including those that it rejects.
pub type Basis = fitted(Fit) | poorly_fitted(Fit, Tally) | recorded(AnswersByTime)

// The route repeats its records and one more failure, so that a few lucky records don't make it
// look perfect, and a route with no records isn't relied on at all.
pub fn Model.recorded(records: Records) -> Model {
  Model {
    basis: :recorded(AnswersByTime.among(records.answers, F64(records.unrejected_count() + 1))),
    rejections: Rejections.among(records.rejections, records.count + 1),
  }
}

pub fn Model.curve(self) -> Fit? {
  match @basis {
    :fitted(curve) | :poorly_fitted(curve, _) => curve
    :recorded(_) => none
  }
}

pub fn Model.is_poor_fit(self) -> Bool { @basis is :poorly_fitted(_, _) }

// What happens to the calls that reach a route: the share that it answers, and the mean seconds
// that they spend on it.
pub data Attempt { answered: F64, wait: F64 }

pub fn Model.attempt(self, timer: Timer) -> Attempt {
  limit = timer.seconds()
  match @basis {
    :fitted(curve) => @by_curve(curve, limit)
    :poorly_fitted(curve, tally) => {
      within = tally.within(timer.tenths)
      wait = within.mean_wait(min(limit, tally.reach))
      attempt = Attempt { answered: within.answered_share, wait }
      if limit <= tally.reach or within.ended_share == 1.0 { return attempt }
      attempt.plus(1.0 - within.ended_share, @after(curve, tally.reach, limit))
    }
    :recorded(answers) => {
      in_time = answers.within(timer)
      @with_rejections(Attempt { answered: in_time.share, wait: in_time.mean_wait(limit) }, limit)
    }
  }
}

fn Model.by_curve(self, curve: Fit, limit: F64) -> Attempt {
  others = Attempt { answered: curve.answer_chance(limit), wait: curve.mean_wait(limit) }
  @with_rejections(others, limit)
}

// Goes from what happens to the calls that aren't rejected to what happens to all of them.
fn Model.with_rejections(self, others: Attempt, limit: F64) -> Attempt {
  Attempt { answered: 0.0, wait: @rejections.wait(limit) }.plus(@rejections.other_share(), others)
}

// What happens from `start` to `limit` seconds to the fitted route's calls that are still waiting
// at `start`. Some of them are yet to be rejected.
fn Model.after(self, curve: Fit, start: F64, limit: F64) -> Attempt {
  // No curve answers every call, so this isn't zero.
  waiting =
    @rejections.other_share() * (1.0 - curve.answer_chance(start)) + @rejections.share_after(start)
  (first, whole) = (@by_curve(curve, start), @by_curve(curve, limit))
  Attempt {
    answered: (whole.answered - first.answered) / waiting,
    wait: (whole.wait - first.wait) / waiting,
  }
}

// Adds what happens to a share of the calls.
fn Attempt.plus(self, share: F64, part: Attempt) -> Attempt {
  Attempt { answered: @answered + share * part.answered, wait: @wait + share * part.wait }
}

// `setup` is the mean seconds from dialing until a route answers, and is infinite if none ever
// does. `unanswered` is the share of dials that go through every route without an answer.
pub data Forecast { setup: F64, unanswered: F64 }

// A caller whom no route answers dials again after `redial` seconds, from the top.
pub fn forecast(models: [Model], timers: [Timer], redial: F64) -> Forecast {
  require models.size == timers.size

  // The answered share has its own sum, since 1 - unanswered would round a tiny one to zero.
  var wait = 0.0, answered = 0.0, unanswered = 1.0
  for at, model in models {
    attempt = model.attempt(timers[at])
    wait += unanswered * attempt.wait
    answered += unanswered * attempt.answered
    unanswered *= 1.0 - attempt.answered
  }

  // A call takes 1 / answered dials on average.
  Forecast { setup: (wait + unanswered * redial) / answered, unanswered }
}
