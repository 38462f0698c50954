// Fits a route's delays by maximum likelihood.
//
// A route answers some share of its calls, after a lognormal delay, and never answers the rest.
// The records can't show delays past the cutoff at which the network gave up, so a failure is
// either a call that would never be answered or one that would have been answered late. An
// early timeout is the same, with a cutoff of its own.
//
// Instant answers, such as false ringbacks, are left out of that curve, since on a logarithmic
// scale one of them outweighs hundreds of ordinary delays. They're taken to happen again as
// recorded.
import extra/dual { Elementary }
import ./answers { Answers }
import ./newton
import ./records { Records }

// The first three describe the calls that aren't answered instantly. `log_median` and `spread` are
// the mean and the deviation of the delay's logarithm, in seconds. `answer_share` is capped.
pub data Fit { answer_share: F64, log_median: F64, spread: F64, instant: Answers = Answers {} }

pub fn fit(records: Records) -> Fit {
  found = estimate(records)
  Fit {
    answer_share: min(found.answer_share, max_answer_share(records.curve_count())),
    log_median: found.log_median,
    spread: found.spread,
    instant: Answers.among(records.instant_answers(), F64(records.unrejected_count())),
  }
}

// No number of records shows that a route answers every call, and a curve that did would make any
// wait free. So a curve that's fitted to n records answers at most n calls in n + 1.
fn max_answer_share(records: Int) -> F64 { F64(records) / (F64(records) + 1.0) }

// The likeliest curve. Its share isn't capped yet, so nothing can be forecast from it.
pub data Estimate { answer_share: F64, log_median: F64, spread: F64 }

// Equal delays would fit a spread of zero. With this floor on the sum of squared deviations, one
// delay gives a spread of 0.5, and the spread narrows as more of them agree.
const min_squared_deviations = 0.25

pub fn estimate(records: Records) -> Estimate {
  require not records.curve_answers().is_empty()

  // An answer past the cutoff counts as the failure that it would have been for other calls.
  answers = records.curve_answers()
  in_time = answers.partition_point(answer => answer.seconds() <= records.cutoff)
  logs = answers[..in_time].map(answer => answer.seconds().ln())
  unanswered = F64(records.silent_to_cutoff) + F64(answers.size - in_time)
  count = F64(logs.size)
  mean = logs.sum() / count
  deviation = (max(logs.sum(log => (log - mean).powi(2)), min_squared_deviations) / count).sqrt()

  // A timeout of no length says nothing, and has no logarithm.
  timeouts = records.early_timeouts.filter(time => time.delay.ms > 0).map(time => Silence {
    until: (time.delay.seconds().ln() - mean) / deviation,
    weight: time.count / count,
  })

  sample = Sample {
    cutoff: (records.cutoff.ln() - mean) / deviation,
    failures: unanswered / count,
    timeouts,
  }

  best = sample.likeliest() else did_not_converge()
  Estimate {
    answer_share: sample.answer_share(best),
    log_median: mean + deviation * best.x,
    spread: deviation * best.y.exp(),
  }
}

// This has a name so that a claim can allow this one panic and no other.
fn did_not_converge() -> never { panic("the likelihood has a maximum") }

// All that the likelihood needs of the records, once the logarithms of the delays are scaled to
// mean 0 and deviation 1. `cutoff` is on that scale, and `failures` is the number per answer.
data Sample { cutoff: F64, failures: F64, timeouts: List<Silence> = [] }

// Calls that had no answer by `until`, on the sample's scale. `weight` is their number per answer.
data Silence { until: F64, weight: F64 }

fn Sample.silences(self) -> List<Silence> {
  if @failures == 0.0 { return @timeouts }
  @timeouts + [Silence { until: @cutoff, weight: @failures }]
}

fn Sample.answered_share(self) -> F64 { 1.0 / (1.0 + @failures) }

// Returns the mean as x and the logarithm of the deviation as y, on the sample's scale.
//
// One start is enough, since there's only one peak. The answers' density is the exponential of a
// quadratic, and the log-likelihood is concave in that quadratic's three coefficients.
fn Sample.likeliest(self) -> newton.Point? {
  start = newton.Point { x: 0.0, y: 0.0 }
  if @timeouts.is_empty() {
    return newton.maximize((x, y) => @log_likelihood(x, y), start)
  }

  silences = @silences()
  newton.maximize((x, y) => log_likelihood_with(silences, x, y), start)
}

// With no early timeouts, the likeliest share is the one that predicts as many answers by the
// cutoff as were seen, or else all calls, if even that predicts too few.
fn Sample.answer_share(self, point: newton.Point) -> F64 {
  if not @timeouts.is_empty() {
    return likeliest_share(chances(@silences(), point.x, point.y))
  }

  min(@answered_share() / normal_cdf((@cutoff - point.x) / point.y.exp()), 1.0)
}

// The log-likelihood per answer, less a constant, with the share set as in `answer_share`. This is
// for a sample with no early timeouts.
fn Sample.log_likelihood<T: Elementary>(self, mean: T, log_deviation: T) -> T {
  deviation = log_deviation.exp()
  of_delays = log_density(mean, log_deviation)
  if @failures == 0.0 { return of_delays }

  in_time = normal_cdf((@cutoff - mean) / deviation)
  answered = @answered_share()
  if in_time.real() > answered {
    of_delays - (in_time / answered).ln() + @failures * (-answered).log1p()
  } else {
    of_delays + @failures * (-in_time).log1p()
  }
}

// The same for silences of any lengths, where the likeliest share has no formula.
fn log_likelihood_with<T: Elementary>(silences: [Silence], mean: T, log_deviation: T) -> T {
  found = chances(silences, mean, log_deviation)
  share = likeliest_share(found)

  // `slope` and `bend` are the first two derivatives in the share's logarithm, the second negated.
  var total = log_density(mean, log_deviation) + share.ln(), slope = 0.0 * mean + 1.0, bend = 0.0
  for chance in found {
    answered = share * chance.in_time
    odds = answered / (1.0 - answered)
    total += chance.weight * (-answered).log1p()
    slope -= chance.weight * odds
    bend += chance.weight * odds.real() * (1.0 + odds.real())
  }

  // Below 1, the share moves with the curve, so this adds what a Newton step in it would gain. That
  // is nothing here, where the slope is zero, but it makes the second derivatives exact.
  if share < 1.0 { total + slope * slope / (2.0 * bend) } else { total }
}

// The mean logarithm of the curve's density at the answers, less a constant.
fn log_density<T: Elementary>(mean: T, log_deviation: T) -> T {
  deviation = log_deviation.exp()
  -log_deviation - (mean * mean + 1.0) / (2.0 * deviation * deviation)
}

// The chance that an answer, if there's to be one, comes before a silence of this weight ends.
data Chance<T> { in_time: T, weight: F64 }

fn chances<T: Elementary>(silences: [Silence], mean: T, log_deviation: T) -> List<Chance<T>> {
  scale = (-log_deviation).exp()
  silences.map(silence => Chance {
    in_time: normal_cdf((silence.until - mean) * scale),
    weight: silence.weight,
  })
}

// Far more than it takes to reach a float's precision.
const max_share_steps = 100

// Returns the share at which the silences' weighted odds of an answer add up to 1, or else all
// calls, if even then they add up to less.
//
// This is Newton's method on the reciprocals of the share and of that sum. The one is concave in
// the other, so it never overshoots, and it starts where no single silence gives more than 1.
fn likeliest_share<T: Elementary>(found: [Chance<T>]) -> F64 {
  var calls = 1.0  // for each one that's to be answered
  for chance in found {
    calls = max(calls, chance.in_time.real() * (1.0 + chance.weight))
  }

  for _ in 0..max_share_steps {
    var odds = 0.0, decline = 0.0
    for chance in found {
      inverse = 1.0 / (calls - chance.in_time.real())
      odds += chance.weight * chance.in_time.real() * inverse
      decline += chance.weight * chance.in_time.real() * inverse * inverse
    }

    next = calls + odds * (odds - 1.0) / decline
    if not (next > calls) { break }
    calls = next
  }

  1.0 / calls
}

fn normal_cdf<T: Elementary>(z: T) -> T { 0.5 * (-z * 0.5.sqrt()).erfc() }

pub fn Fit.median(self) -> F64 { @log_median.exp() }

// The chance that the route answers within `timer` seconds.
pub fn Fit.answer_chance(self, timer: F64) -> F64 {
  @instant.share + (1.0 - @instant.share) * @curve_chance(timer)
}

// The same, for a call that isn't answered instantly.
fn Fit.curve_chance(self, timer: F64) -> F64 { @answer_share * normal_cdf(@z_score(timer)) }

// The mean seconds that a call spends on the route, until it's answered or the timer runs out.
pub fn Fit.mean_wait(self, timer: F64) -> F64 {
  // This product is taken in logarithms, since with a wide spread its first factor overflows.
  log_mean = @log_median + @spread * @spread / 2.0
  until_answer = (log_mean + normal_cdf(@z_score(timer) - @spread).ln()).exp()
  @instant.mean_wait(@answer_share * until_answer + (1.0 - @curve_chance(timer)) * timer)
}

fn Fit.z_score(self, seconds: F64) -> F64 { (seconds.ln() - @log_median) / @spread }
