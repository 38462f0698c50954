// What a fitted route's records weigh when they're compared with its curve, or repeated.
//
// An early timeout doesn't show how its call would have ended, so it hands its weight, in equal
// parts, to the records that waited longer (the Kaplan-Meier estimate). That stops at the reach,
// where too few of those are left to speak for it.
import ./delay { Delay }
import ./records { Records }
import ./times { Time }

// A time in whole tenths of a second.
pub type Tenths = Int where it >= 0

// A timeout only hands on its weight if this many records outlasted it, by over this long.
const min_outlasting = 3.0
const margin_ms = 100.0

// `handed_on` has the timeouts before the reach, which is in seconds. A record that outlasted n of
// their times weighs `weights[n]`.
pub type Weights { handed_on: List<Time>, weights: List<F64>, pub readonly reach: F64 }
  claim @weights.size == @handed_on.size + 1

pub fn Weights.new(records: Records) -> Weights {
  early = records.early_timeouts
  usable = early.partition_point(timeout => outlasting(records, timeout.delay) >= min_outlasting)
  reach = early.get(usable)?.delay.seconds() else records.cutoff
  handed_on = early[..usable]

  // How many answers and rejections outlasted none of those times, one of them, and so on.
  var ended = List.filled(usable + 1, 0.0)
  for answer in records.answers { ended[outlasted(handed_on, answer)] += 1.0 }
  for rejection in records.rejections { ended[outlasted(handed_on, rejection)] += 1.0 }

  // The records that are still waiting have all been handed the same, so they weigh the same.
  var waiting = F64(records.count)
  var weights: List<F64> = [1.0], weight = 1.0
  for at, timeout in handed_on {
    waiting -= ended[at] + timeout.count
    weight *= (waiting + timeout.count) / waiting
    weights.push(weight)
  }

  Weights { handed_on, weights, reach }
}

// How many records waited longer than this timeout, by over the margin.
fn outlasting(records: Records, timeout: Delay) -> F64 {
  past = (F64(timeout.ms) + margin_ms) / 1000.0
  F64(records.answers.count(answer => answer.seconds() > past))
    + F64(records.rejections.count(rejection => rejection.seconds() > past))
    + records.early_timeouts.sum(other => if other.delay.seconds() > past {
      other.count
    } else {
      0.0
    })
    + if records.cutoff > past { F64(records.silent_to_cutoff) } else { 0.0 }
}

// The weight of an answer or a rejection that took this long.
pub fn Weights.of(self, time: Delay) -> F64 { @weights[outlasted(@handed_on, time)] }

// The weight that an answer at exactly this many tenths would have.
pub fn Weights.at_tenth(self, tenths: Tenths) -> F64 {
  @weights[@handed_on.partition_point(timeout => timeout.delay.ms / 100 < tenths)]
}

// The tenths where that's more than at the one before.
pub fn Weights.rises(self) -> List<Tenths> {
  var tenths: List<Tenths> = @handed_on.map(timeout => timeout.delay.ms / 100 + 1)
  tenths.dedup()
  tenths
}

// The weight of the calls that are still waiting at the reach, if this many records show no answer
// or rejection by then.
pub fn Weights.of_waiting(self, records: F64) -> F64 {
  (records - times.total(@handed_on)) * @weights[@handed_on.size]
}

fn outlasted(timeouts: [Time], time: Delay) -> Size {
  timeouts.partition_point(timeout => timeout.delay.ms < time.ms)
}
