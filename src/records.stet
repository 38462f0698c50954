// A route's records, put in order and divided at its cutoff. Everything that's worked out about a
// route starts from these, so its fit, its weights and its tally can't disagree about a record.
import ./delay { Delay }
import ./routes { Route }
import ./times { Time }

// A route has four kinds of record, and each of their counts is a Size.
pub type Count = Int where 0 <= it <= 1 << 58

// Each list has its shortest time first. A sum of floats depends on their order, and its last bit
// can settle a timer.
pub type Records {
  pub readonly cutoff: F64,           // the seconds that a bare failure was held for
  pub readonly answers: List<Delay>,  // including instant ones, and any past the cutoff
  pub readonly rejections: List<Delay>,
  pub readonly early_timeouts: List<Time>,  // those before the cutoff
  pub readonly silent_to_cutoff: Count,     // the other timeouts, and the bare failures
  pub readonly count: Count,                // of all four kinds
}
  claim times.are_in_order(@answers) and times.are_in_order(@rejections)

pub fn Records.new(route: Route) -> Records {
  answers = times.shortest_first(route.delays)
  cutoff = cutoff_of(answers, route.timer.seconds())
  timeouts = times.shortest_first(route.timeouts)
  early = timeouts.partition_point(timeout => timeout.seconds() < cutoff)
  Records {
    cutoff,
    answers,
    rejections: times.shortest_first(route.rejections),
    early_timeouts: times.counted(timeouts[..early]),
    silent_to_cutoff: route.failures + timeouts.size - early,
    count: route.record_count(),
  }
}

pub fn Records.instant_answers(self) -> [Delay] { @answers[..instant_count(@answers)] }

// The answers that aren't instant.
pub fn Records.curve_answers(self) -> [Delay] { @answers[instant_count(@answers)..] }

pub fn Records.unrejected_count(self) -> Int { @count - @rejections.size }

// How many records a curve describes, which leaves out instant answers and rejections.
pub fn Records.curve_count(self) -> Int { @unrejected_count() - instant_count(@answers) }

// No timer is shorter than this, so an instant answer is always in time.
const max_instant_ms = 100

fn instant_count(answers: [Delay]) -> Size {
  answers.partition_point(answer => answer.ms <= max_instant_ms)
}

// How many of a route's longest delays are too few to say how its other calls were treated.
pub fn max_strays(answers: Size) -> Size { answers / 100 }

// Fewer delays than this past the timer are strays too, unless the curve has no others.
const min_late_delays = 3

// The cutoff is `timer`, unless too many answers are longer to be strays, which shows that the
// records were made with a longer one.
fn cutoff_of(answers: [Delay], timer: F64) -> F64 {
  in_curve = answers.size - instant_count(answers)
  late = answers.size - answers.partition_point(answer => answer.seconds() <= timer)
  strays = max_strays(in_curve)
  if late <= strays or late < min(min_late_delays, in_curve) { return timer }
  answers[answers.size - 1 - strays].seconds()
}
