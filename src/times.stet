// The times of some of a route's records. Equal ones are counted together, since a large file has
// far more records than milliseconds.
import ./delay { Delay }

pub data Time { delay: Delay, count: F64 }

pub spec fn are_in_order(delays: [Delay]) -> Bool {
  every at in 1..delays.size { delays[at - 1].ms <= delays[at].ms }
}

pub fn shortest_first(delays: [Delay]) -> List<Delay> {
  claim are_in_order(result)

  var sorted = copy delays
  sorted.sort_by_int(delay => delay.ms)
  sorted
}

pub proof fn sorting_forgets_the_order(delays: [Delay], other: [Delay]) {
  require is_permutation(delays, other)
  claim identical(shortest_first(delays), shortest_first(other))
}

// Returns each different delay once.
pub fn counted(delays: [Delay]) -> List<Time> {
  proved require are_in_order(delays)

  delays.chunks_by(delay => delay.ms).map(run => Time { delay: run[0], count: F64(run.size) })
}

// How many records have these times.
pub fn total(times: [Time]) -> F64 { times.sum(time => time.count) }
