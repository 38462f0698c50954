// Builds a route's records from plain numbers.
import ./delay { Delay }
import ./records { Records }
import ./routes { Route }
import ./timer { Timer }

// All times are in milliseconds, but for the route's current timer.
pub fn records_of(
  answers: [Int],
  failures: Size,
  timer_tenths: Int,
  rejections: [Int] = [],
  timeouts: [Int] = [],
) -> Records {
  Records(Route {
    name: "a",
    timer: Timer { tenths: timer_tenths },
    delays: answers.map(ms => Delay { ms }),
    failures,
    rejections: rejections.map(ms => Delay { ms }),
    timeouts: timeouts.map(ms => Delay { ms }),
  })
}
