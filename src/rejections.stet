// The calls that a route refuses, added up so that trying a timer doesn't mean going through them
// all again.
import ./delay { Delay }
import ./times

// How many rejections came within `seconds`, and the seconds that those took together.
data Step { seconds: F64 = 0.0, count: F64 = 0.0, total: F64 = 0.0 }

// There's a step for each time, in order. They make up `count` of every `calls` calls.
pub type Rejections { steps: List<Step>, count: F64, calls: F64 }

pub fn Rejections.among(rejections: [Delay], calls: Int) -> Rejections {
  proved require times.are_in_order(rejections)

  var steps = List<Step>(), count = 0.0, total = 0.0
  for time in times.counted(rejections) {
    count += time.count
    total += time.count * time.delay.seconds()
    steps.push(Step { seconds: time.delay.seconds(), count, total })
  }

  Rejections { steps, count, calls: F64(calls) }
}

// The share of the route's calls that it doesn't reject.
pub fn Rejections.other_share(self) -> F64 { (@calls - @count) / @calls }

// The share of the route's calls that it rejects, but only after `seconds`.
pub fn Rejections.share_after(self, seconds: F64) -> F64 {
  (@count - @within(seconds).count) / @calls
}

// The seconds that they add to the route's mean wait. Each takes its own time or the timer's,
// whichever is shorter.
pub fn Rejections.wait(self, timer: F64) -> F64 {
  in_time = @within(timer)
  (in_time.total + (@count - in_time.count) * timer) / @calls
}

fn Rejections.within(self, seconds: F64) -> Step {
  count = @steps.partition_point(step => step.seconds <= seconds)
  if count == 0 { Step {} } else { @steps[count - 1] }
}
