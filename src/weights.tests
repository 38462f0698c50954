import ./samples { records_of }

// The weights of a route whose cutoff is 5s.
fn weigh(answers: [Int], failures: Size, rejections: [Int], early: [Int]) -> Weights {
  Weights(records_of(answers, failures, 50, rejections, early))
}

test "a timeout's weight goes to the records of any kind that waited strictly longer" {
  // Two timeouts share among eight records, and then one of those shares among five.
  weights = weigh([500, 1000, 1001, 3000], 3, [2000, 9000], [1000, 2000, 1000])
  expect weights.reach == 5.0
  expect [500, 1000, 1001, 2000, 3000].map(ms => weights.of(Delay { ms }))
    == [1.0, 1.0, 1.25, 1.25, 1.5]
  expect weights.of_waiting(7.0) == 6.0
}

test "the reach is the shortest timeout that fewer than three records outlasted by over 0.1s" {
  expect weigh([2101], 0, [2101], [1000, 2000, 2101]).reach == 2.101
  expect weigh([2100], 0, [2101], [1000, 2000, 2101]).reach == 2.0
  expect weigh([2101], 0, [2100], [1000, 2000, 2101]).reach == 2.0
  expect weigh([2101], 0, [2101], [1000, 2000, 2100]).reach == 2.0
  expect weigh([200], 0, [], [0]).reach == 0.0
}

test "a bare failure waits until the cutoff, and a late answer or rejection for its own time" {
  expect weigh([1000], 3, [], [4899]).reach == 5.0
  expect weigh([1000], 3, [], [4900]).reach == 4.9
  expect weigh([1000], 2, [], [2000]).reach == 2.0
  expect weigh([1000, 6000], 0, [6000, 6000], [4999]).reach == 5.0
}
