fn read_both(records: Str) -> List<Route> {
  var routes = read_routes("route,timer\nb,8s\na,4.5s\n")
  add_records(edit routes, records)
  routes
}

test "records go to their routes, which stay in priority order" {
  expect read_both("route,delay\na,2.35s\nb,failed\na,900ms\na,failed\n") == [
    Route { name: "b", timer: Timer { tenths: 80 }, failures: 1 },
    Route {
      name: "a",
      timer: Timer { tenths: 45 },
      delays: [Delay { ms: 2350 }, Delay { ms: 900 }],
      failures: 1,
    },
  ]
}

test "rejections and timeouts are kept apart, each with exactly its time" {
  rows = "a,rejected 0.3s\na,timeout 3s\na,failed\na, rejected 0ms \na,timeout 3.001s\na,3s\n"
  expect read_both("route,delay\n{rows}")[1] == Route {
    name: "a",
    timer: Timer { tenths: 45 },
    delays: [Delay { ms: 3000 }],
    failures: 1,
    rejections: [Delay { ms: 300 }, Delay { ms: 0 }],
    timeouts: [Delay { ms: 3000 }, Delay { ms: 3001 }],
  }
}

test "a rejection or a timeout needs its word, one space and a delay" {
  rest = each("", " ", "3s", "  3s", "\t3s", " 3", " -3s", " 3s x", " failed", " timeout 3s")
  cell = each("rejected{rest}", "timeout{rest}", "Rejected 3s", "TIMEOUT 3s", "failed 3s")
  expect read_both("route,delay\na,1s\na,{cell}\n") fails InvalidInput { line: some(3), .. }
}

test "an export may have other columns, quotes, spaces, blank lines and CR LF" {
  expect read_both("\u{feff}id, delay, route\r\n\"1,2\", 2s ,\"a\"\r\n\r\n")
    == read_both("route,delay\na,2s")
}

test "a bad record is rejected with its line" {
  row = each("a,2.35", "a,", "a,-1s", "a,Failure", "c,2s", ",2s", "a", "a,2s,3s", "a,\"2s")
  expect read_both("route,delay\na,1s\n{row}\n") fails InvalidInput { line: some(3), .. }
}

test "a bad route is rejected with its line" {
  row = each("a,3s", "b,4.25s", "b,0s", "b,failed", " ,3s")
  expect read_routes("route,timer\na,4s\n{row}\n") fails InvalidInput { line: some(3), .. }
}

test "a file needs its header, and there has to be a route" {
  expect read_both(each("", "a,2s\n", "route,timer\n")) fails InvalidInput { line: none, .. }
  expect read_routes(each("", "route,timer\n")) fails InvalidInput { line: none, .. }
}

test "a line number counts blank lines, and line breaks inside a cell" {
  expect read_both("route,delay,note\n\na,1s,\"two\nlines\"\na,soon,\n") fails InvalidInput {
    line: some(5),
    ..,
  }
}

test "columns that aren't used may share a name" {
  expect read_both("trunk,route,delay,trunk\n1,a,2s,2\n") == read_both("route,delay\na,2s")
  expect read_routes("route,timer,note,note\na,4s,x,y\n") == read_routes("route,timer\na,4s\n")
}

test "a column that's used can't be named twice, even with other spaces around it" {
  header = each("route, delay,delay", "route,delay,delay", "route,delay, route")
  expect read_both("{header}\na,2s,failed\n") fails InvalidInput { line: none, .. }
  expect read_routes("route,timer, timer\na,4s,9s\n") fails InvalidInput {
    message: "the header has more than one \"timer\" column",
    ..,
  }
}
