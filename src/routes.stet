// Reads the routes and their call records from CSV.
import ./delay { Delay }
import ./rows { Entry, InvalidInput, Rows, entries, has_columns, has_one_column }
import ./timer { Timer }

// `timer` is the route's current timer. Each record is in just one of the fields after it, so
// `failures` only counts the bare ones, which don't say how long they took.
pub data Route {
  name: Text,
  timer: Timer,
  delays: List<Delay> = [],
  failures: Size = 0,
  rejections: List<Delay> = [],
  timeouts: List<Delay> = [],
}

pub fn Route.failed_count(self) -> Int { @failures + @rejections.size + @timeouts.size }

pub fn Route.record_count(self) -> Int { @delays.size + @failed_count() }

// These two are for claims, so that they don't rely on the code's own counts.
pub spec fn failed_records(route: Route) -> Int {
  route.failures + route.rejections.size + route.timeouts.size
}

pub spec fn all_records(route: Route) -> Int { route.delays.size + failed_records(route) }

pub fn has_rejections(routes: [Route]) -> Bool {
  routes.any(route => not route.rejections.is_empty())
}

pub spec fn have_distinct_names(routes: [Route]) -> Bool {
  every at in 0..routes.size {
    every above in 0..at { routes[above].name != routes[at].name }
  }
}

spec fn is_listed_as(route: Route, entry: Entry) -> Bool {
  route.name == entry.route and delay.spells(entry.cell, 100 * route.timer.tenths)
}

// Whether the file lists at least one route, each once, by a name and with a timer.
pub spec fn is_routes_file(text: [u8]) -> Bool {
  listed = entries(text, "timer")
  has_columns(text, "timer") and listed.size > 0 and every at, entry in listed {
    entry.route.size > 0
      and (every above in 0..at { listed[above].route != entry.route })
      and any length: Delay {
        delay.spells(entry.cell, length.ms) and length.ms > 0 and length.ms % 100 == 0
      }
  }
}

// Returns the routes in priority order, without records.
pub fn read_routes(text: Str) -> List<Route> {
  spec listed = entries(text, "timer")
  claim if succeeds {
    result.size == listed.size
      and every at, route in result { is_listed_as(route, listed[at]) and all_records(route) == 0 }
  }

  claim if succeeds { have_distinct_names(result) }
  claim if succeeds {
    has_one_column(text, "route") and has_one_column(text, "timer")
  }

  claim if is_routes_file(text) { succeeds }
  claim never panics

  var routes = List<Route>(), names = Set<Text>(), file = Rows(text, "timer")
  while file.next() {
    invariant routes.size <= listed.size and file.remaining() == listed[routes.size..]
    invariant every at, route in routes {
      is_listed_as(route, listed[at]) and all_records(route) == 0
    }

    invariant every route in routes { names.has(route.name) }
    invariant every name in names {
      any route in routes { route.name == name }
    }

    invariant if has_columns(text, "timer") { file.is_rest_valid() }

    (name, cell) = file.cells()
    if names.has(name) { fail file.mistake("\"{name}\" is listed twice") }

    timer = Timer.read(cell) else fail file.mistake(
      "\"{cell}\" isn't a timer: expected whole tenths of a second above zero, such as 4.5s"
    )

    names.add(name)
    routes.push(Route { name, timer })
  }

  if routes.is_empty() {
    fail InvalidInput { line: none, message: "there are no routes" }
  }

  routes
}

spec fn is_answer(cell: [u8]) -> Bool {
  cell != "failed" and not cell.starts_with("rejected ") and not cell.starts_with("timeout ")
}

// Whether `times` are those of the records, in order, which each give one after `word`.
spec fn are_times_of(times: [Delay], records: [Entry], word: [u8]) -> Bool {
  times.size == records.size
    and every at, record in records { gives_time(record.cell, word, times[at].ms) }
}

spec fn gives_time(cell: [u8], word: [u8], ms: Int) -> Bool {
  cell.starts_with(word) and delay.spells(cell[word.size..], ms)
}

// Whether the route holds the records that name it, each once, as its own kind and with its time.
pub spec fn holds_its_records(route: Route, records: [Entry]) -> Bool {
  answers = records.filter(record => record.route == route.name and is_answer(record.cell))
  rejections =
    records.filter(record => record.route == route.name and record.cell.starts_with("rejected "))
  timeouts =
    records.filter(record => record.route == route.name and record.cell.starts_with("timeout "))
  route.failures == records.count(record => record.route == route.name and record.cell == "failed")
    and route.delays.size == answers.size
    and (every at, answer in answers { delay.spells(answer.cell, route.delays[at].ms) })
    and are_times_of(route.rejections, rejections, "rejected ")
    and are_times_of(route.timeouts, timeouts, "timeout ")
}

// Whether each row of the file names one of the routes, and has one of the four forms.
pub spec fn is_records_file(text: [u8], routes: [Route]) -> Bool {
  has_columns(text, "delay") and every record in entries(text, "delay") {
    record.route.size > 0
      and (any route in routes { route.name == record.route })
      and (record.cell == "failed" or any length: Delay {
        delay.spells(record.cell, length.ms)
          or gives_time(record.cell, "rejected ", length.ms)
          or gives_time(record.cell, "timeout ", length.ms)
      })
  }
}

pub fn add_records(edit routes: List<Route>, text: Str) {
  proved require have_distinct_names(routes)
  proved require every route in routes { all_records(route) == 0 }
  spec records = entries(text, "delay")
  claim routes.size == old routes.size and every at, route in routes {
    route.name == (old routes)[at].name and route.timer == (old routes)[at].timer
  }

  claim if succeeds {
    every route in routes { holds_its_records(route, records) }
  }

  // No record is dropped.
  claim if succeeds {
    every record in records {
      any route in routes { route.name == record.route }
    }
  }

  claim if succeeds {
    has_one_column(text, "route") and has_one_column(text, "delay")
  }

  claim if is_records_file(text, old routes) { succeeds }
  claim never panics

  var positions = Map<Text, Int>()
  for at, route in routes {
    invariant every name, position in positions {
      0 <= position < at and routes[position].name == name
    }

    invariant every above in 0..at { positions.has(routes[above].name) }

    positions[route.name] = at
  }

  var file = Rows(text, "delay")
  spec var done = 0
  spec bytes = file.bytes_left()
  while file.next() {
    invariant 0 <= done <= records.size and file.remaining() == records[done..]
    invariant routes.size == old routes.size and every at, route in routes {
      route.name == (old routes)[at].name and route.timer == (old routes)[at].timer
    }

    invariant done + file.bytes_left() <= bytes  // So a count can't overflow.
    invariant if has_columns(text, "delay") { file.is_rest_valid() }
    invariant every route in routes { holds_its_records(route, records[..done]) }
    invariant every record in records[..done] {
      any route in old routes { route.name == record.route }
    }

    (name, cell) = file.cells()
    at = positions.get(name) else fail file.mistake("\"{name}\" isn't one of the routes")
    prove done < records.size and records[done].route == name and records[done].cell == cell
    prove routes[at].name == name
    if cell == "failed" {
      routes[at].failures += 1
    } else if cell.bytes.strip_prefix("rejected ") is some(time) {
      routes[at].rejections.push(delay.parse(time) else fail bad_delay(file, cell))
    } else if cell.bytes.strip_prefix("timeout ") is some(time) {
      routes[at].timeouts.push(delay.parse(time) else fail bad_delay(file, cell))
    } else {
      routes[at].delays.push(delay.parse(cell) else fail bad_delay(file, cell))
    }

    spec done += 1
  }
}

fn bad_delay(file: Rows, cell: Str) -> InvalidInput {
  forms = "whole milliseconds, such as 2.35s, or failed, rejected 0.3s or timeout 3s"
  file.mistake("\"{cell}\" isn't a delay: expected {forms}")
}

// Whether these are the routes that `listing` gives, in its order, with the records in `records`.
pub spec fn are_read_from(routes: [Route], listing: [u8], records: [u8]) -> Bool {
  listed = entries(listing, "timer")
  routes.size == listed.size and every at, route in routes {
    is_listed_as(route, listed[at]) and holds_its_records(route, entries(records, "delay"))
  }
}
