// Reads the routes and their call records from CSV.
import csv
import ./delay { Delay }
import ./timer { Timer }

// `timer` is the route's current timer.
pub data Route { name: Text, timer: Timer, delays: List<Delay> = [], failures: Size = 0 }

pub fn Route.record_count(self) -> Int { @delays.size + @failures }

// `line` is none for a mistake in the file as a whole.
pub data InvalidInput { line: Int?, message: Text }

// Returns the routes in priority order, without records.
pub fn read_routes(text: Str) -> List<Route> {
  var routes = List<Route>(), names = Set<Text>()
  for_each_row(text, "timer", (line, name, cell) => {
    if names.has(name) {
      fail InvalidInput { line, message: "\"{name}\" is listed twice" }
    }

    timer = Timer.read(cell) else fail InvalidInput {
      line,
      message: "\"{cell}\" isn't a timer: expected whole tenths of a second above zero, such as 4.5s",
    }

    names.add(name)
    routes.push(Route { name, timer })
  })

  if routes.is_empty() {
    fail InvalidInput { line: none, message: "there are no routes" }
  }

  routes
}

pub fn add_records(edit routes: List<Route>, text: Str) {
  var positions = Map<Text, Int>()
  for at, route in routes { positions[route.name] = at }

  for_each_row(text, "delay", (line, name, cell) => {
    at = positions.get(name)
      else fail InvalidInput { line, message: "\"{name}\" isn't one of the routes" }
    if cell == "failed" {
      routes[at].failures += 1
    } else {
      routes[at].delays.push(delay.parse(cell) else fail InvalidInput {
        line,
        message: "\"{cell}\" isn't a delay: expected whole milliseconds, such as 2.35s, or failed",
      })
    }
  })
}

// Passes on each row's line number, its route and its cell in `column`, without surrounding spaces.
fn for_each_row(text: Str, column: Str, handle: fn(Int, Str, Str) fails InvalidInput) {
  {
    var rows = csv.named_reader(text, ',')
    name_at = find_column(rows.names, "route")
    cell_at = find_column(rows.names, column)
    while rows.next() {
      name = rows.row[name_at].trim()
      if name.is_empty() {
        fail InvalidInput { line: rows.line, message: "the route is blank" }
      }

      handle(rows.line, name, rows.row[cell_at].trim())
    }
  } catch csv.ParseError(e) {
    fail InvalidInput { line: e.line, message: "{e.kind.message()}" }
  }
}

fn find_column(header: [Text], column: Str) -> Int {
  header.find_where(name => name.trim() == column)
    else fail InvalidInput { line: none, message: "the header has no \"{column}\" column" }
}
