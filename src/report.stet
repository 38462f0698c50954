// Words the results for the engineer.
import unicode
import ./forecast { Model }
import ./records
import ./routes { Route, all_records, failed_records, has_rejections }
import ./timer { Conflict, Timer }
import ./tune { Settings, Tuning }

const poor_fit = "poor fit: tuned from its records"

pub fn report(routes: [Route], tuning: Tuning, settings: Settings) -> Text {
  claim result.starts_with(
    unicode.format_table(table_rows(routes, tuning, settings), alignments(routes))
  )

  claim result.ends_with(closing_line(tuning))

  listing = unicode.format_table(table_rows(routes, tuning, settings), alignments(routes))
  "{listing}\n{summary(tuning)}"
}

// The table's columns, in order, but for the remark. Each one's name is its heading.
type Column = route | records | failed | rejected | median | spread | before | after

fn columns_for(routes: [Route]) -> List<Column> {
  claim result.size == width_for(routes) and is_layout(result)

  Column.all.filter(column => column != :rejected or has_rejections(routes))
}

// The figures are on the right of their columns. The name and the remark are on the left.
fn alignments(routes: [Route]) -> List<unicode.Align> {
  columns_for(routes).map(column => if column == :route { :left } else { :right })
}

// The table's columns before the remark. There's one for rejections if any route has some.
spec fn width_for(routes: [Route]) -> Size {
  if any route in routes { route.rejections.size > 0 } { 8 } else { 7 }
}

// Whether the columns are in the places where `shows_route` looks for them.
spec fn is_layout(columns: [Column]) -> Bool {
  7 <= columns.size <= 8
    and columns[..3] == [:route, :records, :failed]
    and columns[3] == (if columns.size == 8 { :rejected } else { :median })
    and columns[columns.size - 2..] == [:before, :after]
}

// Whether the row gives this route's name, its counts, and its timers before and after.
spec fn shows_route(row: [Text], width: Size, route: Route, new_timer: Timer) -> Bool {
  7 <= width <= row.size <= width + 1
    and row[0] == route.name
    and row[1] == signed_decimal(all_records(route))
    and row[2] == signed_decimal(failed_records(route))
    and (width == 7 or row[3] == signed_decimal(route.rejections.size))
    and timer.shows(row[width - 2], route.timer)
    and timer.shows(row[width - 1], new_timer)
}

spec fn remarks(row: [Text], width: Size, word: [u8]) -> Bool {
  row.size == width + 1 and row[width].bytes.starts_with(word)
}

// Whether the row has the remark that the route's records call for, and no other.
spec fn has_right_remark(
  row: [Text],
  width: Size,
  route: Route,
  model: Model,
  new_timer: Timer,
  min_records: Int,
) -> Bool {
  has_too_few = all_records(route) < min_records
  is_past_records = new_timer.tenths > route.timer.tenths
    and 100 * route.delays.count(delay => delay.ms >= 100 * new_timer.tenths) <= route.delays.size
  if has_too_few {
    remarks(row, width, "kept: fewer than " + decimal_with_commas(min_records) + " record")
  } else if route.delays.size == 0 {
    remarks(row, width, "never answered")
  } else if is_past_records {
    remarks(row, width, "extrapolated")
      and row[width].bytes.ends_with("; poor fit: tuned from its records")
        == (model.basis is :poorly_fitted(_, _))
  } else if model.basis is :poorly_fitted(_, _) {
    row.size == width + 1 and row[width] == "poor fit: tuned from its records"
  } else {
    row.size == width
  }
}

// Returns the headings, and then a row for each route.
fn table_rows(routes: [Route], tuning: Tuning, settings: Settings) -> List<List<Text>> {
  spec width = width_for(routes)
  claim result.size == 1 + routes.size
  claim result[0].size == width and (result[0][3] == "rejected") == (width == 8)
  claim every at, route in routes {
    shows_route(result[1 + at], width, route, tuning.timers[at])
      and has_right_remark(
        result[1 + at],
        width,
        route,
        tuning.models[at],
        tuning.timers[at],
        settings.min_records,
      )
  }

  columns = columns_for(routes)
  var rows: List<List<Text>> = [columns.map(column => "{column.name}")]
  for at, route in routes {
    rows.push(route_row(columns, route, tuning.models[at], tuning.timers[at], settings))
  }

  rows
}

fn route_row(
  columns: [Column],
  route: Route,
  model: Model,
  new_timer: Timer,
  settings: Settings,
) -> List<Text> {
  proved require is_layout(columns)
  claim shows_route(result, columns.size, route, new_timer)
  claim has_right_remark(result, columns.size, route, model, new_timer, settings.min_records)

  var row = columns.map(column => cell(column, route, model, new_timer))
  if remark(route, model, new_timer, settings) is some(text) { row.push(text) }
  row
}

fn cell(column: Column, route: Route, model: Model, new_timer: Timer) -> Text {
  match column {
    :route => route.name
    :records => "{route.record_count()}"
    :failed => "{route.failed_count()}"
    :rejected => "{route.rejections.size}"
    :median => model.curve().map(curve => seconds(curve.median())) else "-"
    :spread => model.curve()?.spread.to_fixed(2) else "-"
    :before => "{route.timer}"
    :after => "{new_timer}"
  }
}

fn remark(route: Route, model: Model, new_timer: Timer, settings: Settings) -> Text? {
  if tune.keeps_timer(route, settings) {
    return "kept: fewer than {settings.min_records.with_noun("record", "records")}"
  }

  if route.delays.is_empty() { return "never answered" }

  warning = extrapolation(route, new_timer)
  if not model.is_poor_fit() { return warning }
  if warning is some(text) { "{text}; {poor_fit}" } else { poor_fit }
}

fn extrapolation(route: Route, new_timer: Timer) -> Text? {
  // The remark on a poor fit does end that way, so this one alone can't be taken for both. The
  // proof of `has_right_remark` relies on that.
  claim if result is some(text) { not text.ends_with("records") }

  as_long = route.delays.count(delay => delay.ms / 100 >= new_timer.tenths)
  if new_timer.tenths <= route.timer.tenths or as_long > records.max_strays(route.delays.size) {
    return none
  }

  if as_long == 0 { return "extrapolated: longer than any recorded delay" }
  "extrapolated: longer than all but {as_long.with_noun("recorded delay", "recorded delays")}"
}

fn summary(tuning: Tuning) -> Text {
  (before, after) = (tuning.before, tuning.after)
  var text = "Expected setup time: {seconds(before.setup)} before, {seconds(after.setup)} after\n"
  text += "Dials that no route answers: "
  text += "{percent(before.unanswered)} before, {percent(after.unanswered)} after\n"
  text + closing_line(tuning)
}

// This is empty for most reports.
fn closing_line(tuning: Tuning) -> Text {
  claim result.starts_with("No change") == (tuning.forgone_saving is not none)

  if tuning.forgone_saving is some(saving) {
    "No change: the best timers would save only {seconds(saving)}.\n"
  } else if tuning.after.setup == F64.infinity() {
    "By these records, no route would answer within any timers that are allowed.\n"
  } else if tuning.after.setup > tuning.before.setup + 0.0005 {  // Less wouldn't show in the times.
    "The current timers are faster, but break the limits or increase down the order.\n"
  } else {
    ""
  }
}

fn seconds(value: F64) -> Text {
  if value == F64.infinity() { "unknown" } else { "{value.to_fixed(3)}s" }
}

fn percent(share: F64) -> Text { "{(100.0 * share).to_fixed(2)}%" }

pub fn explain(conflict: Conflict, routes: [Route], settings: Settings) -> Text {
  limits = settings.limits
  reason = match conflict {
    :outside_limits(at) => "{kept_timer(routes[at])}, which is outside {limits.min} to {limits.max}"
    :out_of_order(above, below) =>
      "{kept_timer(routes[above])}, and below it {kept_timer(routes[below])}, which is longer"
  }

  "no timers meet the rules: with too few records, {reason}"
}

fn kept_timer(route: Route) -> Text { "\"{route.name}\" has to keep {route.timer}" }
