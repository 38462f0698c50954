// Words the results for the engineer.
import unicode
import ./forecast { Model }
import ./routes { Route }
import ./timer { Conflict }
import ./tune { Settings, Tuning }

pub fn report(routes: [Route], tuning: Tuning, settings: Settings) -> Text {
  var rows: List<List<Text>> = [
    ["route", "records", "failed", "median", "spread", "before", "after"],
  ]
  for at, route in routes {
    counts: List<Text> = [route.name, "{route.record_count()}", "{route.failures}"]
    timers: List<Text> = ["{route.timer}", "{tuning.timers[at]}"]
    var row = counts + fit_cells(tuning.models[at]) + timers
    if remark(route, tuning.timers[at], settings) is some(text) { row.push(text) }
    rows.push(row)
  }

  listing = unicode.format_table(rows, [:left, :right, :right, :right, :right, :right, :right])
  "{listing}\n{summary(tuning)}"
}

fn fit_cells(model: Model) -> List<Text> {
  match model {
    :fitted(curve) => [seconds(curve.median()), curve.spread.to_fixed(2)]
    :recorded(_, _) => ["-", "-"]
  }
}

fn remark(route: Route, new_timer: timer.Timer, settings: Settings) -> Text? {
  if tune.keeps_timer(route, settings) {
    return "kept: fewer than {settings.min_records.with_noun("record", "records")}"
  }

  if route.delays.is_empty() { return "never answered" }

  is_beyond_records = new_timer.tenths > route.timer.tenths
    and route.delays.all(delay => delay.seconds() < new_timer.seconds())
  if is_beyond_records { "extrapolated: longer than any recorded delay" } else { none }
}

fn summary(tuning: Tuning) -> Text {
  (before, after) = (tuning.before, tuning.after)
  var text = "Expected setup time: {seconds(before.setup)} before, {seconds(after.setup)} after\n"
  text += "Dials that no route answers: "
  text += "{percent(before.unanswered)} before, {percent(after.unanswered)} after\n"
  if after.setup == F64.infinity() {
    text += "By these records, no route would answer within any timers that are allowed.\n"
  } else if after.setup > before.setup + 0.0005 {  // Less than that wouldn't show in the times.
    text += "The current timers are faster, but break the limits or increase down the order.\n"
  }

  text
}

fn seconds(value: F64) -> Text {
  if value == F64.infinity() { "unknown" } else { "{value.to_fixed(3)}s" }
}

fn percent(share: F64) -> Text { "{(100.0 * share).to_fixed(2)}%" }

pub fn explain(conflict: Conflict, routes: [Route], settings: Settings) -> Text {
  limits = settings.limits
  reason = match conflict {
    :outside_limits(at) => "{kept_timer(routes[at])}, which is outside {limits.min} to {limits.max}"
    :out_of_order(above, below) =>
      "{kept_timer(routes[above])}, and below it {kept_timer(routes[below])}, which is longer"
  }

  "no timers meet the rules: with too few records, {reason}"
}

fn kept_timer(route: Route) -> Text { "\"{route.name}\" has to keep {route.timer}" }
