// Exits with 1 if no timers meet the rules, with 2 for a wrong option or input, and with 3 if
// output was lost.
import cli
import io
import system
import ./delay { Delay }
import ./fit
import ./gain
import ./report
import ./routes { Route }
import ./rows { InvalidInput }
import ./timer { Limits, Timer }
import ./tune { Settings }

type RecordCount = Int where it >= 1, "must be at least 1"

// Chooses the failover timers that minimise the expected time to set up a call.
data Options {
  routes: cli.File,  // CSV with columns route and timer, in priority order
  // CSV with columns route and delay (2.35s, failed, rejected 0.3s or timeout 3s)
  records: cli.FileOrDash,
  min: Timer = Timer { tenths: 10 },     // the shortest timer allowed
  max: Timer = Timer { tenths: 300 },    // the longest timer allowed
  min_records: RecordCount = 30,         // a route with fewer records keeps its timer
  redial: Delay = Delay { ms: 10_000 },  // how long a caller takes to redial if no route answers
  min_gain: Delay = Delay { ms: 0 },     // the least saving in setup time that's worth a change
} where min.tenths <= max.tenths, "--min is above --max"

Options is cli.Cli { routes as "ROUTES", records as "RECORDS" }

data Failure { exit_code: u8, message: Text }

// Reads standard input if there's no path.
fn read_text(path: Path?, name: Str) -> Text {
  bytes = io.reader_or_stdin(path).read_all() catch e {
    fail Failure { exit_code: 2, message: "{e}" }
  }

  bytes.into_text() else fail Failure { exit_code: 2, message: "{name}: the text isn't UTF-8" }
}

fn input_failure(name: Str, mistake: InvalidInput) -> Failure {
  place = if mistake.line is some(line) { "{name}:{line}" } else { "{name}" }
  Failure { exit_code: 2, message: "{place}: {mistake.message}" }
}

fn load(options: Options) -> List<Route> {
  claim if succeeds {
    any read_text(routes_path, _) returned listing {
      any read_text(records_path, _) returned records {
        routes_path == some(options.routes.path())
          and records_path == options.records.path()
          and routes.are_read_from(result, listing, records)
      }
    }
  }

  routes_text = read_text(options.routes.path(), options.routes.text())
  var listed = routes.read_routes(routes_text) catch e {
    fail input_failure(options.routes.text(), e)
  }

  records_name = options.records.file()?.text() else "standard input"
  records_text = read_text(options.records.path(), records_name)
  routes.add_records(edit listed, records_text) catch e { fail input_failure(records_name, e) }
  listed
}

spec fn are_from(settings: Settings, options: Options) -> Bool {
  settings.limits.min == options.min
    and settings.limits.max == options.max
    and settings.min_records == options.min_records
    and settings.redial == options.redial
}

fn run(options: Options) {
  claim before tune.tune(tuned, settings) {
    last load returned listed and tuned == listed and are_from(settings, options)
  }

  // The report is of the routes that were read, and its timers follow the rules for these options.
  claim before report.report(shown, tuning, settings) {
    last load returned listed
      and shown == listed
      and are_from(settings, options)
      and tune.is_acceptable(tuning.timers, shown, settings)
      and tune.grows_gradually(tuning.timers, shown, settings)
  }

  // It has the best timers, unless they save less than --min-gain. It then changes no timer.
  claim before report.report(shown, tuning, _) {
    last tune.tune returned best
      and gain.is_best_or_no_change(tuning, best, shown, options.min_gain)
  }

  claim if succeeds {
    last report.report returned text and io.printed() == text.bytes
  }

  claim never panics except [fit.did_not_converge]

  // Nothing is printed unless tuning succeeded.
  claim if not tune.tune returned _ { io.printed() == "" }

  listed = load(options)
  settings = Settings {
    limits: Limits { min: options.min, max: options.max },
    min_records: options.min_records,
    redial: options.redial,
  }

  best = tune.tune(listed, settings) catch conflict {
    fail Failure { exit_code: 1, message: report.explain(conflict, listed, settings) }
  }

  tuning = gain.hold_back(best, listed, settings.limits, options.min_gain)
  io.with_stdout(add => add(report.report(listed, tuning, settings))) catch e {
    fail Failure { exit_code: 3, message: "output was lost: {e}" }
  }
}

fn main() -> u8 {
  options = cli.read<Options>("failover-tuner") catch e { return cli.report(e) }
  run(options) catch e {
    return io.report(e.exit_code, "failover-tuner: {system.unquoted_line(e.message)}")
  }

  0
}
