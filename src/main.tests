// These tests run the real main on a simulated machine. They're grouped by rule, and a helper that
// several groups use is at the top.
import random
import server/scenarios { CommandResult, run_command, write_file }
import ./lognormal { around }

const example_routes: [u8] = embed "../examples/routes.csv"
const example_records: [u8] = embed "../examples/records.csv"

fn with_example(scene: fn()) {
  scenarios.run(main, autostart: false, () => {
    write_file("routes", example_routes)
    write_file("records", example_records)
    scene()
  })
}

fn refusal(exit_code: u8, message: Str) -> CommandResult {
  CommandResult { exit_code, stderr: "failover-tuner: {message}\n" }
}

fn records_of(route: Str, delays: [Int], failures: Size) -> Text {
  delays.map(ms => "{route},{ms}ms\n").join("") + "{route},failed\n".repeat(failures)
}

// `word` is rejected or timeout.
fn timed(route: Str, word: Str, times: [Int]) -> Text {
  times.map(ms => "{route},{word} {ms}ms\n").join("")
}

// `routes` and `records` are the rows of the two files.
fn expect_report(routes: Str, records: Str, expected: Str, command: Str = "routes records") {
  scenarios.run(main, autostart: false, () => {
    write_file("routes", "route,timer\n{routes}")
    write_file("records", "route,delay\n{records}")
    expect run_command(command) == CommandResult { stdout: expected }
  })
}

// The answers among 40 records of a route that fits well.
const backup_delays: List<Int> = [
  1150, 1300, 1380, 1450, 1500, 1550, 1590, 1630, 1670, 1710, 1740, 1780, 1810, 1850, 1880, 1910,
  1950, 1980, 2020, 2050, 2090, 2130, 2170, 2210, 2250, 2290, 2340, 2390, 2450, 2510, 2580, 2670,
  2770, 2900, 3080, 3470,
]

// ---- The report as a whole ----

test "the example in README.md" with scenarios {
  expected = """
    route     records  failed  rejected  median  spread  before  after
    northtel      120      16         8  2.151s    0.34   12.0s   4.9s
    bluewave       60      15         3  2.743s    0.34   12.0s   4.9s
    citylink       40       9         0  3.249s    0.24    4.0s   4.9s  extrapolated: longer than any recorded delay
    satcom          6       1         0       -       -    4.0s   4.0s  kept: fewer than 30 records

    Expected setup time: 3.299s before, 2.800s after
    Dials that no route answers: 0.17% before, 0.07% after

    """
  with_example(() => {
    expect run_command("routes records") == CommandResult { stdout: expected }
  })
}

test "the same example with only bare failures" with scenarios {
  records = example_records.utf8_lossy().lines().map(line => {
    is_timed = line.contains(",rejected ") or line.contains(",timeout ")
    if is_timed { "{line.cut(',').0},failed\n" } else { "{line}\n" }
  })

  expected = """
    route     records  failed  median  spread  before  after
    northtel      120      16  2.138s    0.34   12.0s   4.4s
    bluewave       60      15  2.704s    0.34   12.0s   4.4s
    citylink       40       9  3.249s    0.24    4.0s   4.4s  extrapolated: longer than any recorded delay
    satcom          6       1       -       -    4.0s   4.0s  kept: fewer than 30 records

    Expected setup time: 4.414s before, 3.213s after
    Dials that no route answers: 0.21% before, 0.18% after

    """
  with_example(() => {
    expect run_command("routes -", input: records.join("")) == CommandResult { stdout: expected }
  })
}

test "a route that fits well, above a kept one, gets no remark" with scenarios {
  north = [
    930, 1090, 1190, 1270, 1340, 1400, 1450, 1510, 1560, 1600, 1650, 1700, 1740, 1790, 1830, 1880,
    1930, 1980, 2020, 2070, 2130, 2180, 2240, 2290, 2360, 2420, 2490, 2570, 2660, 2750, 2860, 2990,
    3150, 3360, 3670, 4320,
  ]
  expected = """
    route  records  failed  median  spread  before  after
    north       40       4  2.000s    0.34   12.0s   4.7s
    sat          3       1       -       -    4.0s   4.0s  kept: fewer than 30 records

    Expected setup time: 4.157s before, 3.447s after
    Dials that no route answers: 5.00% before, 5.29% after

    """
  records = records_of("north", north, 4) + records_of("sat", [2500, 3100], 1)
  expect_report("north,12.0s\nsat,4.0s\n", records, expected)
}

test "the report explains routes that never answered or have no records" with scenarios {
  expected = """
    route  records  failed  median  spread  before  after
    new          0       0       -       -    9.0s   9.0s  kept: fewer than 2 records
    dead         2       2       -       -    8.0s   1.5s  never answered

    Expected setup time: unknown before, unknown after
    Dials that no route answers: 100.00% before, 100.00% after
    By these records, no route would answer within any timers that are allowed.

    """
  with_example(() => {
    write_file("routes", "route,timer\nnew,9s\ndead,8s\n")
    records = "route,delay\ndead,failed\ndead,failed\n"
    expect run_command("routes - --min-records 2 --min 1.5s", input: records)
      == CommandResult { stdout: expected }
  })
}

test "the report says why the new timers are slower" with scenarios {
  with_example(() => {
    expect run_command("routes records --max 2s --min-records 5").stdout.ends_with(
      "The current timers are faster, but break the limits or increase down the order.\n"
    )
  })
}

test "the report gives the slower timer that a maximum forces" with scenarios {
  expected = """
    route  records  failed  median  spread  before  after
    north       50       5  2.002s    0.30    5.0s   2.5s

    Expected setup time: 3.756s before, 7.287s after
    Dials that no route answers: 10.00% before, 30.41% after
    The current timers are faster, but break the limits or increase down the order.

    """
  records = records_of("north", around(45, 2000.0, 0.3), 5)
  expect_report("north,5s\n", records, expected, "routes records --max 2.5s")
}

// ---- Options and input ----

test "by default, timers are from 1s to 30s, and tuning takes 30 records" with scenarios {
  with_example(() => {
    write_file("routes", "route,timer\nslow,60s\ndead,9s\nnew,1s\n")
    slow = records_of("slow", List.filled_by(30, at => 33_000 + 500 * at), 0)
    records = "route,delay\n{slow}" + "dead,failed\n".repeat(30) + "new,failed\n".repeat(29)
    rows = run_command("routes -", input: records).stdout.lines()[1..4].map(line => "{line}")
    expect rows == [
      "slow        30       0  40.016s    0.11   60.0s  30.0s",
      "dead        30      30        -       -    9.0s   1.0s  never answered",
      "new         29      29        -       -    1.0s   1.0s  kept: fewer than 30 records",
    ]
  })
}

test "the pause before a redial counts toward the setup time" with scenarios {
  with_example(() => {
    write_file("routes", "route,timer\na,4s\n")
    expect run_command("routes - --redial 2.5s", input: "route,delay\na,1s\n").stdout
      .contains("Expected setup time: 7.500s before, 7.500s after")
  })
}

test "the help gives each form of record" with scenarios {
  with_example(() => {
    expect run_command("--help").stdout.contains("(2.35s, failed, rejected 0.3s or timeout 3s)")
  })
}

test "the help gives the minimum gain" with scenarios {
  with_example(() => {
    expect run_command("--help").stdout
      .lines()
      .any(line => line.starts_with("  --min-gain ") and line.ends_with("(0.0s by default)"))
  })
}

test "a wrong option is rejected" with scenarios {
  option = each(
    "--min 1.25s",
    "--min 0s",
    "--min 31s",
    "--max 5",
    "--redial x",
    "--min-records 0",
    "--min-gain 5%",
    "--min-gain 1",
    "--min-gain -1s",
    "--min-gain 0.0005s",
  )
  with_example(() => {
    outcome = run_command("routes records {option}")
    expect outcome.exit_code == 2 and outcome.stdout == ""
    expect outcome.stderr.starts_with("failover-tuner: {option.cut(' ').0}")
  })
}

test "exports may have other columns, quotes, spaces, a byte-order mark and CR LF" with scenarios {
  var cells = List<Text>()
  for at, ms in around(36, 2100.0, 0.3) {
    delay = if at % 2 == 0 { " {ms}ms " } else { "{(F64(ms) / 1000.0).to_fixed(3)}s" }
    cells.push("{delay},a,north")
  }

  cells += List.filled(4, "failed,a, north")
  cells += around(32, 2800.0, 0.35).map(ms => "{(F64(ms) / 1000.0).to_fixed(4)}s,a,\"south east\"")
  cells += List.filled(2, "failed ,a,south east")
  cells += List.filled(3, "\"rejected 0.25s\",a,south east")
  rows = List.filled_by(cells.size, id => "{id},{cells[id]},b\r\n").join("")
  expected = """
    route       records  failed  rejected  median  spread  before  after
    north            40       4         0  2.100s    0.29    9.0s   4.8s
    south east       37       5         3  2.801s    0.34    9.0s   4.8s

    Expected setup time: 3.362s before, 2.987s after
    Dials that no route answers: 1.35% before, 1.90% after

    """
  with_example(() => {
    routes = "9000ms,\"cheap, but busy\",north\r\n9.00s,,south east\r\n"
    write_file("routes", "timer,note,route\r\n{routes}")
    expect run_command("routes -", input: "\u{feff}id, delay,trunk,route,trunk\r\n{rows}\r\n")
      == CommandResult { stdout: expected }
  })
}

test "wrong input is named, with its line" with scenarios {
  with_example(() => {
    expect run_command("routes x") == refusal(2, "\"x\": no such file or folder")
    expect run_command("records routes")
      == refusal(2, "records: the header has no \"timer\" column")
    expect run_command("routes -", input: "route,delay\nsatcom,soon\n") == refusal(
      2,
      "standard input:2: \"soon\" isn't a delay: expected whole milliseconds, such as 2.35s, or failed, rejected 0.3s or timeout 3s",
    )
    write_file("records", [u8(0xff)])
    expect run_command("routes records") == refusal(2, "records: the text isn't UTF-8")
  })
}

test "a rejection with no time is a bad row" with scenarios {
  with_example(() => {
    write_file("routes", "route,timer\nnorth,6s\n")
    rows = "north,rejected 300ms\nnorth,timeout 6s\nnorth,rejected\nnorth,2.35s\n"
    write_file("records.csv", "route,delay\n{rows}")
    outcome = run_command("routes records.csv")
    expect outcome.exit_code == 2 and outcome.stdout == ""
    expect outcome.stderr.starts_with("failover-tuner: records.csv:4: \"rejected\" isn't a delay")
  })
}

test "a record whose route is in another case is a bad row" with scenarios {
  with_example(() => {
    write_file("routes", "route,timer\nnorth,12s\n")
    write_file("records.csv", "route,delay\nnorth,2.35s\nnorth,failed\nNorth,2s\n")
    expect run_command("routes records.csv")
      == refusal(2, "records.csv:4: \"North\" isn't one of the routes")
  })
}

// ---- Limits, order and kept timers ----

// Names that are prefixes of each other, differ by case or need quotes.
const route_names: List<Text> = ["a", "A", "ab", "a,\"b"]

type Tenths = Int where 1 <= it <= 120
type Position = Int where 0 <= it <= 3
type Minimum = Int where 1 <= it <= 4
type Timers = List<Tenths> where 1 <= it.size <= 4

type Outcome = answered(u16) | failed | rejected(u16) | timeout(u16)
data Record { route: Position, outcome: Outcome }

fn Outcome.cell(self) -> Text {
  match self {
    :answered(ms) => "{ms / 1000}.{(ms % 1000).zero_pad(3)}s"
    :failed => "failed"
    :rejected(ms) => "rejected {ms}ms"
    :timeout(ms) => "timeout {ms}ms"
  }
}

fn quoted_name(at: Int) -> Text { "\"{route_names[at].replace("\"", "\"\"")}\"" }

// Reads a printed timer without the program's own parser.
fn tenths_in(cell: Str) -> Int? {
  (whole, fraction) = (try cell.strip_suffix("s")).cut('.')
  digit = try fraction
  if digit.size != 1 { return none }
  10 * (try whole.parse_digits(10)) + (try digit.parse_digits(10))
}

test "the printed table follows the rules, for any files and options" (
  timers: Timers,
  drawn: List<Record>,
  ends: (Tenths, Tenths),
  min_records: Minimum,
  min_gain_ms: u16?,
) with scenarios {
  (low, high) = (min(ends.0, ends.1), max(ends.0, ends.1))
  records = drawn.map(record => Record { ..record, route: record.route % timers.size })
  var routes_file = "timer,route\n", records_file = "route,id,delay\n", kept = List<Int>()
  for at, tenths in timers {
    routes_file += "{100 * tenths}ms,{quoted_name(at)}\n"
    if records.count(record => record.route == at) < min_records { kept.push(tenths) }
  }

  for id, record in records {
    records_file += "{quoted_name(record.route)},{id},{record.outcome.cell()}\n"
  }

  with_example(() => {
    write_file("routes", routes_file)
    options = "--min {100 * low}ms --max {100 * high}ms --min-records {min_records}"
    gain_option = if min_gain_ms is some(ms) { " --min-gain {ms}ms" } else { "" }
    outcome = run_command("routes - {options}{gain_option}", input: records_file)
    if not ([high] + kept + [low]).reversed().is_sorted() {
      expect outcome.exit_code == 1 and outcome.stdout == ""
      return
    }

    expect outcome.exit_code == 0 and outcome.stderr == ""
    lines = outcome.stdout.lines()
    expect lines[1 + timers.size] == ""
    has_rejections = records.any(record => record.outcome is :rejected(_))
    expect lines[0].words().get(3) == if has_rejections { "rejected" } else { "median" }

    is_held_back = outcome.stdout.contains("No change")
    if not is_held_back {
      expect outcome == run_command("routes - {options}", input: records_file)
    }

    var above = high
    for at, before in timers {
      own = records.filter(record => record.route == at)
      var cells = lines[1 + at].words().list()
      if has_rejections {
        expect cells.remove(3) == "{own.count(record => record.outcome is :rejected(_))}"
      }

      expect cells[0] == route_names[at]
      expect cells[1] == "{own.size}"
      expect cells[2] == "{own.count(record => record.outcome is not :answered(_))}"
      expect tenths_in(cells[5]) == before

      after = tenths_in(cells[6]) else panic("the new timer is printed in tenths")
      expect low <= after <= above
      expect after == low or timers[at..].any(current => after <= 2 * current)
      expect (cells.get(7) == "kept:") == (own.size < min_records)
      if own.size < min_records or is_held_back { expect after == before }
      above = after
    }
  })
}

test "a route with no records keeps its timer, which bounds the route above it" with scenarios {
  expected = """
    route  records  failed  median  spread  before  after
    north       20       2  1.800s    0.29   12.0s   6.0s
    new          0       0       -       -    6.0s   6.0s  kept: fewer than 1 record
    south       20       2  2.400s    0.29    8.0s   5.1s

    Expected setup time: 3.934s before, 3.304s after
    Dials that no route answers: 1.00% before, 1.04% after

    """
  records = records_of("north", around(18, 1800.0, 0.3), 2)
    + records_of("south", around(18, 2400.0, 0.3), 2)
  expect_report(
    "north,12s\nnew,6s\nsouth,8s\n",
    records,
    expected,
    "routes records --min-records 1",
  )
}

test "no timers are printed if the kept ones break a rule" with scenarios {
  preface = "no timers meet the rules: with too few records,"
  with_example(() => {
    expect run_command("routes records --min 5s")
      == refusal(1, "{preface} \"satcom\" has to keep 4.0s, which is outside 5.0s to 30.0s")
    write_file("routes", "route,timer\na,3s\nb,4s\n")
    expect run_command("routes -", input: "route,delay\n") == refusal(
      1,
      "{preface} \"a\" has to keep 3.0s, and below it \"b\" has to keep 4.0s, which is longer",
    )
  })
}

test "a refusal names the routes at fault, wherever they are" with scenarios {
  preface = "no timers meet the rules: with too few records,"
  records = "route,delay\nc,1s\n"
  with_example(() => {
    write_file("routes", "route,timer\na,9s\nb,3s\nc,8s\nd,4s\ne,2s\n")
    expect run_command("routes - --min-records 1 --min 3.1s", input: records)
      == refusal(1, "{preface} \"b\" has to keep 3.0s, which is outside 3.1s to 30.0s")
    expect run_command("routes - --min-records 1", input: records) == refusal(
      1,
      "{preface} \"b\" has to keep 3.0s, and below it \"d\" has to keep 4.0s, which is longer",
    )
  })
}

test "a route with enough records doesn't get a timer if the kept ones break a rule"
    with scenarios {
  preface = "no timers meet the rules: with too few records,"
  records =
    "route,delay\n" + records_of("north", around(36, 2100.0, 0.3), 4) + records_of("sat", [2500], 1)
  with_example(() => {
    write_file("routes", "route,timer\nnorth,12s\nsat,4s\n")
    expect run_command("routes - --min 5s", input: records)
      == refusal(1, "{preface} \"sat\" has to keep 4.0s, which is outside 5.0s to 30.0s")
    write_file("routes", "route,timer\neast,3s\nnorth,12s\nsat,4s\n")
    expect run_command("routes -", input: "{records}east,900ms\n") == refusal(
      1,
      "{preface} \"east\" has to keep 3.0s, and below it \"sat\" has to keep 4.0s, which is longer",
    )
  })
}

// ---- The bound on growth ----

// The answers among 35 records that were made with a timer of 3s.
const cut_short: List<Int> = [
  1370, 1610, 1750, 1870, 1960, 2050, 2130, 2200, 2270, 2340, 2400, 2470, 2530, 2590, 2650, 2710,
  2780, 2840, 2900, 2970,
]

test "a short timer doubles, and doesn't leap to the maximum" with scenarios {
  expected = """
    route  records  failed  median  spread  before  after
    north       35      15  2.833s    0.32    3.0s   6.0s  extrapolated: longer than any recorded delay

    Expected setup time: 12.741s before, 3.562s after
    Dials that no route answers: 44.50% before, 3.71% after

    """
  expect_report("north,3.0s\n", records_of("north", cut_short, 15), expected)
}

test "a timer may grow to twice the longest from its route down" with scenarios {
  spare = [
    460, 540, 580, 620, 650, 680, 710, 730, 760, 780, 800, 820, 840, 860, 880, 900, 930, 950, 970,
    990,
  ]
  expected = """
    route  records  failed  median  spread  before  after
    north       40      35  3.157s    0.39    2.0s   6.0s  extrapolated: longer than any recorded delay
    south       35      15  2.833s    0.32    3.0s   6.0s  extrapolated: longer than any recorded delay
    spare       50      30  0.944s    0.32    1.0s   2.0s  extrapolated: longer than any recorded delay

    Expected setup time: 9.145s before, 3.650s after
    Dials that no route answers: 23.57% before, 0.08% after

    """
  records = records_of("north", cut_short[..5], 35)
    + records_of("south", cut_short, 15)
    + records_of("spare", spare, 30)
  expect_report("north,2.0s\nsouth,3.0s\nspare,1.0s\n", records, expected)
}

test "a minimum that more than doubles a timer is the bound instead" with scenarios {
  expected = """
    route  records  failed  median  spread  before  after
    north       35      15  2.833s    0.32    3.0s   8.0s  extrapolated: longer than any recorded delay

    Expected setup time: 12.741s before, 3.504s after
    Dials that no route answers: 44.50% before, 2.84% after

    """
  records = records_of("north", cut_short, 15)
  expect_report("north,3.0s\n", records, expected, "routes records --min 8s")
}

// ---- Instant answers ----

test "three false ringbacks in a hundred records don't stretch the timers" with scenarios {
  north = [
    0, 20, 100, 1030, 1160, 1240, 1300, 1350, 1390, 1420, 1460, 1490, 1510, 1540, 1570, 1590, 1620,
    1640, 1660, 1680, 1700, 1720, 1740, 1760, 1780, 1800, 1820, 1840, 1860, 1880, 1890, 1910, 1930,
    1950, 1970, 1980, 2000, 2020, 2040, 2060, 2070, 2090, 2110, 2130, 2140, 2160, 2180, 2200, 2220,
    2240, 2260, 2280, 2300, 2310, 2330, 2360, 2380, 2400, 2420, 2440, 2460, 2480, 2510, 2530, 2560,
    2580, 2610, 2630, 2660, 2690, 2720, 2740, 2780, 2810, 2840, 2880, 2910, 2950, 3000, 3040, 3090,
    3140, 3200, 3260, 3330, 3400, 3490, 3600, 3730, 3900, 4160, 4710,
  ]
  south = [
    0, 20, 100, 1220, 1370, 1470, 1530, 1590, 1640, 1680, 1720, 1760, 1790, 1820, 1850, 1880, 1910,
    1940, 1960, 1990, 2010, 2040, 2060, 2080, 2110, 2130, 2150, 2170, 2200, 2220, 2240, 2260, 2280,
    2300, 2320, 2340, 2370, 2390, 2410, 2430, 2450, 2470, 2490, 2510, 2530, 2560, 2580, 2600, 2620,
    2640, 2670, 2690, 2710, 2740, 2760, 2780, 2810, 2830, 2860, 2880, 2910, 2940, 2960, 2990, 3020,
    3050, 3080, 3110, 3140, 3170, 3210, 3240, 3280, 3320, 3360, 3400, 3440, 3490, 3540, 3590, 3650,
    3710, 3780, 3850, 3930, 4020, 4130, 4250, 4410, 4610, 4920, 5560,
  ]
  expected = """
    route  records  failed  median  spread  before  after
    north      100       8  2.201s    0.30    6.0s   4.6s
    south      100       8  2.607s    0.30    6.0s   4.6s

    Expected setup time: 2.842s before, 2.766s after
    Dials that no route answers: 0.64% before, 0.89% after

    """
  records = records_of("north", north, 8) + records_of("south", south, 8)
  expect_report("north,6.0s\nsouth,6.0s\n", records, expected)
}

test "a route whose answers are all within 0.1s has no curve, but is tuned" with scenarios {
  expected = """
    route  records  failed  median  spread  before  after
    loop        10       7       -       -    5.0s   1.0s
    edge        10       2  0.180s    0.39    5.0s   1.0s

    Expected setup time: 6.949s before, 2.864s after
    Dials that no route answers: 14.55% before, 14.55% after

    """
  records = records_of("loop", [0, 50, 100], 7)
    + records_of("edge", [100, 101, 120, 150, 180, 220, 260, 330], 2)
  expect_report("loop,5.0s\nedge,5.0s\n", records, expected, "routes records --min-records 10")
}

// ---- The cutoff, and answers past it ----

test "one answer past the timer doesn't change how thousands of failures are read" with scenarios {
  // A timer of 3s cuts off half the calls of a route whose median is 3s.
  var rng = random.new(1), records = "route,delay\n"
  for _ in 0..10_000 {
    ms = lognormal.draw_ms(edit rng, 3000.0, 0.4)
    records += if rng.chance(0.9) and ms <= 3000 { "a,{ms}ms\n" } else { "a,failed\n" }
  }

  stray = each("3.3s", "20s", "1700000000s")
  with_example(() => {
    write_file("routes", "route,timer\na,3s\n")
    clean = run_command("routes -", input: records).stdout.lines()[1].words().list()
    found = run_command("routes -", input: "{records}a,{stray}\n").stdout.lines()[1].words().list()
    expect clean[7] == "extrapolated:"
    expect found[4..8] == clean[4..8]  // The spread, both timers and the remark.
  })
}

test "one stray answer doesn't spoil the timer" with scenarios {
  expected = """
    route  records  failed  median  spread  before  after
    north      161      80  2.950s    0.39    3.0s   6.0s

    Expected setup time: 15.402s before, 4.301s after
    Dials that no route answers: 50.31% before, 7.28% after

    """
  records = records_of("north", around(160, 3000.0, 0.4)[..80] + [8000], 80)
  expect_report("north,3s\n", records, expected)
}

test "one stray answer doesn't hide that a timer is extrapolated" with scenarios {
  expected = """
    route  records  failed  median  spread  before  after
    north      261      89  2.581s    0.35    3.0s   6.0s  extrapolated: longer than all but 1 recorded delay

    Expected setup time: 9.038s before, 3.146s after
    Dials that no route answers: 34.48% before, 2.65% after

    """
  records = records_of("north", around(260, 2600.0, 0.35)[..171] + [9000], 89)
  expect_report("north,3s\n", records, expected)
}

test "it takes three answers past the timer to move the cutoff, or all of them" with scenarios {
  expected = """
    route  records  failed  median  spread  before  after
    two        112      55  2.929s    0.39    3.0s   6.0s
    three      113      55  2.333s    0.37    3.0s   5.9s
    all          3       1  4.249s    0.37    3.0s   5.9s  extrapolated: longer than any recorded delay

    Expected setup time: 10.468s before, 4.168s after
    Dials that no route answers: 27.26% before, 1.79% after

    """
  delays = around(110, 3000.0, 0.4)
  records = records_of("two", delays[..55] + [7000, 8000], 55)
    + records_of("three", delays[..55] + [7000, 8000, 9000], 55)
    + records_of("all", [3500, 4000], 1)
  expect_report("two,3s\nthree,3s\nall,3s\n", records, expected, "routes records --min-records 3")
}

// ---- Rejections and timeouts ----

test "a quick rejection doesn't cost a whole timer" with scenarios {
  north = [
    1010, 1210, 1330, 1430, 1510, 1590, 1650, 1720, 1780, 1840, 1890, 1950, 2010, 2060, 2110, 2170,
    2220, 2280, 2330, 2390, 2440, 2500, 2560, 2620, 2680, 2750, 2810, 2880, 2960, 3030, 3120, 3200,
    3300, 3400, 3510, 3640, 3780, 3940, 4130, 4370, 4690, 5160, 6200,
  ]
  south = [
    1290, 1560, 1740, 1880, 2000, 2110, 2220, 2320, 2410, 2510, 2610, 2700, 2800, 2900, 3000, 3110,
    3220, 3330, 3450, 3590, 3730, 3890, 4060, 4260, 4500, 4790, 5180, 5750, 6990,
  ]
  records = records_of("north", north, 0)
    + timed("north", "rejected", [
      170, 200, 220, 240, 260, 270, 290, 300, 320, 330, 350, 370, 400, 440, 520,
    ])
    + timed("north", "timeout", [12000, 12000])
    + records_of("south", south, 1)
    + timed("south", "rejected", [240, 290, 330, 360, 390, 420, 450, 490, 550, 660])
  expected = """
    route  records  failed  rejected  median  spread  before  after
    north       60      17        15  2.500s    0.39   12.0s   7.4s
    south       40      11        10  3.002s    0.39   12.0s   7.4s

    Expected setup time: 4.309s before, 4.151s after
    Dials that no route answers: 7.79% before, 8.06% after

    """
  expect_report("north,12.0s\nsouth,12.0s\n", records, expected)
}

test "a timeout at or past the cutoff is a bare failure" with scenarios {
  north = [
    1110, 1310, 1430, 1520, 1600, 1680, 1740, 1810, 1870, 1920, 1980, 2040, 2090, 2150, 2200, 2260,
    2310, 2370, 2430, 2490, 2550, 2620, 2680, 2750, 2830, 2910, 2990, 3090, 3190, 3300, 3440, 3590,
    3780,
  ]
  south = [
    1060, 1190, 1270, 1340, 1390, 1440, 1480, 1520, 1560, 1600, 1630, 1670, 1710, 1740, 1780, 1820,
    1860, 1900, 1940, 1980, 2030, 2080, 2130, 2190, 2260, 2330, 2420, 2540, 2720, 3060,
  ]
  records = records_of("north", north, 1)
    + timed("north", "timeout", [4000, 4000, 4012, 9000, 3600000, 4000, 4000])
    + records_of("south", south, 0)
    + timed("south", "timeout", [4000, 4003, 12000])
  expected = """
    route  records  failed  median  spread  before  after
    north       41       8  2.360s    0.33    4.0s   4.2s  extrapolated: longer than any recorded delay
    south       33       3  1.801s    0.25    4.0s   3.6s

    Expected setup time: 3.320s before, 3.313s after
    Dials that no route answers: 1.77% before, 1.69% after

    """
  expect_report("north,4.0s\nsouth,4.0s\n", records, expected)
}

test "routes with no curve repeat their rejections, and fail for their timeouts" with scenarios {
  records = timed("full", "rejected", List.filled(8, 200) + [5000, 5000])
    + records_of("echo", [50, 50, 50], 0)
    + timed("echo", "rejected", List.filled(4, 2500))
    + timed("echo", "timeout", [1000, 1000, 1000])
    + records_of("sparse", [1000, 1500, 2000, 2500], 1)
    + timed("sparse", "rejected", [400, 3500])
    + timed("sparse", "timeout", [500])
  expected = """
    route   records  failed  rejected  median  spread  before  after
    full         10      10        10       -       -    6.0s   3.0s  never answered
    echo         10       7         4       -       -    6.0s   3.0s
    sparse        8       4         2       -       -    3.0s   3.0s  kept: fewer than 10 records

    Expected setup time: 17.304s before, 14.406s after
    Dials that no route answers: 40.40% before, 40.40% after

    """
  expect_report(
    "full,6.0s\necho,6.0s\nsparse,3.0s\n",
    records,
    expected,
    "routes records --min-records 10",
  )
}

test "late rejections and very early timeouts don't bend the curve" with scenarios {
  late = [
    40, 80, 820, 940, 1010, 1070, 1110, 1150, 1190, 1230, 1260, 1290, 1320, 1350, 1380, 1410, 1440,
    1470, 1500, 1530, 1560, 1590, 1620, 1650, 1680, 1710, 1740, 1780, 1810, 1850, 1890, 1940, 1980,
    2030, 2090, 2150, 2220, 2300, 2400, 2540, 2730, 3130,
  ]
  backup = [
    1150, 1320, 1430, 1510, 1580, 1650, 1700, 1760, 1810, 1860, 1910, 1960, 2010, 2050, 2100, 2150,
    2200, 2250, 2300, 2360, 2410, 2470, 2540, 2600, 2670, 2750, 2840, 2940, 3060, 3200, 3380, 3650,
    4210,
  ]
  records = records_of("late", late, 0)
    + timed("late", "rejected", [
      3860, 4210, 4430, 4610, 4770, 4920, 5080, 5240, 5430, 5650, 5940, 6480,
    ])
    + timed("late", "timeout", [10000, 0, 900])
    + records_of("backup", backup, 3)
  expected = """
    route   records  failed  rejected  median  spread  before  after
    late         57      15        12  1.601s    0.29   10.0s   3.6s
    backup       36       3         0  2.199s    0.29   10.0s   3.6s

    Expected setup time: 3.409s before, 2.987s after
    Dials that no route answers: 1.91% before, 2.92% after

    """
  expect_report("late,10.0s\nbackup,10.0s\n", records, expected)
}

test "records from before and after a change of timer can be pooled" with scenarios {
  north = [
    1010, 1170, 1270, 1340, 1400, 1450, 1490, 1540, 1580, 1610, 1650, 1680, 1720, 1750, 1780, 1810,
    1840, 1870, 1900, 1920, 1950, 1980, 2010, 2030, 2060, 2090, 2110, 2140, 2170, 2190, 2220, 2250,
    2270, 2300, 2330, 2360, 2390, 2410, 2440, 2470, 2500, 2530, 2560, 2590, 2630, 2660, 2690, 2730,
    2760, 2800, 2830, 2870, 2910, 2950, 2990, 1230, 1480, 1640, 1780, 1900, 2010, 2120, 2230, 2340,
    2460, 2580, 2720, 2870, 3040, 3240, 3510, 3890, 4690,
  ]
  south = [
    1350, 1580, 1720, 1830, 1920, 2010, 2080, 2150, 2220, 2280, 2340, 2400, 2460, 2510, 2570, 2630,
    2680, 2740, 2800, 2850, 2910, 2970, 1660, 2040, 2310, 2540, 2770, 3000, 3250, 3540, 3900, 4400,
    5420,
  ]
  records = records_of("north", north, 0)
    + timed("north", "timeout", List.filled(25, 3000) + [5500, 5500])
    + records_of("south", south, 0)
    + timed("south", "timeout", List.filled(26, 3000) + [5500])
    + records_of("backup", backup_delays, 4)
  expected = """
    route   records  failed  median  spread  before  after
    north       100      27  2.393s    0.34    5.5s   5.0s
    south        60      27  3.097s    0.36    5.5s   5.0s
    backup       40       4  2.000s    0.25    5.5s   4.0s

    Expected setup time: 3.119s before, 3.106s after
    Dials that no route answers: 0.07% before, 0.12% after

    """
  expect_report("north,5.5s\nsouth,5.5s\nbackup,5.5s\n", records, expected)
}

// ---- No curve answers every call ----

test "a route with no failures doesn't have its timer raised for no gain" with scenarios {
  expected = """
    route  records  failed  median  spread  before  after
    north      100       0  2.000s    0.30   12.0s   4.9s
    south      100      10  2.000s    0.30   12.0s   4.4s

    Expected setup time: 2.232s before, 2.158s after
    Dials that no route answers: 0.10% before, 0.12% after

    """
  records = records_of("north", around(100, 2000.0, 0.3), 0)
    + records_of("south", around(90, 2000.0, 0.3), 10)
  expect_report("north,12s\nsouth,12s\n", records, expected)
}

test "a route that only fails by rejecting gets a short timer, under any maximum" with scenarios {
  expected = """
    route  records  failed  rejected  median  spread  before  after
    north       30      10        10  2.449s    0.20   12.0s   4.7s

    Expected setup time: 9.008s before, 8.655s after
    Dials that no route answers: 36.51% before, 36.55% after

    """
  (quick, slow) = ("north,2s\n".repeat(10), "north,3s\n".repeat(10))
  rejected = "north,rejected 0.3s\n".repeat(10)
  expect_report("north,12s\n", quick + slow + rejected, expected)
  expect_report("north,12s\n", rejected + slow + quick, expected, "routes records --max 4.7s")
}

// ---- Poor fits ----

test "two clusters of delays don't get a timer between them" with scenarios {
  delays = [
    920, 1010, 1050, 1090, 1110, 1140, 1160, 1180, 1200, 1210, 1230, 1240, 1260, 1270, 1290, 1300,
    1310, 1320, 1340, 1350, 1360, 1370, 1380, 1390, 1400, 1420, 1430, 1440, 1450, 1460, 1470, 1480,
    1490, 1510, 1520, 1530, 1540, 1550, 1560, 1580, 1590, 1600, 1610, 1630, 1640, 1660, 1670, 1690,
    1700, 1720, 1730, 1750, 1770, 1790, 1810, 1830, 1860, 1880, 1910, 1940, 1980, 2020, 2070, 2140,
    2240, 2440, 5100, 5480, 5700, 5870, 6010, 6140, 6250, 6350, 6450, 6550, 6640, 6730, 6820, 6910,
    7000, 7090, 7180, 7280, 7380, 7480, 7600, 7710, 7840, 7990, 8150, 8340, 8590, 8940, 9610,
  ]
  expected = """
    route  records  failed  median  spread  before  after
    east       100       5  2.502s    0.78   12.0s   2.3s  poor fit: tuned from its records
    west       100       5  2.502s    0.78   12.0s   2.3s  poor fit: tuned from its records
    south      100       5  2.502s    0.78   12.0s   2.3s  poor fit: tuned from its records

    Expected setup time: 3.856s before, 3.202s after
    Dials that no route answers: 0.01% before, 4.29% after

    """
  records = ["east", "west", "south"].map(route => records_of(route, delays, 5)).join("")
  expect_report("east,12.0s\nwest,12.0s\nsouth,12.0s\n", records, expected)
}

test "a small cluster of slow answers isn't cut off" with scenarios {
  expected = """
    route  records  failed  median  spread  before  after
    north     1000      10  1.543s    0.36   10.0s   6.0s  poor fit: tuned from its records

    Expected setup time: 1.860s before, 1.820s after
    Dials that no route answers: 1.00% before, 1.00% after

    """
  records = records_of("north", around(970, 1500.0, 0.3) + List.filled(20, 6000), 10)
  expect_report("north,10s\n", records, expected)
}

test "five slow answers can make a poor fit, and four can't" with scenarios {
  expected = """
    route  records  failed  median  spread  before  after
    five       311       6  1.534s    0.35   10.0s   3.3s  poor fit: tuned from its records
    four       310       6  1.528s    0.34   10.0s   3.3s

    Expected setup time: 1.841s before, 1.706s after
    Dials that no route answers: 0.04% before, 0.12% after

    """
  records = records_of("five", around(300, 1500.0, 0.3) + List.filled(5, 6000), 6)
    + records_of("four", around(300, 1500.0, 0.3) + List.filled(4, 6000), 6)
  expect_report("five,10s\nfour,10s\n", records, expected)
}

test "delays in whole seconds are a poor fit, and follow the curve past the cutoff" with scenarios {
  delays = List.filled(6, 1000) + List.filled(54, 2000) + List.filled(60, 3000)
  expected = """
    route  records  failed  median  spread  before  after
    whole      200      80  2.900s    0.36    3.0s   6.0s  extrapolated: longer than any recorded delay; poor fit: tuned from its records

    Expected setup time: 11.117s before, 3.365s after
    Dials that no route answers: 40.00% before, 2.18% after

    """
  expect_report("whole,3.0s\n", records_of("whole", delays, 80), expected)
}

test "a poor fit's early timeouts hand their weight to its slow cluster" with scenarios {
  mixed = [
    1050, 1120, 1160, 1190, 1220, 1240, 1250, 1270, 1290, 1300, 1310, 1330, 1340, 1350, 1360, 1370,
    1380, 1390, 1400, 1410, 1420, 1440, 1450, 1460, 1470, 1470, 1480, 1490, 1510, 1520, 1530, 1540,
    1550, 1560, 1570, 1580, 1590, 1600, 1610, 1630, 1640, 1650, 1670, 1680, 1700, 1710, 1730, 1750,
    1770, 1790, 1820, 1850, 1890, 1940, 2000, 2140, 1110, 1200, 1260, 1300, 1330, 1360, 1390, 1420,
    1450, 1470, 1500, 1530, 1560, 1580, 1620, 1650, 1690, 1730, 1790, 1870, 2020, 5970, 6350, 6600,
    6810, 7000, 7200, 7430, 7710, 8210,
  ]
  records = records_of("mixed", mixed, 0)
    + timed("mixed", "rejected", [180, 210, 240, 250, 270, 290, 310, 330, 350, 380, 420, 500])
    + timed("mixed", "timeout", List.filled(28, 2500) + [12000, 12000])
    + records_of("backup", backup_delays, 4)
  expected = """
    route   records  failed  rejected  median  spread  before  after
    mixed       128      42        12  2.076s    0.55   12.0s   3.2s  poor fit: tuned from its records
    backup       40       4         0  2.000s    0.25   12.0s   3.2s

    Expected setup time: 4.024s before, 3.450s after
    Dials that no route answers: 1.49% before, 4.99% after

    """
  expect_report("mixed,12.0s\nbackup,12.0s\n", records, expected)
}

test "past its reach, a poor fit follows its curve and its later rejections" with scenarios {
  split = [
    650, 680, 700, 710, 720, 730, 740, 750, 760, 760, 770, 780, 780, 790, 800, 800, 810, 820, 820,
    830, 840, 850, 860, 870, 880, 890, 900, 920, 940, 990, 2420, 2540, 2610, 2660, 2700, 2740, 2770,
    2800, 2830, 2860, 2890, 2910, 2940, 2960, 2990, 3010, 3040, 3060, 3090, 3120, 3150, 3180, 3210,
    3240, 3280, 3330, 3380, 3440, 3540, 3710, 4100, 4500,
  ]
  records = records_of("split", split, 0)
    + timed("split", "rejected", List.filled(6, 300) + [6000])
    + timed("split", "timeout", List.filled(12, 4000) + [600])
  expected = """
    route  records  failed  rejected  median  spread  before  after
    split       82      20         7  2.003s    0.82    8.0s  16.0s  extrapolated: longer than any recorded delay; poor fit: tuned from its records

    Expected setup time: 6.009s before, 5.299s after
    Dials that no route answers: 13.21% before, 9.97% after

    """
  expect_report("split,8.0s\n", records, expected, "routes records --redial 20s")
}

test "a timer doesn't rest on a handful of records that were made with a long one" with scenarios {
  expected = """
    route  records  failed  median  spread  before  after
    north     1010     676  2.998s    0.40   12.0s  13.1s  extrapolated: longer than any recorded delay

    Expected setup time: 3.271s before, 3.270s after
    Dials that no route answers: 0.12% before, 0.11% after

    """
  records = records_of("north", around(1000, 3000.0, 0.4)[..324], 0)
    + "north,timeout 2.5s\n".repeat(676)
    + records_of("north", around(10, 3000.0, 0.4), 0)
  expect_report("north,12s\n", records, expected)
}

// ---- Ties, and what mustn't settle them ----

// A poor fit that answers every call. With a redial of 1s, a timer of 1s is as fast as any longer.
fn tied_records() -> Text {
  records_of("solo", List.filled(60, 1000) + List.filled(81, 5700), 0)
}

test "a tie doesn't send a timer past its cutoff" with scenarios {
  expected = """
    route  records  failed  median  spread  before  after
    solo       141       0  2.718s    0.86   20.0s   1.0s  poor fit: tuned from its records

    Expected setup time: 3.700s before, 3.700s after
    Dials that no route answers: 0.00% before, 57.45% after

    """
  expect_report("solo,20.0s\n", tied_records(), expected, "routes records --redial 1s")
}

test "the order of the records doesn't change the timer" with scenarios {
  (quick, slow) = ("north,2s\n".repeat(10), "north,3s\n".repeat(10))
  rejected = "north,rejected 0.3s\n".repeat(10)
  with_example(() => {
    write_file("routes", "route,timer\nnorth,12s\n")
    expect run_command("routes -", input: "route,delay\n{slow}{quick}{rejected}")
      == run_command("routes -", input: "route,delay\n{quick}{slow}{rejected}")
  })
}

test "a limit that rules out no chosen timer moves none, behind many quick routes" with scenarios {
  (quick_routes, rejections, slow_ms, last_ms) = each((8, 5, 6000, 2000), (6, 1, 4000, 8000))
  var routes_file = "route,timer\n", records = "route,delay\n"
  for at in 0..quick_routes {
    routes_file += "r{at},12s\n"
    records += records_of("r{at}", List.filled(60, 1000) + List.filled(40, 300), 0)
    records += timed("r{at}", "rejected", List.filled(rejections, 300))
  }

  records += records_of("slow", List.filled(15, 2000) + List.filled(15, slow_ms), 30)
  records += records_of("last", List.filled(15, 1000) + List.filled(15, last_ms), 30)
  with_example(() => {
    write_file("routes", routes_file + "slow,12s\nlast,12s\n")
    write_file("records", records)
    usual = run_command("routes records")
    timers = usual.stdout.lines()[1..quick_routes + 3].map(row => "{row.words().list()[7]}")
    expect run_command("routes records --max {timers[0]}") == usual
    expect run_command("routes records --min {timers[timers.size - 1]}") == usual
  })
}

// ---- The minimum gain ----

// Two routes whose best timers save a little under 0.026s over timers of 7s.
fn steady_records() -> Text {
  north = [
    990, 1160, 1260, 1340, 1410, 1470, 1530, 1580, 1620, 1670, 1720, 1760, 1800, 1840, 1890, 1930,
    1970, 2010, 2050, 2090, 2140, 2180, 2220, 2270, 2310, 2360, 2410, 2460, 2510, 2570, 2630, 2690,
    2750, 2820, 2900, 2980, 3070, 3170, 3290, 3430, 3600, 3830, 4170, 4880,
  ]
  south = [
    1350, 1600, 1750, 1860, 1960, 2050, 2140, 2210, 2290, 2360, 2440, 2510, 2580, 2650, 2720, 2790,
    2860, 2940, 3010, 3090, 3180, 3260, 3360, 3450, 3560, 3670, 3800, 3940, 4100, 4280, 4520, 4820,
    5270, 6220,
  ]
  records_of("north", north, 0)
    + timed("north", "rejected", List.filled(4, 300))
    + timed("north", "timeout", [7000, 7000])
    + records_of("south", south, 0)
    + timed("south", "rejected", List.filled(3, 400))
    + timed("south", "timeout", [7000, 7000, 7000])
}

test "a saving under the minimum gain changes no timer" with scenarios {
  expected = """
    route  records  failed  rejected  median  spread  before  after
    north       50       6         4  2.201s    0.35    7.0s   7.0s
    south       40       6         3  2.919s    0.35    7.0s   7.0s

    Expected setup time: 2.972s before, 2.972s after
    Dials that no route answers: 1.80% before, 1.80% after
    No change: the best timers would save only 0.026s.

    """
  command = "routes records --min-gain {each("0.05s", "26ms", "9223372036854775807ms")}"
  expect_report("north,7.0s\nsouth,7.0s\n", steady_records(), expected, command)
}

test "a saving over the minimum gain gets the best timers" with scenarios {
  expected = """
    route  records  failed  rejected  median  spread  before  after
    north       50       6         4  2.201s    0.35    7.0s   5.9s
    south       40       6         3  2.919s    0.35    7.0s   5.9s

    Expected setup time: 2.972s before, 2.947s after
    Dials that no route answers: 1.80% before, 1.99% after

    """
  command = "routes records --min-gain {each("10ms", "25ms")}"
  expect_report("north,7.0s\nsouth,7.0s\n", steady_records(), expected, command)
}

test "a dead route's wait that's exactly the minimum gain is saved" with scenarios {
  // The second route answers every call within 1s, so the saving is what the first timer loses.
  records =
    records_of("dead", [], 30) + records_of("live", List.filled(90, 200) + List.filled(70, 900), 0)
  with_example(() => {
    write_file("records", "route,delay\n{records}")
    for ms in 100..=2000 by 100 {
      write_file("routes", "route,timer\ndead,{1000 + ms}ms\nlive,1s\n")
      expect run_command("routes records --min-gain {ms}ms") == run_command("routes records")
      expect run_command("routes records --min-gain {ms + 1}ms").stdout
        .ends_with("would save only {(F64(ms) / 1000.0).to_fixed(3)}s.\n")
    }
  })
}

test "best timers that are the current ones are no change, unless the minimum is 0s"
    with scenarios {
  solo = [
    1030, 1190, 1280, 1360, 1420, 1470, 1520, 1570, 1610, 1650, 1700, 1740, 1780, 1820, 1860, 1900,
    1940, 1980, 2020, 2060, 2110, 2150, 2200, 2250, 2300, 2360, 2420, 2480, 2550, 2630, 2720, 2820,
    2950, 3120, 3360, 3870,
  ]
  usual = """
    route  records  failed  median  spread  before  after
    solo        40       4  2.006s    0.30    4.5s   4.5s

    Expected setup time: 3.699s before, 3.699s after
    Dials that no route answers: 10.00% before, 10.00% after

    """
  (min_gain, ending) =
    each(("0s", ""), ("1ms", "No change: the best timers would save only 0.000s.\n"))
  expect_report(
    "solo,4.5s\n",
    records_of("solo", solo, 4),
    usual + ending,
    "routes records --min-gain {min_gain}",
  )
}

test "with no change, a poor fit and a kept route have their usual remarks" with scenarios {
  north = [
    820, 980, 1080, 1160, 1230, 1290, 1350, 1400, 1450, 1500, 1550, 1600, 1640, 1690, 1740, 1780,
    1830, 1880, 1930, 1980, 2030, 2080, 2130, 2180, 2240, 2300, 2370, 2430, 2500, 2580, 2660, 2750,
    2850, 2960, 3100, 3250, 3440, 3690, 4080, 4900,
  ]
  south = [
    900, 950, 980, 1000, 1020, 1040, 1050, 1070, 1080, 1090, 1110, 1120, 1140, 1150, 1170, 1190,
    1210, 1230, 1270, 1340, 3730, 3850, 3920, 3970, 4010, 4050, 4090, 4120, 4150, 4180, 4220, 4250,
    4280, 4320, 4350, 4390, 4440, 4500, 4580, 4720,
  ]
  expected = """
    route  records  failed  median  spread  before  after
    north       40       0  1.999s    0.39    6.0s   6.0s
    south       42       2  2.276s    0.71    5.0s   5.0s  poor fit: tuned from its records
    spare        4       1       -       -    3.0s   3.0s  kept: fewer than 30 records

    Expected setup time: 2.336s before, 2.336s after
    Dials that no route answers: 0.05% before, 0.05% after
    No change: the best timers would save only 0.009s.

    """
  records = records_of("north", north, 0)
    + records_of("south", south, 2)
    + records_of("spare", [1800, 2100, 2400], 1)
  expect_report(
    "north,6.0s\nsouth,5.0s\nspare,3.0s\n",
    records,
    expected,
    "routes records --min-gain 0.2s",
  )
}

test "a timer that's held back isn't called extrapolated" with scenarios {
  delays = List.filled(6, 1000) + List.filled(54, 2000) + List.filled(60, 3000)
  expected = """
    route  records  failed  median  spread  before  after
    whole      200      80  2.900s    0.36    3.0s   3.0s  poor fit: tuned from its records

    Expected setup time: 11.117s before, 11.117s after
    Dials that no route answers: 40.00% before, 40.00% after
    No change: the best timers would save only 7.751s.

    """
  expect_report(
    "whole,3.0s\n",
    records_of("whole", delays, 80),
    expected,
    "routes records --min-gain 8s",
  )
}

test "the minimum gain does nothing if the setup times are unknown" with scenarios {
  expected = """
    route  records  failed  median  spread  before  after
    dead        30      30       -       -    5.0s   1.0s  never answered

    Expected setup time: unknown before, unknown after
    Dials that no route answers: 100.00% before, 100.00% after
    By these records, no route would answer within any timers that are allowed.

    """
  expect_report("dead,5.0s\n", records_of("dead", [], 30), expected, "routes records --min-gain 5s")
}

test "current timers that break the limits or the order change, for any gain" with scenarios {
  (routes, limits) = each(
    ("north,7s\nsouth,7s\n", "--max 6.9s"),
    ("north,7s\nsouth,7s\n", "--max 2s"),
    ("north,7s\nsouth,7s\n", "--min 7.1s"),
    ("north,5.9s\nsouth,6s\n", "--max 30s"),
  )
  with_example(() => {
    write_file("routes", "route,timer\n{routes}")
    write_file("records", "route,delay\n{steady_records()}")
    usual = run_command("routes records {limits}")
    expect usual.exit_code == 0
    expect run_command("routes records {limits} --min-gain 60s") == usual
  })
}

test "timers that increase down the order change, to save less than the minimum" with scenarios {
  expected = """
    route  records  failed  median  spread  before  after
    north       50       5  2.006s    0.30    4.5s   3.9s
    south       50       5  2.005s    0.30    4.6s   3.9s

    Expected setup time: 2.691s before, 2.665s after
    Dials that no route answers: 1.00% before, 1.19% after

    """
  delays = around(45, 2000.0, 0.3)
  records = records_of("north", delays, 5) + records_of("south", delays, 5)
  expect_report("north,4.5s\nsouth,4.6s\n", records, expected, "routes records --min-gain 1s")
}
