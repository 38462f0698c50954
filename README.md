# Failover Timer Tuner

A voice switch tries its carrier routes in priority order. The time from dialing until a route answers is its *post-dial delay*. Each route has a *failover timer*, which is how long the switch waits for that answer before it tries the next route. If a timer is too short, good calls get abandoned. If it's too long, callers sit in silence.

This command reads your current timers and your call records, and prints the timers that set up calls fastest on average. It changes nothing on the switch.

## Running it
Build the program, and then give it a file of routes and a file of call records:

    $ stet build
    $ tmp/main examples/routes.csv examples/records.csv
    route     records  failed  rejected  median  spread  before  after
    northtel      120      16         8  2.151s    0.34   12.0s   4.9s
    bluewave       60      15         3  2.743s    0.34   12.0s   4.9s
    citylink       40       9         0  3.249s    0.24    4.0s   4.9s  extrapolated: longer than any recorded delay
    satcom          6       1         0       -       -    4.0s   4.0s  kept: fewer than 30 records

    Expected setup time: 3.299s before, 2.800s after
    Dials that no route answers: 0.17% before, 0.07% after

The `after` column has the timers to set. Here they would save the average caller half a second.

### The two files
Both files are CSV in UTF-8 with a header, and other columns are ignored.
- The routes file has the columns `route` and `timer`. It gives each route's current timer, such as `12s` or `4.5s`, in priority order.
- The records file has the columns `route` and `delay`, with a row for each attempt on a route. Give `-` for its name to read it from standard input.

| `delay` | What it records |
|-|-|
| `2.35s` or `2350ms` | The route answered after that time. Only these count as *recorded delays*. |
| `rejected 0.3s` | The route refused the call after that time, as for congestion, and the call went on to the next route. |
| `timeout 3s` | The route was silent until that time, when the switch or the caller gave up. |
| `failed` | The attempt failed, and its time wasn't recorded. This *bare failure* is normally taken as silence until the route's current timer ran out. |

Record a refusal that ends the call, such as busy, as an answer. A rejection that comes too late for a short timer is recorded as a timeout, so those are undercounted.

Use `timeout` in place of `failed` if you can, since you can then pool records from before and after a change of timer. A route's bare failures all need to have been made with one timer. If they span a change, they can give a poor timer with no warning.

### Options
| Option | Default | What it sets |
|-|-|-|
| `--min`, `--max` | `1s`, `30s` | These are the shortest and the longest timer allowed. |
| `--min-records` | `30` | A route with fewer records than this keeps its timer. |
| `--redial` | `10s` | This is how long a caller takes to dial again when no route answers. Raise it to drop fewer calls. |
| `--min-gain` | `0s` | This is the least saving in setup time that's worth a change of timers. It takes any delay, such as `0.05s` or `10ms`. |

Current timers, `--min` and `--max` have to be whole tenths of a second above zero. Others are rejected, and not rounded.

## Reading the report
| Column | What it shows |
|-|-|
| `records` | This counts all the route's attempts, whether or not they were answered. |
| `failed` | This counts its rejections, timeouts and bare failures. |
| `rejected` | This counts its rejections again by themselves. The column is only there if some record is a rejection. |
| `median` | Half of the route's answers are estimated to come within this time. |
| `spread` | This says how much its delays vary. At 0.34, about two thirds of them are within a factor of 1.4 of the median. |
| `before`, `after` | These are its current timer and its new one. |

`median` and `spread` come from a *curve* that's fitted to the route's delays, leaving out any answers within 0.1s. They're `-` for a route that has no curve, because it has too few records or no answer that took longer.

A row may end with a remark. If it's both `extrapolated` and a `poor fit`, it has the two in that order, with `; ` between them.

| Remark | What it means | What to do |
|-|-|-|
| `kept` | The route has too few records, so it keeps its timer. No route above it can get a shorter one, and none below it a longer one. | Collect more records, or lower `--min-records`. |
| `never answered` | None of its records is an answer. It gets the same timer as the route below it, or the minimum if it's last. | Check that the route works before you cut its timer. That may just have been too short, which only records made with a longer one can show. |
| `extrapolated` | Its timer has grown, and is longer than at least 99% of its recorded delays. So the timer relies on the curve past the end of the records. | Set the timer, and tune again once you have records made with it. |
| `poor fit` | Its records contradict its curve, so it was tuned from the records themselves as far as they go. | Use the timer, but don't rely on `median` or `spread`. Look for two clusters of delays, even if the slow one is small. If the delays were rounded to whole seconds, finer ones will give a finer timer. Now and then the cause is only chance. |

The *expected setup time* is the mean time from dialing until some route answers. A caller whom no route answers dials again from the top, and the setup time includes that. It's `unknown` if no route is expected to answer. The next line says how many dials go through every route unanswered. That share can rise even as the setup time falls, so raise `--redial` if it's too high for you.

The report may end with one of these lines:

| Last line | What it means, and what to do |
|-|-|
| `No change: the best timers would save only 0.026s.` | The saving is less than `--min-gain`, so the report repeats the current timers and their figures. Leave the switch as it is. |
| `The current timers are faster, but break the limits or increase down the order.` | The new timers are only the fastest that follow the rules below. Widen `--min` and `--max`, or consider another order of routes. |
| `By these records, no route would answer within any timers that are allowed.` | Check the records and `--max` before you change any timer. |

The *saving* is the expected setup time before, less the one with the best timers, and isn't rounded. `--min-gain` does nothing if it's `0s`, if either setup time would be `unknown`, or if the current timers are outside the limits or increase down the order.

### Exit codes
The command exits with 0 once it has printed a report, even one that says `No change`. If the timers that have to be kept are outside the limits or increase down the order, it names those routes, prints no timers and exits with 1. Change those timers or the limits, or lower `--min-records`.

It exits with 2 for a wrong option or input, and with 3 if output was lost. A closed pipe ends it quietly with 141.

## The rules that timers follow
- Every timer is a whole number of tenths of a second, from `--min` to `--max`.
- No route gets a longer timer than a route above it.
- A route with too few records keeps its timer.
- In one run, a route's timer may grow to at most twice the longest current timer among that route and those below it, or to `--min` if that's longer. So a timer that's far too short takes several rounds to grow, each with fresh records.

The search finds the least expected setup time among all timers that follow these rules. The same records in any order give the same report. A tighter `--min` or `--max` that allows the chosen timers moves none of them.

Thirty million records of 10,000 routes take about 4 seconds and 750 MB. With rejections and timeouts they take about twice as long and 850 MB, or three times as long if callers give up at all sorts of times.

## How routes are forecast
You don't need this section to tune a switch. Each route is taken to treat calls independently of the others, and an attempt that's neither answered nor rejected costs its whole timer.

### The cutoff
A route's *cutoff* is how long its bare failures are taken to have waited. It's normally the route's current timer, but enough longer answers show that the records were made with a longer one. So the cutoff is the 99th percentile of the route's recorded delays if over 1% of them are longer than the timer, and those are at least three or all of them. Answers within 0.1s are left out of that count.

A timeout at or past the cutoff is treated as a bare failure. One that's before the cutoff is *early*.

### The curve
A route is taken to answer some share of its calls after a lognormal delay, and never to answer the rest. `median` is that delay's median, and `spread` is the standard deviation of its logarithm. Newton's method finds the likeliest curve, and each kind of record has its own part in that.
- A bare failure may be a call that would have been answered after the cutoff. The fit takes an answer past the cutoff as a bare failure too, though the `failed` column doesn't.
- An early timeout says only that no answer had come by then, so the answer might have come at any later time, or never.
- An answer within 0.1s, such as a false ringback, is *instant*, and is left out of the curve. The route is taken to answer that share of its calls at their recorded delays. Instant answers still count as records, answers and recorded delays.
- A rejection is left out of the curve too. The route is taken to reject that share of its calls, and each costs its recorded time or the timer, whichever is shorter.

No curve is taken to answer every call. If it's fitted to n records, which leaves out instant answers and rejections, it answers at most n / (n + 1) of those calls, however long the timer. That holds in judging the fit, in both forecasts and in choosing timers, and doesn't change `median` or `spread`.

### Poor fits
The records can only be compared with the curve for as long as enough of them waited. A route's *reach* is its shortest early timeout that fewer than three records outlasted by over 0.1s, or its cutoff if there's none.

An early timeout doesn't show how its call would have ended, so the records are weighted. Each one's *weight* starts at 1. From the shortest up, each early timeout before the reach hands its whole weight, in equal parts, to the records that waited longer.

A route is a `poor fit` if either of these measures holds at some whole tenth up to its reach:
- The weighted share of its records answered by then differs from the fitted chance by more than 0.05, and by more than 1.5 divided by the square root of its number of records. That number is first divided by the weight that an answer at exactly that time would have.
- At least five of its answers came later but within its reach, and their weighted share of its records is over five times the fitted chance of an answer in that span.

Such a route is taken to repeat its weighted records up to its reach. Calls that are neither answered nor rejected by then go on as the fitted route's do, including its later rejections.

## What's proved, and what's tested
A proof covers every input, and a test only the inputs that it tries. `stet prove` checks the proofs, and `stet test --scripts` runs the tests.

### Proved
These are proved about delays and timers:
- A delay is read as exactly its milliseconds. All other text is rejected, as are parts of a millisecond and delays of 2^63 ms or more.
- A delay is accepted as a timer exactly if it's a whole number of tenths above zero, and it isn't rounded.
- A timer is printed as exactly its length, with one digit after the point, and reads back as itself.

These are proved about the files, from their text on:
- The routes are those of the routes file, in its order, each with its own timer.
- Each record is counted once, for the route that it names, as its own kind and with exactly its time. So a rejection is never read as an answer. None is dropped.
- Valid CSV is accepted, if it has each of the two columns once and every row is valid. The routes file also needs at least one route, and none twice.
- A file that lacks one of its two columns, or has one twice, is rejected.

These are proved about tuning:
- Every chosen timer is a whole number of tenths of a second, within the minimum and the maximum.
- No route gets a longer timer than a route above it.
- A route with too few records keeps its timer.
- Tuning is refused only if no timers could meet the three rules above, and it then finds routes that are really at fault.
- No timer is more than twice the longest current timer from its route down, unless it's the minimum. That never causes a refusal.
- A route's rejections never change its curve, though they count toward the records that it needs to get one.
- The order of a route's records never changes its curve, the judgment of its fit, or what it's forecast to do, even in the last bit.
- Tuning always ends. The proof doesn't say how soon.

These are proved about the report:
- It's about the routes that were read. Its timers follow the rules above on whole tenths, limits, order, kept routes and growth, with or without `--min-gain`.
- A run that succeeds prints the report and nothing else on standard output. If reading or tuning fails, it prints nothing there.
- It gives the timers that the search chose, unless `--min-gain` holds them back. That option has no effect on the search.
- A saving of `--min-gain` or more is never held back. Nothing is held back if the option is `0s` or a setup time is unknown.
- A report whose closing remark is `No change` changes no timer.
- Each route has one row, in order, with its own name, counts, current timer and new timer. There's a `rejected` column exactly if some record is a rejection.
- A row says `kept` exactly if the route has too few records. Any other says `never answered` exactly if none of its records is an answer, or else `extrapolated` exactly if its timer has grown and is longer than at least 99% of its recorded delays.
- A row that's neither `kept` nor `never answered` says `poor fit` exactly if tuning judged its fit to be poor. That judgment is only tested.

It isn't proved that the search's timers are the fastest, or that the setup times before and after are right. So the proof about `--min-gain` takes the saving as the program works it out.

The proofs start from the parsed options and the files' text, and stop at the cells that are handed to the library that lines up the table. They rely on the claims of Stet's own libraries, including what counts as CSV, and suppose that memory doesn't run out.

### Only tested
- The fit is tested against known distributions and a plainly written likelihood, with and without early timeouts, and for convergence over sweeps of inputs.
- A few answers past the timer barely move the fit, and one or two don't move the cutoff unless they're all there are. Instant answers only take their own share of the calls.
- Which routes fit poorly, by either measure, and what each route is forecast to do, are compared with a plain version that hands on each timeout's weight and tries every tenth.
- On routes with no early timeouts, a shorter timer never drops five or more recorded answers that are over five times the share it's forecast to drop.
- The evenly spaced quantiles of one curve aren't called a poor fit, however few of them were made with a long timer.
- No curve is forecast to answer every call.
- The forecasts never count a rejection as an answer, or as longer than it took.
- The expected setup times before and after match simulated calls, and dropping calls doesn't count as fast.
- No timers that follow the rules are faster than those that the search chose, by the report's forecasts, to one part in a billion. No timer could be shortened without losing answers. Both are checked by trying all timers on small networks.
- The same records in any order go on to give the same timers and the same report.
- Setting `--max` to the longest chosen timer, or `--min` to the shortest, moves no timer.
- A saving under `--min-gain` is held back whenever the current timers are allowed, and rounding doesn't hold back one of exactly `--min-gain`.
- Tests cover parsing the options, their defaults, opening the files, the exit codes, and the messages with their line numbers and route names. They also check that the command refuses nothing else.
- Tests cover the table's other headings and its layout, its `median` and `spread`, the words after `extrapolated`, and the figures and other words in the lines below it.

### Checked on every run
The program checks that Newton's method converged, and panics if it didn't. That could still turn away valid input, though no such input is known. It's proved that nothing else panics, from reading the files to printing the report.
