# Failover Timer Tuner

Fits each route's post-dial delays from call records, and chooses the failover timers that minimise the expected time to set up a call.

## Running it
`stet build` writes the program to tmp/main.

    $ tmp/main examples/routes.csv examples/records.csv
    route     records  failed  rejected  median  spread  before  after
    northtel      120      16         8  2.151s    0.34   12.0s   4.9s
    bluewave       60      15         3  2.743s    0.34   12.0s   4.9s
    citylink       40       9         0  3.249s    0.24    4.0s   4.9s  extrapolated: longer than any recorded delay
    satcom          6       1         0       -       -    4.0s   4.0s  kept: fewer than 30 records

    Expected setup time: 3.299s before, 2.800s after
    Dials that no route answers: 0.17% before, 0.07% after

Both files are CSV in UTF-8 with a header, and other columns are ignored.
- The routes have the columns `route` and `timer`: each route's current timer, in priority order.
- The records have the columns `route` and `delay`, with a row for each attempt. Give `-` to read them from standard input.

| `delay` | Meaning |
|-|-|
| `2.35s` or `2350ms` | An answer after that time. |
| `rejected 0.3s` | A refusal after that time, such as congestion, and the call went on to the next route. |
| `timeout 3s` | Silence until that time, when the switch or the caller gave up. |
| `failed` | A bare failure, which is taken as silence until the route's *cutoff*, normally its current timer. |

The report's `failed` column counts the last three. If any record is a rejection, the column `rejected` counts those again by themselves.

- Only a route's bare failures need to have been made with one timer. They can't show a change of timer, so bare failures that span one can give a poor timer with no remark. With `timeout`, you can pool records from before and after a change.
- Record a refusal that ends the call, such as busy, as an answer.
- Rejections that come too late for a short timer are recorded as timeouts, so they're undercounted.
- A route that's marked `never answered` has its timer cut. Its timer may just have been too short, and only records made with a longer one can show that.

| Option | Default | Meaning |
|-|-|-|
| `--min`, `--max` | `1s`, `30s` | The shortest and the longest timer allowed. |
| `--min-records` | `30` | A route with fewer records keeps its timer. |
| `--redial` | `10s` | How long a caller takes to dial again when no route answers. Raise it to drop fewer calls. |
| `--min-gain` | `0s` | The least saving that's worth a change of timers. It takes any delay, such as `0.05s` or `10ms`. |

The *saving* is the whole network's expected setup time before, less the one with the best timers, and isn't rounded. If it's less than `--min-gain`, the report repeats the current timers and their figures, exits with 0, and ends with a line such as:

    No change: the best timers would save only 0.026s.

The option does nothing if it's `0s`, if either setup time would be `unknown`, or if the current timers are outside the limits or increase down the order.

It exits with 1 if the timers that have to be kept are outside the limits or increase down the order, with 2 for a wrong option or input, and with 3 if output was lost. A closed pipe ends it quietly with 141.

## How it chooses
Each route is taken to answer some share of its calls after a lognormal delay, independently of the other routes. Newton's method finds the likeliest fit, allowing for failures that were only answers too late for the current timer. `median` is the fitted median delay, and `spread` is the standard deviation of the delay's logarithm.

The cutoff moves past the current timer only if over 1% of the curve's delays are longer, and those are at least three or all of them. It's then the 99th percentile of the curve's delays.

An answer within 0.1s, such as a false ringback, is *instant*. The curve is fitted without those records, so `median` and `spread` describe the other answers. The route is taken to answer that share of its calls at their recorded delays, and the curve gives the rest.

The curve is fitted without the rejections too. The route is taken to reject that share of its calls, and each costs its recorded time or the timer, whichever is shorter. A timeout at or past the cutoff is a bare failure. An *early* one, before the cutoff, says only that no answer had come by then, so the fit allows that it might have come at any later time, or never.

No curve is taken to answer every call. If it's fitted to n records, which leaves out instant answers and rejections, it answers at most n / (n + 1) of those calls, however long the timer. That holds in judging the fit, in both forecasts and in choosing timers. `median` and `spread` stay as fitted.

A route is marked `poor fit` if either of these holds at some whole tenth up to its *reach*:
- The weighted share of its records answered by then differs from the fitted chance by more than 0.05, and by more than 1.5 divided by the square root of its number of records. That number is first divided by the weight that an answer at exactly that time would have.
- At least five of its answers came later but within its reach, and their weighted share of its records is over five times the fitted chance of an answer in that span.

It's then taken to repeat its weighted records up to its reach. Calls that are neither answered nor rejected by then go on as the fitted route's do, including its later rejections. Two clusters of delays can cause this remark, even if the slow one is small. So can delays that were rounded to whole seconds, which then give a rougher timer, and now and then so can chance.

The reach is the shortest early timeout that fewer than three records outlasted by over 0.1s, or the cutoff if there's none. Each record's weight starts at 1. From the shortest up, each early timeout before the reach hands its whole weight, in equal parts, to the records that waited longer.

An attempt that's neither answered nor rejected costs its whole timer. A caller whom no route answers redials from the top, and the setup time includes that. The search finds the least expected setup time among all timers that follow the rules. A timer marked `extrapolated` relies on the fitted curve past the end of the records, so tune again once you have records made with it.

In one run, a route's timer may be at most twice the longest current timer among that route and those below it, or `--min` if that's longer. The search chooses the fastest timers within those bounds. So a timer that's far too short takes several rounds to grow, each with fresh records.

The same records in any order give the same report. A tighter `--min` or `--max` that allows the chosen timers moves none of them.

Thirty million records of 10,000 routes take about 4 seconds and 750 MB. With rejections and timeouts they take about twice as long and 850 MB, or three times if callers give up at all sorts of times.

## What's proved, and what's tested
Proved about delays and timers:
- A delay is read as exactly its milliseconds. All other text is rejected, as are parts of a millisecond and delays of 2^63 ms or more.
- A delay is accepted as a timer exactly if it's a whole number of tenths above zero, and it isn't rounded.
- A timer is printed as exactly its length, with one digit after the point, and reads back as itself.

Proved about the files, from their text on:
- The routes are those of the routes file, in its order, each with its own timer.
- Each record is counted once, for the route that it names, as its own kind and with exactly its time. So a rejection is never read as an answer. None is dropped.
- Valid CSV is accepted, if it has each of the two columns once and every row is valid. The routes file also needs at least one route, and none twice.
- A file that lacks one of its two columns, or has one twice, is rejected.

Proved about tuning:
- Every chosen timer is a whole number of tenths of a second, within the minimum and the maximum.
- No route gets a longer timer than a route above it.
- A route with too few records keeps its timer.
- Tuning is refused only if no timers could meet the three rules above, and it then finds routes that are really at fault.
- No timer is more than twice the longest current timer from its route down, unless it's the minimum. That never causes a refusal.
- A route's rejections never change its curve, though they count toward the records that it needs to get one.
- The order of a route's records never changes its curve, the judgment of its fit, or what it's forecast to do, even in the last bit.
- Tuning always ends. The proof doesn't say how soon.

Proved about the report:
- It's about the routes that were read. Its timers follow the rules above on whole tenths, limits, order, kept routes and growth, with or without `--min-gain`.
- A run that succeeds prints the report and nothing else on standard output. If reading or tuning fails, it prints nothing there.
- It gives the timers that the search chose, unless `--min-gain` holds them back. That option has no effect on the search.
- A saving of `--min-gain` or more is never held back. Nothing is held back if the option is `0s` or a setup time is unknown.
- A report whose closing remark is `No change` changes no timer.
- Each route has one row, in order, with its own name, counts, current timer and new timer. There's a `rejected` column exactly if some record is a rejection.
- A row says `kept` exactly if the route has too few records. Any other says `never answered` exactly if none of its records is an answer, or else `extrapolated` exactly if its timer has grown and is longer than at least 99% of its recorded delays.
- A row that's neither `kept` nor `never answered` says `poor fit` exactly if tuning judged its fit to be poor. That judgment is only tested.

It isn't proved that the search's timers are the fastest, or that the setup times before and after are right. So the proof about `--min-gain` takes the saving as the program works it out.

The proofs start from the parsed options and the files' text, and stop at the cells that are handed to the library that lines up the table. They rely on the claims of Stet's own libraries, including what counts as CSV, and suppose that memory doesn't run out.

Only tested:
- The fit: against known distributions and a plainly written likelihood, with and without early timeouts, for convergence over sweeps of inputs, that a few answers past the timer barely move it, that one or two of them don't move the cutoff unless they're all there are, and that instant answers only take their own share of the calls.
- Which routes fit poorly, by either measure, and what each route is forecast to do, against a plain version that hands on each timeout's weight and tries every tenth.
- That a shorter timer never drops five or more recorded answers that are over five times the share it's forecast to drop, on routes with no early timeouts.
- That the evenly spaced quantiles of one curve aren't called a poor fit, however few of them were made with a long timer.
- That no curve is forecast to answer every call.
- That the forecasts never count a rejection as an answer, or as longer than it took.
- The expected setup times before and after, against simulated calls, and that dropping calls doesn't count as fast.
- That no timers within the rules and the bound on growth are faster than those that the search chose, by the report's forecasts, to one part in a billion, and that no timer could be shortened without losing answers. Both are checked by trying all timers on small networks.
- That the same records in any order go on to give the same timers and the same report.
- That setting `--max` to the longest chosen timer, or `--min` to the shortest, moves no timer.
- That a saving under `--min-gain` is held back whenever the current timers are allowed, and that rounding doesn't hold back one of exactly `--min-gain`.
- Parsing the options, their defaults, opening the files, that the command refuses nothing else, the exit codes, and the messages with their line numbers and route names.
- The table's other headings and its layout, its `median` and `spread`, the words after `extrapolated`, and the figures and other words in the lines below it.

Checked at run time: that Newton's method converged. The program panics if it didn't, so that could still turn away valid input, though no such input is known. It's proved that nothing else panics, from reading the files to printing the report.
