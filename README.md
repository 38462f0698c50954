# Failover Timer Tuner

Fits each route's post-dial delays from call records, and chooses the failover timers that minimise the expected time to set up a call.

## Running it
`stet build` writes the program to tmp/main.

    $ tmp/main examples/routes.csv examples/records.csv
    route     records  failed  median  spread  before  after
    northtel      120      16  2.138s    0.34   12.0s   4.4s
    bluewave       60      15  2.704s    0.34   12.0s   4.4s
    citylink       40       9  3.249s    0.24    4.0s   4.4s  extrapolated: longer than any recorded delay
    satcom          6       1       -       -    4.0s   4.0s  kept: fewer than 30 records

    Expected setup time: 4.414s before, 3.213s after
    Dials that no route answers: 0.21% before, 0.18% after

Both files are CSV with a header, and other columns are ignored.
- The routes have the columns `route` and `timer`: each route's current timer, in priority order.
- The records have the columns `route` and `delay`, with a row for each attempt. The delay is written as `2.35s` or `2350ms`, or is `failed`. Give `-` to read them from standard input.

| Option | Default | Meaning |
|-|-|-|
| `--min`, `--max` | `1s`, `30s` | The shortest and the longest timer allowed. |
| `--min-records` | `30` | A route with fewer records keeps its timer. |
| `--redial` | `10s` | How long a caller takes to dial again when no route answers. Raise it to drop fewer calls. |

It exits with 1 if the timers that have to be kept are outside the limits or increase down the order, with 2 for a wrong option or input, and with 3 if output was lost.

## How it chooses
Each route is taken to answer some share of its calls after a lognormal delay, independently of the other routes. Newton's method finds the likeliest fit, allowing for failures that were only answers too late for the current timer. `median` is the fitted median delay, and `spread` is the standard deviation of the delay's logarithm.

An unanswered attempt costs its whole timer. A caller whom no route answers redials from the top, and the setup time includes that. The search finds the least expected setup time among all timers that follow the rules. A timer marked `extrapolated` relies on the fitted curve past the end of the records, so tune again once you have records made with it.

Thirty million records of 10,000 routes take about 3 seconds and 750 MB.

## What's proved, and what's tested
Proved, whenever tuning finishes:
- Every chosen timer is a whole number of tenths of a second, within the minimum and the maximum.
- No route gets a longer timer than a route above it.
- A route with too few records keeps its timer.
- Tuning is refused only if no timers could meet those three rules.

It's also proved that a delay is read as exactly its milliseconds, and that all other text is rejected, as are parts of a millisecond and delays of 2^63 ms or more.

Only tested:
- The fit: against known distributions and a plainly written likelihood, and for convergence over a sweep of inputs.
- The expected setup time, against simulated calls, and that no allowed timers are faster, against trying them all on small networks.
- Reading the files and the options, counting each route's records, and printing the report, including its note on a kept timer.

Checked at run time: that Newton's method converged, and that the search found a timer for each route. The program panics if not.
