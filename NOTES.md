# Notes

## Open questions
None.

## Rules that must always hold
1. Every timer I'm given is a whole number of tenths of a second, within my minimum and maximum.
2. No route gets a longer timer than a route above it.
3. A route with too few records keeps its timer, and the report tells me so.
4. A delay such as "2.35s" is read as exactly that many milliseconds, and text that isn't a delay is rejected.
5. No other timers that meet rules 1 to 3 and 9 set up calls faster, going by the forecasts that the report uses, unless it says `No change`.
6. I'm only refused timers when none could meet rules 1 to 3.
7. Dropping calls never counts as setting them up quickly.
8. A row says `poor fit` exactly when its records contradict its curve, by either measure in README.md.
9. No timer more than doubles the longest current timer from its route down, unless my minimum forces it. This never gets me refused.
10. A rejection never counts as an answer, never costs longer than it took, and never bends its route's curve.
11. Each record is counted once, as its own kind, with exactly its time.
12. A saving of `--min-gain` or more is never held back.
13. A report that says `No change` changes no timer.
14. The same records in any order give the same report.
15. No curve is forecast to answer every call.
16. Setting `--max` to the longest chosen timer, or `--min` to the shortest, moves no timer.

## Other rules
- Current timers, `--min` and `--max` have to be whole tenths above zero too. Others are rejected, and not rounded.
- A bad row stops the run with its line number. That includes a blank delay, a route listed twice, and a record for a route that isn't listed.
- A header that names a used column twice is rejected, whatever spaces are around the names. Other columns may share a name.
- Route names and the words `failed`, `rejected` and `timeout` are case-sensitive. Spaces around a cell are ignored, but exactly one goes between a word and its time.
- A delay needs its unit, and a digit on each side of any point. Only seconds may have a point, and digits past the third have to be zeros.
- Failures count toward the minimum of records, and so do rejections and timeouts.
- Rejections and timeouts aren't answers or recorded delays, so they don't move the cutoff or decide `extrapolated`.
- If kept timers are outside the limits or increase down the order, the command names the routes, prints no timers and exits with 1.
- A call that no route answers is redialed after `--redial`, and its setup time runs until a route answers.
- A bare `failed` is silence until its route's cutoff, so it may be a call that would have been answered later.
- A timeout at or past its route's cutoff is a bare `failed`, so it too waits only until the cutoff.
- A route that keeps its timer isn't fitted. The expected times take it to repeat its records and one more bare failure, so a route with no records counts as never answering.
- On a route with no curve, every timeout is a bare failure, however short it was.
- A route with enough records and no answers gets the same timer as the route below it, or the minimum if it's last.
- A route's cutoff is its current timer. It's the 99th percentile of its delays if over 1% of them are longer, and those are at least three or all of them. The fit takes any answer after that time as a failure too, though the `failed` column doesn't.
- Instant answers are left out of the curve and the cutoff. Everywhere else they count as records, answers and recorded delays.
- A route whose answers are all instant is tuned, but is forecast as a kept route is, and shows `-` for `median` and `spread`.
- Every timeout is among the n records that cap a curve's share, even one of no length.
- The spread is at least 0.5 divided by the square root of the number of answers in the curve, so equal delays can be fitted.
- Both measures of a poor fit start at 0.1s, so instant answers never count toward the five later ones.
- Up to its reach, a poorly fitted route repeats its records with no extra failure, in both forecasts. If they're all answered or rejected by then, no call is left for its curve. An answer or a rejection past its reach counts as a call that's still waiting there.
- For the weights and the reach, an answer or a rejection waited for its recorded time, even if that's past the cutoff.
- A row that's both extrapolated and a poor fit has the two remarks in that order, with `; ` between them.
- Of equally good timers for a route, the shortest is chosen. They're judged by the calls that reach that route, however few those are. So that rounding can't settle a tie, the search takes each failover to save a nanosecond, which the report leaves out.
- A timer is marked `extrapolated` only if it has grown, and is longer than at least 99% of the delays recorded for its route.
- If no route is expected to answer, the setup time is printed as `unknown`.
- The new timers can be slower than current ones that break the limits or the order, and the report then says so.
- `--min-gain` never keeps current timers that break the limits or the order. The report is then the one without the option.
- A saving that falls short of `--min-gain` by under a trillionth of the setup time before counts as reaching it, since that's only rounding. Best timers that are the current ones always save exactly nothing.
- The saving that's printed is rounded, so it can read the same as `--min-gain`. It's never negative.
