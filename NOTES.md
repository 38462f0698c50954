# Notes

## Open questions
None.

## Rules that must always hold
1. Every timer I'm given is a whole number of tenths of a second, within my minimum and maximum.
2. No route gets a longer timer than a route above it.
3. A route with too few records keeps its timer, and the report tells me so.
4. I'm only refused timers when none could meet rules 1 to 3.
5. No timer more than doubles the longest current timer from its route down, unless my minimum forces it.
6. No other timers that meet rules 1 to 3 and 5 set up calls faster, going by the forecasts that the report uses, unless it says `No change`. It then changes no timer, and the saving that it holds back is less than `--min-gain`.
7. Dropping calls never counts as setting them up quickly.
8. A row says `poor fit` exactly when its records contradict its curve, by either measure in README.md.
9. No curve is forecast to answer every call.
10. A rejection never counts as an answer, never costs longer than it took, and never bends its route's curve.
11. Each record is counted once, as its own kind, with exactly its milliseconds. Text that isn't a delay is rejected.
12. The same records in any order give the same report.
13. Setting `--max` to the longest chosen timer, or `--min` to the shortest, moves no timer.

## Other rules
- A bad row stops the run with its line number. That includes a blank delay, a route listed twice, and a record for a route that isn't listed.
- Spaces around a cell or a column's name are ignored, but exactly one goes between a word and its time. Columns that aren't used may share a name.
- Route names and the words `failed`, `rejected` and `timeout` are case-sensitive.
- A delay needs its unit, and a digit on each side of any point. Only seconds may have a point, and digits past the third have to be zeros.
- A route with no curve is forecast to repeat its records and one more bare failure, so one with no records counts as never answering. Each of its timeouts is a bare failure, however short it was. A route whose answers are all instant is tuned by that forecast.
- Every timeout is among the n records that cap a curve's share, even one of no length.
- The spread is at least 0.5 divided by the square root of the number of answers in the curve, so equal delays can be fitted.
- Both measures of a poor fit start at 0.1s, so instant answers never count toward the five later ones.
- A poor fit repeats its records with no extra failure, so if they're all answered or rejected by its reach, no call is left for its curve. An answer or a rejection past its reach counts as a call that's still waiting there.
- For the weights and the reach, an answer or a rejection waited for its recorded time, even if that's past the cutoff.
- Of equally good timers for a route, the shortest is chosen. They're judged by the calls that reach that route, however few those are. So that rounding can't settle a tie, the search takes each failover to save a nanosecond, which the report leaves out.
- A saving that falls short of `--min-gain` by under a trillionth of the setup time before counts as reaching it, since that's only rounding. Best timers that are the current ones save exactly nothing. The saving that's printed is rounded, so it can read the same as `--min-gain`, and it's never negative.
