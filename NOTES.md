# Notes

## Open questions
- **What if a kept timer breaks another rule?** A route with too few records keeps its timer, but that timer may be outside the limits, or longer than a kept timer above it. No answer then meets the spec, so the command names the routes, prints no timers and exits with 1.
- **What does a call cost when no route answers it?** If it cost nothing, the shortest timers would always win, by dropping every call. So the caller redials after a pause (`--redial`), and the setup time runs until a route answers.
- **What is a failure?** The records give it no time. It's taken as silence until the route's current timer ran out, so it may be a call that would have been answered later. A route that rejects calls at once is therefore costed as if it had used its whole timer.

## Rules that must always hold
1. Every timer I'm given is a whole number of tenths of a second, within my minimum and maximum.
2. No route gets a longer timer than a route above it.
3. A route with too few records keeps its timer, and the report tells me so.
4. A delay such as "2.35s" is read as exactly that many milliseconds, and text that isn't a delay is rejected.
5. No other timers that meet rules 1 to 3 set up calls faster, going by the fitted delays.
6. I'm only refused timers when none could meet rules 1 to 3.
7. Dropping calls never counts as setting them up quickly.

## Other rules
- Current timers, `--min` and `--max` have to be whole tenths above zero too. Others are rejected, and not rounded.
- A bad row stops the run with its line number. That includes a blank delay, a route listed twice, and a record for a route that isn't listed.
- A header that names a used column twice is rejected, whatever spaces are around the names. Other columns may share a name.
- Route names and the word `failed` are case-sensitive. Spaces around a cell are ignored.
- A delay needs its unit, and a digit on each side of any point. Only seconds may have a point, and digits past the third have to be zeros.
- Failures count toward the minimum of records.
- A route that keeps its timer isn't fitted. The expected times take it to repeat its records and one more failure, so a route with no records counts as never answering.
- A route with enough records and no answers gets the same timer as the route below it, or the minimum if it's last.
- A route's failures count as silence until its current timer, or until its longest delay if that's later. For this, its longest 1% of delays are left out, rounding down. The fit counts any answer after that time as a failure, though the `failed` column doesn't.
- The fit counts a delay under 50 ms as 50 ms. The spread is at least 0.5 divided by the square root of the number of answers, so equal delays can be fitted.
- Of equally good timers for a route, the shortest is chosen. They're judged by the calls that reach that route, however few those are.
- A timer is marked `extrapolated` only if it has grown, and is longer than at least 99% of the delays recorded for its route.
- If no route is expected to answer, the setup time is printed as `unknown`.
- The new timers can be slower than current ones that break the limits or the order, and the report then says so.
