# Notes

## Open questions
- **What if a kept timer breaks another rule?** A route with too few records keeps its timer, but that timer may be outside the limits, or longer than a kept timer above it. No answer then meets the spec, so the command names the routes, prints no timers and exits with 1.
- **What does a call cost when no route answers it?** If it cost nothing, the shortest timers would always win, by dropping every call. So the caller redials after a pause (`--redial`), and the setup time runs until a route answers.
- **What is a failure?** The records give it no time. It's taken as silence until the route's current timer ran out, so it may be a call that would have been answered later. A route that rejects calls at once is therefore costed as if it had used its whole timer.

## Rules that must always hold
1. Every timer I'm given is a whole number of tenths of a second, within my minimum and maximum.
2. No route gets a longer timer than a route above it.
3. A route with too few records keeps its timer, and the report tells me so.
4. A delay such as "2.35s" is read as exactly that many milliseconds, and text that isn't a delay is rejected.
5. No other timers that meet rules 1 to 3 set up calls faster, going by the fitted delays.
6. I'm only refused timers when none could meet rules 1 to 3.
7. Dropping calls never counts as setting them up quickly.
