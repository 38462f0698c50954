# Reviews

## 2027-01-07, of b1fa125
No bug found.

### What I tried
- 8,500 random networks of up to three routes, against a separate program written from README.md and NOTES.md that tries all timers. They mixed clusters, instant answers, rounded delays, rejections, early timeouts and changed timers. The fits, `poor fit`, the setup times, the best timers and `--min-gain` all agreed.
- 5,900 networks with whole-second delays, of which 1,077 had a tie. Each tie went as NOTES.md says.
- 90,000 odd routes, and 7,800 networks with a `--max` of a day or more. There was no panic, NaN or slow run.
- 4,200 simulated networks, to judge the new timers by the true delays. That led to the first question below.
- Odd files: a BOM, CR and CRLF, blank lines, stray quotes, a last row cut short, a second header, control characters in names, delays of 0 and 2^63 - 1 ms, a folder, and the program's own report. Also wrong and huge options, and a full or closed output.
- 30 million records of 10,000 routes: 4 to 5s and 735 MB, or 8 to 10s and 865 MB with rejections and timeouts of all lengths.

### For the owner to decide
These all follow README.md or NOTES.md, but could hurt a user. Below, "n delays around m" are the n evenly spaced quantiles of a lognormal with median m. Options are the defaults unless they're given.

1. **Should a small cluster of slow answers be cut off with no remark?** One route at 10s has 970 delays around 1.5s (spread 0.3), 20 of `6s` and 10 `failed`. The report gives 5.0s with no remark, and says that setup goes from 1.845s to 1.800s, and unanswered dials from 1.00% to 1.05%. Replaying those same records gives 1.860s to 2.033s, and 1% to 3%, so the change is for the worse. `poor fit` needs a gap of over 0.05, however many records there are. With 30 of `6s` it's marked, and gets 6.0s.
2. **Should a timer rest on a handful of records?** One route at 12s has 1,000 delays around 3s (spread 0.4), with those over 2.5s recorded as `timeout 2.5s`, and 10 more around 3s made with the 12s timer. The curve is right, but the row says `poor fit` and gets 5.8s, with 3.181s and 0.00% both before and after. In truth setup goes from 3.253s to 3.883s, and unanswered dials from 0.03% to 5%. README.md warns of the remark, but not of the worse timer.
3. **Should bare failures that span a change of timer go unremarked?** Two routes at 12s each have 1,000 delays around 3s (spread 0.4). The first has the same 1,000 again, with those over 2.5s as `failed`. Both get 5.6s with no remark, and the report says 7.093s to 5.286s. In truth it's 3.250s to 3.419s. README.md warns of this, and with `timeout 2.5s` the forecast is right.
4. **Should a route that never answered have its timer cut?** One route at 2s with 100 of `timeout 2s` gets 1.0s, and "no route would answer within any timers that are allowed". The records say nothing past 2s. If the timer was just too short, each retuning keeps it so.
5. **Should `--min-gain` keep timers that break the order or the limits?** This is the open question in NOTES.md. Two routes at 4.5s and 4.6s, each with 90 delays around 2s (spread 0.3) and 10 `failed`, both go to 4.0s under `--min-gain 1s`, to save 0.024s. That seems right by SPEC.md, but the report doesn't say why the option was passed over.
