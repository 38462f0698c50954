# Reviews

## 2027-01-07, of b1fa125
No bug found.

### What I tried
- 8,500 random networks of up to three routes, against a separate program written from README.md and NOTES.md that tries all timers. They mixed clusters, instant answers, rounded delays, rejections, early timeouts and changed timers. The fits, `poor fit`, the setup times, the best timers and `--min-gain` all agreed.
- 5,900 networks with whole-second delays, of which 1,077 had a tie. Each tie went as NOTES.md says.
- 90,000 odd routes, and 7,800 networks with a `--max` of a day or more. There was no panic, NaN or slow run.
- 4,200 simulated networks, to judge the new timers by the true delays. That led to the first question below.
- Odd files: a BOM, CR and CRLF, blank lines, stray quotes, a last row cut short, a second header, control characters in names, delays of 0 and 2^63 - 1 ms, a folder, and the program's own report. Also wrong and huge options, and a full or closed output.
- 30 million records of 10,000 routes: 4 to 5s and 735 MB, or 8 to 10s and 865 MB with rejections and timeouts of all lengths.

### For the owner to decide
These all follow README.md or NOTES.md, but could hurt a user. Below, "n delays around m" are the n evenly spaced quantiles of a lognormal with median m. Options are the defaults unless they're given.

1. **Should a small cluster of slow answers be cut off with no remark?** One route at 10s has 970 delays around 1.5s (spread 0.3), 20 of `6s` and 10 `failed`. The report gives 5.0s with no remark, and says that setup goes from 1.845s to 1.800s, and unanswered dials from 1.00% to 1.05%. Replaying those same records gives 1.860s to 2.033s, and 1% to 3%, so the change is for the worse. `poor fit` needs a gap of over 0.05, however many records there are. With 30 of `6s` it's marked, and gets 6.0s.
2. **Should a timer rest on a handful of records?** One route at 12s has 1,000 delays around 3s (spread 0.4), with those over 2.5s recorded as `timeout 2.5s`, and 10 more around 3s made with the 12s timer. The curve is right, but the row says `poor fit` and gets 5.8s, with 3.181s and 0.00% both before and after. In truth setup goes from 3.253s to 3.883s, and unanswered dials from 0.03% to 5%. README.md warns of the remark, but not of the worse timer.
3. **Should bare failures that span a change of timer go unremarked?** Two routes at 12s each have 1,000 delays around 3s (spread 0.4). The first has the same 1,000 again, with those over 2.5s as `failed`. Both get 5.6s with no remark, and the report says 7.093s to 5.286s. In truth it's 3.250s to 3.419s. README.md warns of this, and with `timeout 2.5s` the forecast is right.
4. **Should a route that never answered have its timer cut?** One route at 2s with 100 of `timeout 2s` gets 1.0s, and "no route would answer within any timers that are allowed". The records say nothing past 2s. If the timer was just too short, each retuning keeps it so.
5. **Should `--min-gain` keep timers that break the order or the limits?** This is the open question in NOTES.md. Two routes at 4.5s and 4.6s, each with 90 delays around 2s (spread 0.3) and 10 `failed`, both go to 4.0s under `--min-gain 1s`, to save 0.024s. That seems right by SPEC.md, but the report doesn't say why the option was passed over.

## 2027-01-07, of 9559eb5
One small bug found. I looked where the review above didn't.

### Bug: the order of the records changes the timers
The routes file has `a,12s`, and the options are the defaults. The records for `a` are 10 of `2s`, then 10 of `3s`, then 10 of `rejected 0.3s`. Run it again with the `3s` rows before the `2s` rows.

- **The right answer** is the same timer both times. The records are the same, and no rule depends on their order. NOTES.md says that of equally good timers the shortest is chosen, and rule 5 says that no others are faster, so at most one of the two can be right.
- **The program** gives 13.2s for the first order and 12.7s for the second. Every other figure is the same, with 7.650s both before and after.

With `2.5s` and `3.5s`, one order changes the switch to 11.6s and the other leaves it at 12.0s. Shuffling the records changed the report for 380 of 12,000 random networks, and moved a timer by up to 1.4s. A limit that rules out none of the chosen timers can do the same. Setting `--max` to the longest of them moved a timer in 302 of those networks, by up to 2.8s, and setting `--min` to the shortest did so in 14.

In the cases that I read, the setup time was the same to three places. So the harm is a report that can't be repeated from a re-sorted export, and a needless change to a switch. `--min-gain 1ms` holds back the first example's change.

### What else I tried
- In those 12,000 networks of up to ten routes, the new timers were never forecast to be slower than the current ones, no figure was negative, and routes that never answered got the timers that NOTES.md says.
- 500 networks of 4 to 12 routes, built from known curves, against a separate search. The timers were within a tenth of the best, and the setup times within 0.04%.
- 900 simulated networks, each retuned ten times from its own new timers, with bare failures, timeouts or pooled records. The typical one stayed within 0.4% of the best setup time. The worst stayed about 39% slower, since a working route that began at 2s was cut to 1.0s as `never answered` and never recovered. That's question 4 above.
- 770,000 routes with lopsided counts, up to two million to one, and times at or beside the cutoff. Newton's method always converged.
- A link, slow pipes, a closed standard input, swapped files, UTF-16 and Latin-1, line numbers after quoted line breaks, routes named `failed` and `route`, a name that imitates the `No change` line, and repeated or empty options.
- A 4.5 GB file took 4 to 6s, 200,000 routes took 9s, and 3 million records of nearly dead routes with early timeouts took 8s. One route with answers of `150ms` and `11900ms` among 100,000 timeouts took 25s under `--max 999999999s --redial 3600s`, and I stopped it after four minutes under `--redial 999999s`. I don't count that as real input, and with a `--max` of a day it takes 0.3s.

### For the owner to decide
These follow README.md or NOTES.md, but could hurt a user. The wording and the numbers go on from the list above.

6. **Should a route with no silent failures have its timer raised for no gain?** Two routes are at 12s. The first has 100 delays around 2s (spread 0.3), all under 4.4s. The second has 90 such delays and 10 `failed`. The first goes to 21.5s, marked `extrapolated`, with 2.091s both before and after. With one `failed` added it gets 4.9s. If that carrier ever goes silent, every caller waits 21.5s before the failover. A kept route is forecast with one more failure than it had, but a fitted one is taken never to fail.
7. **Should one stray answer move the cutoff of a route with under 100 answers?** One route at 3s has 160 delays around 3s (spread 0.4), with those over 3s as `failed`. It gets 6.0s, and unanswered dials go from 50% to 6.70%. Add one record of `8s`, and it gets 4.0s with no remark, a median of 2.217s, and 56.62% to 50.53%. That one record is over 1% of the answers, so all 80 failures are taken to have waited 8s. With 400 delays, or with `timeout 3s`, the timer stays 6.0s.
