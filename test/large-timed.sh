#!/bin/sh
# Tunes 200 routes from a million piped records with rejections and timeouts, under a huge maximum.
# Half the calls had a timer of about 3s, and callers give up on others at any time. Two more routes
# have two clusters of delays, and only rejections.
set -e

awk 'BEGIN {
  print "route,timer"
  print "full,20s"
  print "split,20s"
  for (route = 0; route < 200; route++) print "r" route ",20s"
}' > routes.csv

# Chance can make a true curve a poor fit, so the records mustn't depend on which awk draws them. In
# place of rand(), this has the Park-Miller generator, whose products are exact in a double.
awk 'function uniform() {
  state = state * 48271 % 2147483647
  return state / 2147483647
}
BEGIN {
  state = 1
  print "route,delay"
  for (i = 0; i < 1000000; i++) {
    route = i % 200
    radius = sqrt(-2 * log(uniform()))
    normal = radius * cos(6.283185307 * uniform())
    delay = (2 + route % 3) * exp(0.4 * normal)
    limit = uniform() < 0.5 ? 2.99 + 0.02 * uniform() : 1 + 24 * uniform()
    if (int(i / 200) % 4 == 0) printf "r%d,rejected %.3fs\n", route, 0.1 + 0.4 * uniform()
    else if (uniform() < 0.1 || delay > limit) printf "r%d,timeout %.3fs\n", route, limit
    else printf "r%d,%.3fs\n", route, delay
  }
  for (i = 0; i < 200000; i++) {
    print "full,rejected " i % 30011 "ms"
    if (i % 5 == 0) print "split,rejected " 200 + i % 301 "ms"
    else if (i % 6 == 0) print "split,timeout " 2995 + i % 11 "ms"
    else print "split," (i % 3 ? 1200 : 6700) + i % 601 "ms"
  }
}' | "$PROGRAM" routes.csv - --max 900000000s > report.txt

awk '
  function check(holds, rule) { if (!holds) { print rule ": " $0; wrong = 1 } }
  BEGIN { above = 40 }
  /^(r[0-9]+|full|split) / {
    check($8 ~ /^[0-9]+\.[0-9]s$/, "not whole tenths")
    check(1 <= $8 + 0 && $8 + 0 <= above, "out of range or order")
    above = $8 + 0
    routes++
  }
  /^r[0-9]+ / {
    ratio = $5 / (2 + substr($1, 2) % 3)
    check($2 == 5000 && $4 == 1250 && 0.95 < ratio && ratio < 1.05, "wrong count or median")

    # Chance gives r111 five answers past 7.3s, which weigh seven times what its curve expects.
    check(($0 ~ /poor fit/) == ($1 == "r111"), "the fit is misjudged")
  }
  /^full / { check($3 == 200000 && $4 == 200000 && $0 ~ /never answered$/, "not all rejected") }
  /^split / { check($0 ~ /poor fit: tuned from its records$/, "not a poor fit") }
  /^Expected setup time:/ { is_faster = $6 + 0 < $4 + 0 }
  END { check(routes == 202 && is_faster, "routes are missing, or no faster"); exit wrong }
' report.txt
