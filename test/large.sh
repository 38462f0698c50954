#!/bin/sh
# Tunes 200 routes from a million piped records, and one each of instant answers and of two clusters.
# Then checks the printed timers against the rules.
set -e

awk 'BEGIN {
  print "route,timer"
  print "loop,20s"
  print "split,20s"
  for (route = 0; route < 200; route++) print "r" route ",20s"
  print "sparse,2.5s"
}' > routes.csv

awk 'BEGIN {
  srand(1)
  print "route,delay"
  for (i = 0; i < 1000000; i++) {
    route = i % 200
    normal = sqrt(-2 * log(1 - rand())) * cos(6.283185307 * rand())
    delay = (2 + route % 5) * exp(0.4 * normal)
    if (rand() < 0.15 || delay > 20) print "r" route ",failed"
    else printf "r%d,%.3fs\n", route, delay
  }
  for (i = 0; i < 200000; i++) {
    print "loop," (i % 10 ? "failed" : i % 101 "ms")
    print "split," (i % 3 ? 1200 : 6700) + i % 601 "ms"
  }
}' | "$PROGRAM" routes.csv - --min 2s --max 15s > report.txt

awk '
  function check(holds, rule) { if (!holds) { print rule ": " $0; wrong = 1 } }
  BEGIN { above = 15 }
  /^(r[0-9]+|loop|split|sparse) / {
    check($7 ~ /^[0-9]+\.[0-9]s$/, "not whole tenths")
    check(2 <= $7 + 0 && $7 + 0 <= above, "out of range or order")
    above = $7 + 0
    routes++
  }
  /^r[0-9]+ / {
    ratio = $4 / (2 + substr($1, 2) % 5)
    check($2 == 5000 && 0.95 < ratio && ratio < 1.05, "wrong count or median")
    check($0 !~ /poor fit/, "a good fit is called poor")
  }
  /^loop / { check($4 == "-" && NF == 7, "fitted or remarked on") }
  /^split / { check($0 ~ /poor fit: tuned from its records$/, "not a poor fit") }
  /^sparse / { check($7 == "2.5s" && $8 == "kept:", "not kept") }
  /^Expected setup time:/ { is_faster = $6 + 0 < $4 + 0 }
  END { check(routes == 203 && is_faster, "routes are missing, or no faster"); exit wrong }
' report.txt
