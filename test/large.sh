#!/bin/sh
# Tunes 200 routes from a million piped records, and one each of instant answers and of two clusters.
# Then checks the printed timers against the rules.
set -e

awk 'BEGIN {
  print "route,timer"
  print "loop,20s"
  print "split,20s"
  for (route = 0; route < 200; route++) print "r" route ",20s"
  print "sparse,2.5s"
}' > routes.csv

awk 'BEGIN {
  srand(1)
  print "route,delay"
  for (i = 0; i < 1000000; i++) {
    route = i % 200
    normal = sqrt(-2 * log(1 - rand())) * cos(6.283185307 * rand())
    delay = (2 + route % 5) * exp(0.4 * normal)
    if (rand() < 0.15 || delay > 20) print "r" route ",failed"
    else printf "r%d,%.3fs\n", route, delay
  }
  for (i = 0; i < 200000; i++) {
    print "loop," (i % 10 ? "failed" : i % 101 "ms")
    print "split," (i % 3 ? 1200 : 6700) + i % 601 "ms"
  }
}' | tee records.csv | "$PROGRAM" routes.csv - --min 2s --max 15s > report.txt

# Among so many routes, chance can give one five late answers where its curve expects under one.
# This lists those, from a fit of its own that matches the moments of a lognormal cut off at 20s.
awk -F, '
  function density(z) { return exp(-z * z / 2) / sqrt(6.283185307179586) }
  function below(z,  sum, term, k) {
    for (term = z; sum + term != sum; term *= z * z / (2 * ++k + 1)) sum += term
    return 0.5 + density(z) * sum
  }
  /^r[0-9]+,[0-9]/ {
    answers[$1]++
    logs[$1] += log($2 + 0)
    squares[$1] += log($2 + 0) ^ 2
    in_tenth[$1, int((1000 * $2 + 99.5) / 100)]++
  }
  END {
    for (route in answers) {
      center = mean = logs[route] / answers[route]
      spread = deviation = sqrt(squares[route] / answers[route] - mean ^ 2)
      for (round = 0; round < 50; round++) {
        z = (log(20) - center) / spread
        hazard = density(z) / below(z)
        spread = deviation / sqrt(1 - z * hazard - hazard ^ 2)
        center = mean + spread * hazard
      }
      later = 0
      for (tenth = 199; tenth >= 1; tenth--) {
        later += in_tenth[route, tenth + 1]
        expected = answers[route] * (1 - below((log(tenth / 10) - center) / spread) / below(z))
        if (later >= 5 && later > 5 * expected) { print route; break }
      }
    }
  }
' records.csv > clustered.txt

awk '
  function check(holds, rule) { if (!holds) { print rule ": " $0; wrong = 1 } }
  BEGIN {
    above = 15
    while ((getline route < "clustered.txt") > 0) clustered[route] = 1
  }
  /^(r[0-9]+|loop|split|sparse) / {
    check($7 ~ /^[0-9]+\.[0-9]s$/, "not whole tenths")
    check(2 <= $7 + 0 && $7 + 0 <= above, "out of range or order")
    above = $7 + 0
    routes++
  }
  /^r[0-9]+ / {
    ratio = $4 / (2 + substr($1, 2) % 5)
    check($2 == 5000 && 0.95 < ratio && ratio < 1.05, "wrong count or median")
    check(($0 ~ /poor fit/) == ($1 in clustered), "the fit is misjudged")
  }
  /^loop / { check($4 == "-" && NF == 7, "fitted or remarked on") }
  /^split / { check($0 ~ /poor fit: tuned from its records$/, "not a poor fit") }
  /^sparse / { check($7 == "2.5s" && $8 == "kept:", "not kept") }
  /^Expected setup time:/ { is_faster = $6 + 0 < $4 + 0 }
  END { check(routes == 203 && is_faster, "routes are missing, or no faster"); exit wrong }
' report.txt
