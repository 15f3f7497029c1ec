#!/bin/sh
# Times a watershed far larger than a small council's: 127 km in 127 reaches that join in pairs,
# with 10 projects and so 45 pairs.
set -eu

awk 'BEGIN {
  print "[day]\nsunrise = 6:00\nsunset = 20:00\nair_low_c = 18\nair_high_c = 33"
  for (n = 1; n <= 127; n++) {
    width = 128
    for (above = n; above > 1; above = int(above / 2)) width /= 2
    print "[reach R" n "]\nlength_m = 1000\nwidth_m = " width "\ndepth_m = 0.5\nweeds_percent = 100"
    if (n > 1) print "into = R" int(n / 2)
    if (n >= 64) {
      print "[inflow S" n "]\nreach = R" n "\nflow_l_s = 60"
      print "temperature_c = 20\noxygen_mg_l = 8\nwaste_mg_l = 6"
    }
  }
  for (n = 1; n <= 10; n++) print "[project P" n "]\ncost = " n * 1000 "\nR" n ": weeds_percent = 0"
}' > in

start=$(date +%s)
"$PROGRAM" in > out
echo "1,270 cells and 56 plans took $(( $(date +%s) - start )) s"
grep -q ' of 127,000 m falls below' out
grep -qF 'best 5 of 45 tried' out
grep -q '^Helps most: ' out

printf '[condition Heat wave]\nair_high_c = 39\n[condition Drought]\nS64: flow_l_s = 20\n' >> in
start=$(date +%s)
"$PROGRAM" in > out
echo "The same under 3 conditions took $(( $(date +%s) - start )) s"
grep -qF 'best 5 of 45 tried' out
[ "$(grep -c '^Drought ' out)" = 2 ]
