#!/bin/sh
# Runs README.md's commands on the example file.
set -eu
example="$(dirname "$0")/../examples/mill-creek.txt"
readme="$(dirname "$0")/../README.md"

# README.md has to show the whole of the report in `out`, as it's printed.
expect_shown() {
  sed 's/^./    &/' out > shown
  grep -xF -m 1 -A $(($(wc -l < shown) - 1)) "$(head -n 1 shown)" "$readme" | diff - shown
}

"$PROGRAM" "$example" > out
expect_shown
grep -qxF '2,800 m of 13,300 m falls below 5 mg/L at some time of day.' out
sed -n '/^Projects, /,$p' out > ranking
diff - ranking <<'END'
Projects, by stream rescued for the money (judged by the daily low)
   Project               Cost  Rescued  m per 1,000  Lowest mg/L
1  Cut weeds            6,000  1,600 m        266.7         4.29
2  Plant willows       24,000  2,300 m         95.8         4.29
3  Dairy lagoon        15,000    800 m         53.3         4.33
4  Town riffles         9,000    300 m         33.3         4.29
5  Upgrade the works  250,000      0 m            -         4.29  over budget

Pairs, by stream rescued (best 5 of 5 tried)
   Project                         Cost  Rescued  m per 1,000  Lowest mg/L
1  Plant willows + Dairy lagoon  39,000  2,800 m         71.8         5.99
2  Plant willows + Town riffles  33,000  2,300 m         69.7         4.29
3  Cut weeds + Dairy lagoon      21,000  2,200 m        104.8         4.90
4  Cut weeds + Town riffles      15,000  1,700 m        113.3         4.29
5  Dairy lagoon + Town riffles   24,000    900 m         37.5         4.33

Plant willows + Cut weeds wasn't tried, as both set Meadow: weeds_percent.
Helps most within the budget of 40,000: Plant willows + Dairy lagoon, which rescues 2,800 m for 39,000.
END

"$PROGRAM" "$example" --with "Plant willows" --with "Dairy lagoon" > out
expect_shown
grep -qxF 'None of the 13,300 m falls below 5 mg/L.' out

cat "$example" "$(dirname "$0")/../examples/hard-days.txt" > creek.txt
"$PROGRAM" creek.txt > out
sed -n '1p; /^Condition /,/^$/p; $p' out > summary
diff - summary <<'END'
9,500 m of 13,300 m falls below 5 mg/L at some time of day.
Condition  Failing  Lowest mg/L
Base       2,800 m         4.29
Drought    8,400 m         0.00
Heat wave  6,600 m         2.52

Condition  Pick rescues  Own pick
Base            2,300 m  Plant willows + Dairy lagoon
Drought         7,100 m  Plant willows + Town riffles
Heat wave       5,900 m  Plant willows + Town riffles

Helps most within the budget of 40,000: Plant willows + Town riffles, which rescues 8,200 m for 33,000.
END

"$PROGRAM" creek.txt --under Drought > out
head -n 2 out > summary
diff - summary <<'END'
Under Drought:
8,400 m of 13,300 m falls below 5 mg/L at some time of day.
END

"$PROGRAM" "$example" --hours 09:00-10:00 > out
grep -qxF 'None of the 13,300 m falls below 5 mg/L between 09:00 and 10:00.' out
grep -qxF 'Dairy Run  1,800 m      0 m         5.72  09:00        26.6' out
sed -n '/^Projects, /,$p' out | diff ranking -

sed 's/decay_per_day = 0.5/decay_per_day = 0.56/' "$example" > adjusted.txt
"$PROGRAM" adjusted.txt --hours 09:00-10:00 > out
grep -qxF 'Dairy Run  1,800 m      0 m         5.45  09:00        26.6' out

# The warning that a long step misses the end of the last hour.
meadow_low_at_step() {
  sed "s/^budget.*/&\ncell_m = 1000\nstep_s = $1/" "$example" > coarse.txt
  "$PROGRAM" coarse.txt --hours 19:00-21:00 | awk '$1 == "Meadow" { print $6; exit }'
}

[ "$(meadow_low_at_step 3600)" = 11.54 ]
[ "$(meadow_low_at_step 60)" = 9.92 ]
