#!/bin/sh
# Follows README.md's advice on the size of cells. It has to find the slough's bad dawn, and
# README.md has to list each run on the way.
set -eu
top="$(dirname "$0")/.."

# Sets `failing` and `low` from the reach's row, and `level` to the low in hundredths.
run() {
  sed "s/^cell_m.*/cell_m = $2/; s/^step_s.*/step_s = $3/" "$1" > finer.txt
  "$PROGRAM" finer.txt > out
  set -- $(grep '^Slough ' out)
  failing=$4 low=$6 level=$(echo "$6" | tr -d .)
}

cell=100 step=60 before=
while :; do
  run "$top/examples/slough.txt" $cell $step
  row="| $cell | $step | $failing m | $low |"
  grep -qxF "$row" "$top/README.md" || { echo "README.md lacks the row $row"; exit 1; }
  if [ -n "$before" ] && [ $((before - level)) -le 10 ] && [ $((level - before)) -le 10 ]; then
    break
  fi

  [ $cell -gt 1 ]
  cell=$(((cell + 1) / 2)) step=$(((step + 1) / 2)) before=$level
done

[ "$failing" -ge 70 ]

# README.md's warning about water that's slower still.
sed 's/^flow_l_s.*/flow_l_s = 1/' "$top/examples/slough.txt" > slower.txt
run slower.txt 100 60
[ "$low" = 6.44 ]
run slower.txt 50 30
[ "$low" = 6.38 ]
run slower.txt 1 60
[ "$low" = 4.93 ]
