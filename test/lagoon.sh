#!/bin/sh
# Adds a manure lagoon to Mill Creek, which mustn't make a run much slower. The lagoon takes
# decades to settle day by day, and lagoon.out has the reports that come of doing that.
set -eu
here="$(dirname "$0")"

cat "$here/../examples/mill-creek.txt" "$here/../examples/hard-days.txt" > creek.txt
sed 's/^into = Meadow/into = Culvert/; s/^budget = 40000/&\nstep_s = 12/' creek.txt > culvert.txt
printf '%s\n' '[reach Culvert]' into=Meadow length_m=10 width_m=0.6 depth_m=0.2 >> culvert.txt
cat > lagoon.txt <<'END'
[reach Lagoon]
into = Town
length_m = 100
width_m = 30
depth_m = 3
[inflow Barn]
reach = Lagoon
flow_l_s = 0.05
temperature_c = 20
oxygen_mg_l = 1
waste_mg_l = 10000
END
cat > changes.txt <<'END'
[project Separator]
cost = 30000
Barn: waste_mg_l = 1500
[project Aerator]
cost = 34000
Lagoon: reaeration_per_day = 2
[condition Wash-down]
Barn: flow_l_s = 0.08
Lagoon: depth_m = 3.5
END

# Prints the report on these files together. The limit goes by how long the first takes alone, so
# that a slow machine passes.
report() {
  start=$(date +%s)
  "$PROGRAM" "$1" > /dev/null
  limit=$((10 + 4 * ($(date +%s) - start)))
  cat "$@" > in
  timeout $limit "$PROGRAM" in || { echo "$* got no report in $limit s" >&2; exit 1; }
}

report creek.txt lagoon.txt > reports
report culvert.txt lagoon.txt > others
report creek.txt lagoon.txt changes.txt >> others
sed '/^Low-oxygen stretches/,/^$/d' others >> reports
diff "$here/lagoon.out" reports
