#!/bin/sh
# Runs README.md's commands on the example file.
set -eu
example="$(dirname "$0")/../examples/mill-creek.txt"

"$PROGRAM" "$example" > out
grep -qxF '2,800 m of 13,300 m falls below 5 mg/L at some time of day.' out
grep -q '^1  Cut weeds ' out
grep -qF 'Plant willows + Dairy lagoon, which rescues 2,800 m for 39,000.' out

"$PROGRAM" "$example" --with "Plant willows" --with "Dairy lagoon" > out
grep -qxF 'None of the 13,300 m falls below 5 mg/L.' out
