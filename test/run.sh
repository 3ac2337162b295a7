#!/bin/sh
# Tests the output and exit codes of the built program, $PROGRAM. It runs in an empty folder.
set -eu

# Runs a command, saves what it prints in the files out and err, and checks its exit code.
expect_exit() {
  expected_code=$1
  shift
  code=0
  "$@" > out 2> err || code=$?
  if [ "$code" != "$expected_code" ]; then
    echo "$*: expected exit code $expected_code, but got $code: $(cat err)"
    exit 1
  fi
}

expect_text() {
  grep -qF -- "$2" "$1" || { echo "expected '$2' in $1, but got: $(cat "$1")"; exit 1; }
}

# Checks the settings in the three rows that end a design, without their last three figures.
expect_rows() {
  rows=$(tail -n 3 out | awk '{ for (i = 1; i <= NF - 3; i++) printf "%s%s", $i, i < NF - 3 ? " " : "; " }')
  [ "$rows" = "$1" ] || { echo "expected the rows '$1', but got '$rows'"; exit 1; }
}

expect_exit 0 "$PROGRAM" example
mv out town.json

expect_exit 0 "$PROGRAM" check town.json --vessels 60 --per-vessel 7 --recovery 42
expect_text out 'This arrangement passes.'

expect_exit 1 "$PROGRAM" check town.json --vessels 36 --per-vessel 7 --recovery 42
expect_text out BROKEN

expect_exit 2 "$PROGRAM" check missing --vessels 60 --per-vessel 7 --recovery 42
expect_text err 'no such file or folder'

expect_exit 0 "$PROGRAM" check town.json --vessels 60 --per-vessel 7 --recovery 42 --temperature -2
expect_text out 'stage 1, membrane 7, new'

# The most vessels, in a thousand stages, at the highest recovery and in the hottest water.
stages=$(awk 'BEGIN { for (s = 0; s < 1000; s++) print "--vessels 1000000000000" }')
expect_exit 1 "$PROGRAM" check town.json $stages --per-vessel 12 --recovery 99 --temperature 50 --detail
expect_text out BROKEN
expect_text out 'One vessel of each stage (aged)'

# A report that's lost doesn't count as a pass.
if [ -w /dev/full ]; then
  expect_exit 3 sh -c '"$PROGRAM" check town.json --vessels 60 --per-vessel 7 --recovery 42 > /dev/full'
  expect_text err 'output was lost'
fi

# The example in README.md.
expect_exit 0 "$PROGRAM" design town.json
expect_text out 'Stage 1: 126 vessels of 3 membranes'
expect_text out 'Stage 2: 99 vessels of 3 membranes, after a boost of 3.2 bar'
expect_text out 'Mean energy:    2.077 kWh/m³'
expect_rows '126 + 99 3 3.2 36.2; 112 6 none 35.3; 134 + 109 + 93 2 2.5, 1.0 36.4; '

# The engineer found 0.4708 by hand.
expect_exit 0 "$PROGRAM" design town.json --cheapest
expect_text out 'This arrangement passes at the least cost.'
expect_text out 'Cost of water:  0.470'
expect_rows '45 + 29 7 5.8 55.2; 60 8 none 50.4; 51 + 30 + 22 5 6.5, 0.0 55.5; '

# The most water that may be asked for takes the same energy for each m³.
sed 's/"flow_m3_day": 5000/"flow_m3_day": 10000000/' town.json > vast.json
expect_exit 0 "$PROGRAM" design vast.json
expect_text out 'Makes 10000000.0 m³/day'
expect_text out 'Mean energy:    2.07'

expect_exit 0 "$PROGRAM" design vast.json --cheapest
expect_text out 'Cost of water:  0.467'

# A target that's out of reach.
sed 's/"max_salinity_mg_l": 500/"max_salinity_mg_l": 120/' town.json > pure.json
expect_exit 1 "$PROGRAM" design pure.json
expect_text out 'nearest misses'
expect_text out BROKEN
