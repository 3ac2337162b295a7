#!/bin/sh
# Runs the largest searches that the input allows, with the built program in $PROGRAM.
set -eu

plant=$("$PROGRAM" example | sed '
  s/"flow_m3_day": 5000/"flow_m3_day": 10000000/
  s/"max_stages": 3/"max_stages": 5/
  s/"max_per_vessel": 8/"max_per_vessel": 12/
  s/"min_recovery_percent": 20/"min_recovery_percent": 1/
  s/"max_recovery_percent": 70/"max_recovery_percent": 99/
  s/"max_boost_bar": 30/"max_boost_bar": 120/
')

report=$(echo "$plant" | "$PROGRAM" design -)
echo "$report"
echo "$report" | grep -qF 'Mean energy:    2.07'

report=$(echo "$plant" | "$PROGRAM" design - --cheapest)
echo "$report"
echo "$report" | grep -qF 'Cost of water:  0.46'
