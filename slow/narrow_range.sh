#!/bin/sh
# Runs the built program, $PROGRAM, on the full example, with the top of its cut-out range lowered.
# It takes about a minute, so the gate leaves it out. Run it in an empty folder.
set -eu
study=$(dirname "$0")/../examples/fundy.json

compare_up_to() {
  sed "s/\"highest_m_s\": 4.5/\"highest_m_s\": $1/" "$study" > narrow.json
  "$PROGRAM" compare narrow.json > out
  for setting in balanced soft-brake fast-rotor; do
    grep -q "^$setting  *$1 " out
    grep -qxF "$setting: no cut-out was tried above $1 m/s" out
  done
}

compare_up_to 2.50
grep -qxF 'Recommended: soft-brake, with a cut-out of 2.50 m/s.' out

compare_up_to 2.70
