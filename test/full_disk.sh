#!/bin/sh
# Output that can't be written is an error, and not a verdict or a crash. This tries each way that
# the built program, $PROGRAM, can print.
set -eu
[ -w /dev/full ] || exit 0
cp "$(dirname "$0")/../examples/fundy.json" study.json

# No setting can meet this limit, so its runs are soon over.
sed 's/"shaft_torque_knm": 2400/"shaft_torque_knm": 1/' study.json > frail.json
sed 's/"seed": /"per_year": 1, &/' frail.json > yearly.json

failed=0
expect_lost() {
  code=0
  "$PROGRAM" "$@" > /dev/full 2> err || code=$?
  if [ "$code" != 3 ] || ! grep -q 'the output is incomplete' err; then
    echo "$*: exited with $code"
    failed=1
  fi
}

expect_lost curve study.json
expect_lost compare frail.json
expect_lost year yearly.json --setting balanced --cut-out 3
for csv in '' --csv=1; do
  expect_lost trial study.json --setting balanced --loss gust --current 3 $csv
  expect_lost tide frail.json --setting balanced --tide neap --cut-out 3 $csv
done

for command in '' compare trial tide year curve; do
  expect_lost $command --help
  expect_lost $command -h
  expect_lost help $command
done

exit $failed
