#!/bin/sh
# Runs the built program, $PROGRAM, on the full example: four settings through two six-hour tides.
set -eu
study=$(dirname "$0")/../examples/fundy.json

"$PROGRAM" compare "$study" > out
cat > expected <<'END'
Setting      Cut-out  Energy  Speed  Shaft  Brake  Thrust  Blade root
                 m/s     kWh    rpm    kNm     °C      kN         kNm
balanced        3.00    3012  30.33   1869  224.1    1394        2307
soft-brake      2.90    2871  34.25   1319  273.0    1454        2325
hard-brake  rejected
fast-rotor      3.00    2968  32.61   1841  229.4    1383        2294
(limit)                       36.00   2400  350.0

What rules out a higher cut-out
balanced: tide "spring" with a cut-out of 3.10 m/s was cut short: speed 36.02 > 36 rpm
soft-brake: grid loss "gust" at 3.00 m/s, seed 3: speed 37.77 > 36 rpm
hard-brake: grid loss "gust" at 1.00 m/s, seed 1: shaft torque 2682 > 2400 kNm
fast-rotor: tide "spring" with a cut-out of 3.10 m/s was cut short: speed 36.04 > 36 rpm

Recommended: balanced, with a cut-out of 3.00 m/s.
END
diff expected out

# A failure that compare names can be run again by itself.
code=0
"$PROGRAM" trial "$study" --setting soft-brake --loss gust --current 3 --seed 3 > out || code=$?
test "$code" = 1
grep -qF 'Failed: speed 37.77 > 36 rpm.' out
