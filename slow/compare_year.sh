#!/bin/sh
# Runs the built program, $PROGRAM, to compare the second example's settings over its year. It
# takes about three minutes, so the gate leaves it out. Run it in an empty folder.
set -eu
study=$(dirname "$0")/../examples/fundy_year.json

"$PROGRAM" compare "$study" > out
cat > expected <<'END'
Setting      Cut-out  Energy  Speed  Shaft  Brake  Thrust  Blade root
                 m/s  MWh/yr    rpm    kNm     °C      kN         kNm
balanced        2.90    1948  30.33   1869  224.1    1394        2307
soft-brake      2.80    1741  34.25   1319  273.0    1454        2325
hard-brake  rejected
fast-rotor      2.90    1920  32.61   1841  229.4    1383        2294
(limit)                       36.00   2400  350.0

What rules out a higher cut-out
balanced: tide "spring" (seed 31) with a cut-out of 3.00 m/s: generated at 3.150 m/s, but grid losses were only survived up to 3.10
soft-brake: tide "spring" (seed 21) with a cut-out of 2.90 m/s: generated at 2.910 m/s, but grid losses were only survived up to 2.90
hard-brake: grid loss "gust" at 1.00 m/s, seed 1: shaft torque 2682 > 2400 kNm
fast-rotor: tide "spring" (seed 31) with a cut-out of 3.00 m/s: generated at 3.150 m/s, but grid losses were only survived up to 3.10

Recommended: balanced, with a cut-out of 2.90 m/s.
END
diff expected out
