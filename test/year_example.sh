#!/bin/sh
# Runs the built program, $PROGRAM, through the second example's year: eleven six-hour runs.
set -eu
study=$(dirname "$0")/../examples/fundy_year.json

"$PROGRAM" year "$study" --setting balanced --cut-out 2.9 > out
cat > expected <<'END'
Tide      Energy  Generating   Idle  Faulted  Stops  Trips  Lowest  Highest
          MWh/yr        h/yr   h/yr     h/yr    /yr    /yr     kWh      kWh
spring     313.3       741.5   1447        0  823.7      0   812.8    997.3
middling   912.4        2012   2366        0   3530      0    1268     1305
neap       722.6        1590  598.9        0  353.0      0    2038     2058
surge          0           0      0        0      0      0   774.8    848.7
(year)      1948        4343   4412        0   4707      0

Survived every tide. Grid losses weren't tried.
END
diff expected out
