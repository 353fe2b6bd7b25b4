#!/bin/sh
# Holds an additive at one level along a series in each row of the largest plate.
set -eu

cat > map <<'END'
plate 1000x1000
capacity 200
minimum 1
diluent water
solution dye 100 uM
solution cells 2000 /uL
samples
       1       2-1000
A-ALL  dye/10  >10
volumes
       1-1000
A-ALL  90
additives
       1-1000
A-ALL  cells/4
END

"$PROGRAM" map > plan

awk '
  function fail(why) { print why; failed = 1; exit 1 }

  # Only in these columns is a top-up rounded. The others have exactly 500 /uL.
  BEGIN { shown[996] = 500.005; shown[997] = 500.006; shown[998] = 500.011; shown[999] = 500.001 }

  NF == 0 { section++ }

  section == 0 && NR > 2 {
    stage = $2 == "water" ? 1 : $2 == "cells" ? 2 : 3
    if (stage < last) fail("step " $1 " is out of order")
    steps[last = stage]++
  }

  section == 1 && $2 == "cells" {
    column = wells++ % 1000 + 1
    if ($3 != (column in shown ? shown[column] : 500)) fail($1 " has the wrong concentration")
    if ($7 != 90) fail($1 " has the wrong volume")
  }

  END {
    if (failed) exit 1
    for (stage = 1; stage <= 3; stage++) if (steps[stage] != 1000000) fail("steps are missing")
    if (wells != 1000000) fail("only " wells " wells have cells")
  }' plan

# The three totals add up to 90 uL for each well.
grep -Eq '^water +67489999$' plan
grep -Eq '^cells +22500001$' plan
grep -Eq '^dye +10000$' plan
