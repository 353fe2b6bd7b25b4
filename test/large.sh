#!/bin/sh
# Runs one tenfold series that snakes up through all 1,000,000 wells of the largest plate, against
# reading order, and then carries out the transfers.
set -eu

awk -v side=1000 '
  function row_name(row,  name) {
    for (; row > 0; row = int((row - 1) / 26)) name = sprintf("%c", 65 + (row - 1) % 26) name
    return name
  }

  BEGIN {
    print "plate " side "x" side "\ncapacity 100\nminimum 9"
    print "diluent water\nsolution dye 100 uM\ndilution 10"
    print "samples\n1 2-" side - 1 " " side
    for (row = 1; row < side; row++) print row_name(row), ((side - row) % 2 ? "< < ^" : "^ > >")
    print row_name(side), "dye > >"
    print "volumes\n1-" side "\nA-" row_name(side) " 90"
  }' > map

"$PROGRAM" map > plan

awk '
  function fail(why) { print why; failed = 1; exit 1 }

  NF == 0 { section++ }

  section == 0 && NR > 2 {
    volume = int($4 * 1000 + 0.5)
    if (volume < 9000) fail("step " $1 " is below the minimum")
    if ($3 in drawn) fail("step " $1 " fills a well that was drawn from")
    if ((held[$3] += volume) > 100000) fail("step " $1 " overflows")
    if ($2 != "water" && $2 != "dye") { drawn[$2] = 1; held[$2] -= volume }
  }

  END {
    if (failed) exit 1
    for (well in held) { wells++; if (held[well] != 90000) fail(well " has the wrong volume") }
    if (wells != 1000000) fail("only " wells " wells were filled")
  }' plan

# The series ends in A1, and the two totals add up to 90 uL for each well.
grep -Eq '^A1 +dye +1(\.[0-9]+)?e-999997 uM +90 +0 +90$' plan
grep -Eq '^dye +100$' plan
grep -Eq '^water +89999900$' plan
