#!/bin/sh
# Prints a plan to which splitting adds the most steps that it may, and then asks for one more.
set -eu

# Prints a map in which each 0.001 uL of water is a step.
map_with() {
  printf 'plate 8x12\ncapacity 5000\nminimum 0.001\nmaximum 0.001\ndiluent water\n'
  printf 'samples\n1-2\nA water\nvolumes\n1 2\nA 2500.001 %s\n' "$1"
}

map_with 2500.001 | "$PROGRAM" > plan
test "$(grep -Ec '^ *[0-9]+  water  A[12]  0.001$' plan)" = 5000002
grep -Eq '^water +5000.002$' plan

code=0
map_with 2500.002 | "$PROGRAM" > plan 2> error || code=$?
test "$code" = 1
test ! -s plan
test "$(cat error)" = 'platemap: refused: splitting would add more than 5000000 steps'
