#!/bin/sh
# Splits the diluent in every well of the largest plate, and compares that with the unsplit plan.
set -eu

cat > map <<'END'
plate 1000x1000
capacity 200
minimum 5
diluent water
solution dye 100 uM
samples
       1       2-1000
A-ALL  dye/10  >10
volumes
       1-1000
A-ALL  90
END

# Nearly every well gets 90 uL of water, and two full tips would leave only 2 uL.
echo 'maximum 44' > tips

"$PROGRAM" map > whole
"$PROGRAM" map tips > split

# Prints the Transfers table with each run of steps added up, and the other tables as they are.
join_steps() {
  awk -v most="$2" '
    function fail(why) { print why > "/dev/stderr"; exit 1 }

    NF == 0 && section++ == 0 { print route, sum }
    section > 0 { print }

    section == 0 && NR > 2 {
      volume = int($4 * 1000 + 0.5)
      if ($1 != NR - 2) fail("step " $1 " has the wrong number")
      if (volume < 5000 || volume > most * 1000) fail("step " $1 " is outside the limits")
      if ($2 " " $3 != route) { print route, sum; route = $2 " " $3; sum = 0 }
      sum += volume
    }' "$1"
}

join_steps whole 200 > expected
join_steps split 44 > joined
cmp expected joined

test "$(awk '$2 == "water" && $3 == "A1" { printf "%s ", $4 }' split)" = '44 41 5 '
