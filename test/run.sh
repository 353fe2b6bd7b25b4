#!/bin/sh
# Tests the output and exit codes of the built program, $PROGRAM. It runs in an empty folder.
set -eu

# Runs a command, saves what it prints in the files out and err, and checks its exit code.
expect_exit() {
  expected_code=$1
  shift
  code=0
  "$@" > out 2> err || code=$?
  if [ "$code" != "$expected_code" ]; then
    echo "$*: expected exit code $expected_code, but got $code: $(cat err)"
    exit 1
  fi
}

expect_text() {
  grep -qF -- "$2" "$1" || { echo "expected '$2' in $1, but got: $(cat "$1")"; exit 1; }
}

cat > map <<'END'
plate 8x12
capacity 200
minimum 1
diluent water
solution dye 100 µM
samples
   1      2
A  dye/2  →4
volumes
   1    2
A  100  100
END

cat > expected <<'END'
Transfers
step  from   to    uL
   1  water  A1  62.5
   2  water  A2    75
   3  dye    A1  62.5
   4  A1     A2    25

Wells
well  holds  concentration  in uL  out uL  final uL
A1    dye            50 µM    125      25       100
A2    dye          12.5 µM    100       0       100

Starting solutions
solution     uL
water     137.5
dye        62.5
END

expect_exit 0 "$PROGRAM" map
diff expected out

sed 's/capacity 200/capacity 124/' map > small
expect_exit 1 "$PROGRAM" < small
expect_text err 'A1 has to be filled to 125 uL'
test ! -s out

expect_exit 2 "$PROGRAM" missing
expect_text err 'no such file or folder'

if [ -w /dev/full ]; then
  expect_exit 3 sh -c '"$PROGRAM" map > /dev/full'
fi

expect_exit 0 "$PROGRAM" --help
expect_text out usage
