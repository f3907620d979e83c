#!/bin/sh
# Tests the output and exit codes of the built program, $PROGRAM. It runs in an empty folder.
set -eu

# Runs a command, saves what it prints in the files out and err, and checks its exit code.
expect_exit() {
  expected_code=$1
  shift
  code=0
  "$@" > out 2> err || code=$?
  if [ "$code" != "$expected_code" ]; then
    echo "$*: expected exit code $expected_code, but got $code: $(cat err)"
    exit 1
  fi
}

expect_text() {
  grep -qF -- "$2" "$1" || { echo "expected '$2' in $1, but got: $(cat "$1")"; exit 1; }
}

expect_exit 0 "$PROGRAM" --mach 2 --throat-height 10 --width 25 --out wall.csv 800
expect_text wall.csv 0.000000,5.000000,

expect_exit 1 "$PROGRAM" --mach 2 --throat-height 10 --width 25 --out wall.csv 150
expect_text out 'UNUSABLE  shock inside'

# The largest net. Its file names each characteristic once, in order, and always moves downstream.
expect_exit 0 "$PROGRAM" --mach 5 --lines 1000 --throat-height 2 --width 25 --out fine.csv 3000
awk -F, '
  NR > 2 && ($1 <= x || $2 < y) { wrong = 1 }
  NR > 1 && $3 != "" && $3 != ++named { wrong = 1 }
  { x = $1; y = $2 }
  END { exit (wrong || named != 1000 || y < 24.999 || y > 25.001) }
' fine.csv

# The same with a least step. Every number stays, no gap is short, and no line is new.
expect_exit 0 "$PROGRAM" --mach 5 --lines 1000 --throat-height 2 --width 25 --min-step 0.01 \
  --out thinned.csv 3000
awk -F, '
  NR > 2 && ($1 - x) * 1e6 < 9999.5 { wrong = 1 }
  NR > 1 && $3 != "" && $3 != ++named { wrong = 1 }
  { x = $1 }
  END { exit (wrong || named != 1000) }
' thinned.csv
test "$(grep -cvxFf fine.csv thinned.csv)" -eq 0
expect_text out " $(($(wc -l < thinned.csv) - 1)) ($(grep -cvxFf thinned.csv fine.csv) left out)"
head -n 1 out | grep -qx 'WARNING: with points left out, a straight cut may leave the flow uneven.'

# A long list on the largest net. Each SHORT row gets its line of advice.
expect_exit 0 "$PROGRAM" --mach 2 --lines 1000 --throat-height 10 --width 25 --out wall.csv \
  --tank-pressure 6000 --tank-volume 50 $(seq 200 5199)
test "$(grep -c '  SHORT  ' out)" -eq "$(grep -c ' kPa takes a tank of ' out)"
test "$(grep -c '  SHORT  ' out)" -eq 4797

expect_exit 3 "$PROGRAM" --mach 15 --lines 5 --throat-height 10 --width 25 --out rejected.csv 800
test ! -e rejected.csv

expect_exit 0 "$PROGRAM" --help
expect_text out usage
