#!/bin/sh
# Tests the output and exit codes of the built program, $PROGRAM. It runs in an empty folder.
set -eu

# Runs the program on a netlist, saves what it prints in out and err, and checks its exit code.
expect_exit() {
  printf '%b\n' "$2" > circuit.cir
  code=0
  "$PROGRAM" circuit.cir > out 2> err || code=$?
  [ "$code" = "$1" ] || { echo "$2: expected exit code $1, but got $code: $(cat err)"; exit 1; }
}

expect_text() {
  grep -qF -- "$2" "$1" || { echo "expected '$2' in $1, but got: $(cat "$1")"; exit 1; }
}

expect_exit 0 'V1 in 0 12\nR1 in out 2k\nR2 out 0 1k'
expect_text out 'out   4.00000 V'

expect_exit 1 'V1 in 0 12\nI1 in lost 1m'
expect_text err 'from node lost'
[ ! -s out ]

"$PROGRAM" --help > out
expect_text out usage
