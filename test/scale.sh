#!/bin/sh
# Tests that large, simple loops get a verdict from the built program, $PROGRAM, in good time. Each
# takes about a second or less, so the limit only catches work that grows far faster than the loop.
set -eu

# Proves the loop on standard input, and checks its certificate. The argument is its description.
expect_stops() {
  cat > loop
  timeout 30 "$PROGRAM" prove loop > certificate \
    && timeout 30 "$PROGRAM" check loop certificate > out \
    || { echo "$1: expected exit code 0 within 30 seconds, but got $?"; exit 1; }
}

# Each branch trades one x for as many y as a line of standard input says.
trades() {
  echo 'variables x, y, z'
  sed "s/.*/when x > 0 and y > 0: x' = x - 1, y' = y + &/"
  echo "when x > 0 and y > 0: y' = y - 1"
}

seq 2000 | trades | expect_stops 'rising trades'
grep -qxF 'score1 = 2001*x + y' certificate
