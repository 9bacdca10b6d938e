#!/bin/sh
# Tests that large, simple loops get a verdict from the built program, $PROGRAM, in good time. Each
# takes about a second or less, so the limit only catches work that grows far faster than the loop.
set -eu

# Proves the loop on standard input, and checks its certificate. The argument is its description.
expect_stops() {
  cat > loop
  timeout 30 "$PROGRAM" prove loop > certificate \
    && timeout 30 "$PROGRAM" check loop certificate > out \
    || { echo "$1: expected exit code 0 within 30 seconds, but got $?"; exit 1; }
}

# Each branch trades one x for as many y as a line of standard input says.
trades() {
  echo 'variables x, y, z'
  sed "s/.*/when x > 0 and y > 0: x' = x - 1, y' = y + &/"
  echo "when x > 0 and y > 0: y' = y - 1"
}

# The same trades, but no one score will do. They only stand in the way of the first branch's.
obstacles() {
  echo 'variables x, y, z'
  echo "when x > 0 and y > 0: y' = y - 1, z' = 2*z"
  sed "s/.*/when z > 0: x' = x - 1, y' = y + &, z' = z - 1/"
}

rising() { seq 2000; }
falling() { seq 2000 -1 1; }
peaked() { seq 1 2 2000; seq 2000 -2 1; }
scattered() { seq 2000 | awk '{ print $1 * 761 % 2000 + 1 }'; }

for order in falling scattered rising peaked; do
  $order | obstacles | expect_stops "$order obstacles"
  $order | trades | expect_stops "$order trades"
  grep -qxF 'score1 = 2001*x + y' certificate
done

# Guards of 2,000 conditions, which rounding leaves alone, tightens, or shows to be impossible.
for condition in 'x + &*y > -&*&' 'x > -&' '2*x + 2*&*y > -2*&*&' '2*y = 2*& + 1'; do
  {
    echo 'variables x, y when x > 0'
    seq 2000 | sed "s/.*/and $condition/"
    echo ": x' = x - 1"
  } | expect_stops "a long guard of $condition"
done
