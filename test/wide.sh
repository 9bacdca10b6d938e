#!/bin/sh
# Tests that loops in many variables get a verdict from the built program, $PROGRAM, in the time that
# README.md promises.
set -eu

# Proves the loop on standard input, and checks its certificate. The arguments are its description,
# its verdict, and how many seconds that may take.
expect_verdict() {
  cat > loop
  timeout "$3" "$PROGRAM" prove loop > certificate || true
  "$PROGRAM" check loop certificate | grep -q "^$2: " \
    || { echo "$1: expected $2 within $3 seconds, but got '$(head -n 1 certificate)'"; exit 1; }
}

variables() { echo "variables $(seq -s ', ' -f 'x%g' 0 $(($1 - 1)))"; }

# Tokens move along $1 counters, by $2 branches. The command $3 puts those in order.
tokens() {
  variables "$1"
  echo "while $(seq -s ' and ' -f 'x%g >= 0' 0 $(($1 - 1)))"
  for i in $(seq 0 $(($2 - 1))); do
    next=x$(((i + 1) % $1))
    echo "when x$i > 0: x$i' = x$i - 1, $next' = $next + 1"
  done | $3
}

for order in cat tac; do
  tokens 60 59 $order | expect_verdict "a line of 60, by $order" stops 10
  tokens 60 60 $order | expect_verdict "a ring of 60, by $order" endless 10
  tokens 100 99 $order | expect_verdict "a line of 100, by $order" stops 60
  if grep '^score2' certificate; then exit 1; fi
done
