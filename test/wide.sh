#!/bin/sh
# Tests that loops in many variables get a verdict from the built program, $PROGRAM, in the time that
# README.md promises.
set -eu
. "$(dirname "$0")/helpers.sh"

# Tokens move along $1 counters, by $2 branches. The command $3 puts those in order.
tokens() {
  variables "$1"
  echo "while $(seq -s ' and ' -f 'x%g >= 0' 0 $(($1 - 1)))"
  for i in $(seq 0 $(($2 - 1))); do
    next=x$(((i + 1) % $1))
    echo "when x$i > 0: x$i' = x$i - 1, $next' = $next + 1"
  done | $3
}

for order in cat tac; do
  tokens 60 59 $order | expect_verdict "a line of 60, by $order" stops 10
  tokens 60 60 $order | expect_verdict "a ring of 60, by $order" endless 10
  tokens 100 99 $order | expect_verdict "a line of 100, by $order" stops 60
  expect_no_text report score2
done

# Adds 1 to a number of $1 digits. Each carries at $2, and has room if it's $3.
odometer() {
  variables "$1"
  full='' resets=''
  for i in $(seq 0 $(($1 - 1))); do
    echo "when ${full}x$i $3: ${resets}x$i' = x$i + 1"
    full="${full}x$i = $2 and " resets="${resets}x$i' = 0, "
  done | $4
}

counters() {
  variables "$1"
  seq 0 $(($1 - 1)) | sed "s/.*/when x& > 0: x&' = x& - 1/" | $2
}

for order in cat tac; do
  odometer 40 9 '< 9' $order | expect_verdict "40 digits, by $order" stops 10
  odometer 64 1 '= 0' $order | expect_verdict "64 bits, by $order" stops 60
  counters 500 $order | expect_verdict "500 counters, by $order" stops 10
done

# Runs the awk program $2, which draws a loop from the seed $1. The branches come out shuffled.
# Each program stands in the shell's single quotes, so it can't hold the ' of an update. It writes
# `becomes` in its place.
drawn() {
  awk -v seed="$1" -v becomes="' = " '
    function draw(count) { seed = (seed * 16807 + 11) % 2147483647; return int(seed / 7) % count }
    function branch(text, at) { at = draw(++size); lines[size - 1] = lines[at]; lines[at] = text }
    BEGIN { '"$2"'; for (i = 0; i < size; i++) print lines[i] }'
}

# Each branch trades some of its counter for some of two later ones, so one score will do. The
# counters have floors, and may have tops, a common top or a limit on their total.
net() {
  echo "$(variables 60), top"
  drawn "$1" '
    printf "while true"
    for (i = 0; i < 60; i++) {
      kind = draw(4)
      printf " and %d <= x%d%s", -draw(3), i, kind == 0 ? " <= top" : kind == 1 ? " < 50" : ""
      if (kind == 2) total = total " + x" i
    }
    print draw(2) ? " and 0" total " < 1000" : ""
    for (i = 0; i < 58; i++) {
      own = "x" i; near = "x" (i + 1); far = "x" (i + 2 + draw(58 - i)); spent = 1 + draw(2)
      update = own becomes own " - " spent ", " near becomes near " + " (1 + draw(2))
      branch("when " own " >= " spent ": " update ", " far becomes far " + " draw(2))
    }'
}

for seed in 1 2 3 4; do
  net $seed | expect_verdict "the net from seed $seed" stops 10
  expect_no_text report score2
done

# A number of 32 digits, beside 30 separate counters. Each digit has its own base, counts up or down,
# and is tested for being at its end or past it. The variables are declared in any order.
mixed_number() {
  variables 62
  drawn "$1" '
    for (i = 0; i < 62; i++) { at = draw(i + 1); names[i] = names[at]; names[at] = "x" i }
    for (i = 0; i < 32; i++) {
      own = names[i]; sign = draw(2) ? 1 : -1; last = 1 + draw(12)
      branch("when " full sign "*" own " < " last ": " resets own becomes own " + " sign)
      full = full sign "*" own (draw(2) ? " = " : " >= ") last " and "
      resets = resets own becomes "0, "
    }
    for (; i < 62; i++) branch("when " names[i] " > " draw(9) ": " names[i] becomes names[i] " - 1")'
}

for seed in 1 2 3 4; do
  mixed_number $seed | expect_verdict "the number from seed $seed" stops 10
done
