#!/bin/sh
# Tests that large, simple loops get a verdict from the built program, $PROGRAM, in good time. Each
# takes a few seconds at most, so the limit only catches work that grows far faster than the loop.
set -eu
. "$(dirname "$0")/helpers.sh"

# Each branch trades one x for as many y as a line of standard input says.
trades() {
  echo 'variables x, y, z'
  sed "s/.*/when x > 0 and y > 0: x' = x - 1, y' = y + &/"
  echo "when x > 0 and y > 0: y' = y - 1"
}

# The same trades, but no one score will do. They only stand in the way of the first branch's.
obstacles() {
  echo 'variables x, y, z'
  echo "when x > 0 and y > 0: y' = y - 1, z' = 2*z"
  sed "s/.*/when z > 0: x' = x - 1, y' = y + &, z' = z - 1/"
}

rising() { seq 2000; }
falling() { seq 2000 -1 1; }
peaked() { seq 1 2 2000; seq 2000 -2 1; }
scattered() { seq 2000 | awk '{ print $1 * 761 % 2000 + 1 }'; }

for order in falling scattered rising peaked; do
  $order | obstacles | expect_verdict "$order obstacles" stops 30
  $order | trades | expect_verdict "$order trades" stops 30
  expect_line report 'score1 = 2001*x + y'
done

# Guards of 2,000 conditions, which rounding leaves alone, tightens, or shows to be impossible.
for condition in 'x + &*y > -&*&' 'x > -&' '2*x + 2*&*y > -2*&*&' '2*y = 2*& + 1'; do
  {
    echo 'variables x, y when x > 0'
    seq 2000 | sed "s/.*/and $condition/"
    echo ": x' = x - 1"
  } | expect_verdict "a long guard of $condition" stops 30
done

# A loop whose body has $1 program points, and that counts i up while $2 holds.
chain() {
  echo "variables p, i, n, x, y when p = 0 and $2: p' = 1"
  seq "$1" | sed "s/.*/when p = &: p' = & + 1, x' = x + &*y, y' = y - i/"
  echo "when p = $1 + 1: p' = 0, i' = i + 1"
}

ran_out='The budget ran out in the search by pairs of branches. Try a larger --effort.'
chain 100 'i < n' | expect_verdict 'a chain of 100' stops 30
chain 700 'i < n' | expect_verdict 'a chain of 700' unknown 30
expect_line report "$ran_out"
chain 700 'i < n' | expect_verdict 'a chain of 700, with more effort' stops 30 --effort 2
chain 3000 'i < n' | expect_verdict 'a chain of 3,000' unknown 30
expect_line report "$ran_out"

# The last report is short, and has $1 entries.
expect_entries() {
  entries=$(grep -c ' then ' report || true)
  [ "$entries" = "$1" ] || fail "expected $1 entries, but got $entries"
  [ "$(tail -n 1 report)" = 'other pairs never run' ] || fail 'expected the closing line'
}

# With --short, a chain keeps one entry for each point, whether it sets its counter or adds to it.
chain 98 'i < n' | expect_verdict 'a short chain of 100' stops 30 --short
expect_entries 100
chain 98 'i < n' | sed "s/p' = [0-9]* + 1/p' = p + 1/" \
  | expect_verdict 'a short chain that adds to p' stops 30 --short
expect_entries 100
chain 598 'i < n' | expect_verdict 'a short chain of 600' stops 30 --short
expect_entries 600
chain 700 'i < n' | expect_verdict 'a short chain of 700' unknown 30 --short
expect_line report "$ran_out"

chain 100 'i > n and x + y > 0 and x >= y' | expect_verdict 'a chain with no bound' unknown 30
expect_line report "No score was found for branches $(seq -s ', ' 102)."
expect_no_text report --effort

# An if/else at each of 100 program points, with the loop's own test written last.
{
  echo 'variables p, i, n, x, y'
  seq 100 | sed "s/.*/when p = & and x > y: p' = & + 1, x' = x - &/"
  seq 100 | sed "s/.*/when p = & and x <= y: p' = & + 1, y' = y + i/"
  echo "when p = 101: p' = 0, i' = i + 1 when p = 0 and i < n: p' = 1"
} | expect_verdict 'a chain of 100 choices' stops 30

# Branches that share a score cost the search by pairs nothing.
{
  rising | trades
  echo "when z > 0: z' = z + 1 when z = 0: z' = -1 when z < -1: z' = z + 1"
} | expect_verdict 'one doubtful branch among thousands' unknown 30
expect_line report 'No score was found for branch 2002.'
expect_no_text report --effort
