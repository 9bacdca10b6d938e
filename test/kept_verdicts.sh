#!/bin/sh
# Tests that the quicker search for scores costs no verdict. Each of these loops gets `unknown` by
# parts, so the plain search has to have its turn (`search` in src/solver.stet).
set -eu
. "$(dirname "$0")/helpers.sh"

# The score z passes only by rounding, and there are too many branches to go by pairs.
{
  echo "$(variables 3), p, q, w, x, y, z"
  echo "when z > 0: z' = z - 1, p' = q"
  echo "when x + y >= 1 and x >= y and p > 0: z' = z - x + 1, p' = p - 1, w' = q"
  seq 1000 | sed "s/.*/when w > 0: w' = w - 1, x0' = x0 + &, x1' = 0, x2' = 0/"
} | expect_verdict 'a score that passes by rounding' stops 30

# The budget for pairs covers one shared score, but not seven.
{
  total=$(seq -s ' + ' -f 'x%g' 0 6)
  echo "$(variables 7), p, i, n, t"
  echo "when $total > 0: x0' = x0 - 1"
  seq 6 | sed "s/.*/when $total > 0 and x& > 0: x&' = x& - 1, t' = t + 1/"
  echo "when p = 0 and i < n: p' = 1"
  seq 440 | sed "s/.*/when p = &: p' = & + 1/"
  echo "when p = 440 + 1: p' = 0, i' = i + 1"
} | expect_verdict 'a chain at the end of its budget' stops 30
