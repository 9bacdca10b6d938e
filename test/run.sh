#!/bin/sh
# Tests the output and exit codes of the built program, on the examples and on very large input.
set -eu
. "$(dirname "$0")/helpers.sh"

examples=$(dirname "$0")/../examples
expect_verdict halves stops 60 < "$examples/halves.loop"
expect_text report 'let c3 = y - 1'
expect_verdict nested stops 60 < "$examples/nested.loop"
expect_text report 'score2 = i - j'
expect_verdict inward stops 60 < "$examples/inward.loop"
expect_text report 'branch 2 has score1 = -x'
expect_exit "another loop's certificate" 4 60 check "$examples/overshoot.loop" report
expect_verdict overshoot endless 60 < "$examples/overshoot.loop"
expect_verdict thrown unknown 60 < "$examples/thrown.loop"
expect_verdict euclid stops 60 < "$examples/euclid.loop"
expect_text report 'score1 = x + y'

sed 's/score1 = x + y/score1 = x/' report > forged
expect_exit 'a forged score' 4 60 check "$examples/euclid.loop" forged

# 5,000 branches in a row, and a last one that takes $1 from x and starts them again.
long_lap() {
  echo 'variables step, x'
  seq 0 4999 | sed "s/.*/when step = &: step' = & + 1/"
  echo "when step = 5000 and x > 0: step' = 0, x' = x - $1"
}
long_lap 1 | expect_verdict 'a long lap that counts down' stops 60
long_lap 0 | expect_verdict 'a long lap that goes on forever' endless 60
expect_text out '5,001 passes'
long_lap 1 | expect_exit 'a long lap from a pipe' 0 60 prove -

# These take 30 scores.
{
  echo "variables $(seq -s ', ' -f 'x%g' 1 30), n"
  for i in $(seq 30 -1 1); do
    printf "when x$i > 0: x$i' = x$i - 1"
    for j in $(seq $((i + 1)) 30); do printf ", x$j' = n"; done
    echo
  done
} | expect_verdict '30 nested counters' stops 60
expect_text report 'score30 = x30'

# Numbers of 10,000 digits.
huge=$(printf '1%09999d' 7)
echo "variables x when x < $huge: x' = x + 1" | expect_verdict 'a huge bound' stops 60
echo "variables x when true: x' = 2*x - $huge" | expect_verdict 'a huge start' endless 60
expect_text report "start x = $huge"

# The same size in three variables and two branches, where a difference of 1 decides the verdict.
edge() {
  printf '%s\r\n' "variables x, y, z # with CR LF line ends" \
    "when x > $huge*y and y >= $huge: x' = x - $huge*(y - $huge) - $1, z' = 2*$huge" \
    "when $huge*z > $huge + 1: z' = z - $huge"
}
edge 1 | expect_verdict 'a margin of 1' stops 60
expect_text report 'score2 = z'
expect_text report "$huge*c2 = "
edge 0 > no_margin
expect_exit 'no margin, with the certificate for 1' 4 60 check no_margin report
expect_verdict 'no margin' endless 60 < no_margin
expect_text report "y = $huge,"

printf "variables x\rwhen x > 0: x' = x - 1 # down\rwhen x < 0: skip\r" > loop
expect_exit 'a hidden branch' 2 60 prove loop
expect_text err "a comment's line must end with LF or CR LF"

echo "variables x when $(printf '%0100000d' 0 | tr 0 '(')" > loop
expect_exit 'deep parentheses' 2 60 prove loop
expect_text err 'too many nested parentheses'

expect_exit 'a missing file' 2 60 check missing report
expect_text err 'no such file or folder'

expect_exit 'the help' 0 60 --help
expect_text out usage
