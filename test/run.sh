#!/bin/sh
# Tests the output and exit codes of the built program, $PROGRAM. It runs in an empty folder.
set -eu

# Runs a command, saves what it prints in the files out and err, and checks its exit code.
expect_exit() {
  expected_code=$1
  shift
  code=0
  "$@" > out 2> err || code=$?
  if [ "$code" != "$expected_code" ]; then
    echo "$*: expected exit code $expected_code, but got $code: $(cat err)"
    exit 1
  fi
}

expect_text() {
  grep -qF -- "$2" "$1" || { echo "expected '$2' in $1, but got: $(cat "$1")"; exit 1; }
}

# Proves a loop, and has a second run check the certificate. Both have to exit with the given code.
prove_and_check() {
  expect_exit "$1" "$PROGRAM" prove "$2"
  mv out certificate
  expect_exit "$1" "$PROGRAM" check "$2" certificate
}

examples=$(dirname "$0")/../examples
prove_and_check 0 "$examples/halves.loop"
expect_text certificate 'let c3 = y - 1'
prove_and_check 0 "$examples/nested.loop"
expect_text certificate 'score2 = i - j'
prove_and_check 0 "$examples/inward.loop"
expect_text certificate 'branch 2 has score1 = -x'
expect_exit 4 "$PROGRAM" check "$examples/overshoot.loop" certificate
prove_and_check 1 "$examples/overshoot.loop"
prove_and_check 0 "$examples/euclid.loop"
expect_text certificate 'score1 = x + y'

sed 's/score1 = x + y/score1 = x/' certificate > forged
expect_exit 4 "$PROGRAM" check "$examples/euclid.loop" forged

expect_exit 3 "$PROGRAM" prove "$examples/thrown.loop"
mv out certificate
expect_exit 4 "$PROGRAM" check "$examples/thrown.loop" certificate

# 5,000 branches in a row, which count x down, or else go around forever.
chain() {
  echo 'variables step, x'
  seq 0 4999 | sed "s/.*/when step = &: step' = & + 1/"
  echo "when step = 5000 and x > 0: step' = 0, x' = x - $1"
}
chain 1 > large
prove_and_check 0 large
chain 0 > large
prove_and_check 1 large
expect_text out '5,001 passes'

# 30 nested counters, which take 30 scores.
{
  echo "variables $(seq -s ', ' -f 'x%g' 1 30), n"
  for i in $(seq 30 -1 1); do
    printf "when x$i > 0: x$i' = x$i - 1"
    for j in $(seq $((i + 1)) 30); do printf ", x$j' = n"; done
    echo
  done
} > large
prove_and_check 0 large
expect_text certificate 'score30 = x30'

# Numbers of 10,000 digits.
huge=$(printf '1%09999d' 7)
echo "variables x when x < $huge: x' = x + 1" > large
prove_and_check 0 large
echo "variables x when true: x' = 2*x - $huge" > large
prove_and_check 1 large
expect_text certificate "start x = $huge"

# The same size in three variables and two branches, where a difference of 1 decides the verdict.
edge() {
  printf '%s\r\n' "variables x, y, z # with CR LF line ends" \
    "when x > $huge*y and y >= $huge: x' = x - $huge*(y - $huge) - $1, z' = 2*$huge" \
    "when $huge*z > $huge + 1: z' = z - $huge"
}
edge 1 > large
prove_and_check 0 large
expect_text certificate 'score2 = z'
expect_text certificate "$huge*c2 = "
edge 0 > large
expect_exit 4 "$PROGRAM" check large certificate
prove_and_check 1 large
expect_text certificate "y = $huge,"

printf "variables x\rwhen x > 0: x' = x - 1 # down\rwhen x < 0: skip\r" > hidden
expect_exit 2 "$PROGRAM" prove hidden
expect_text err "a comment's line must end with LF or CR LF"

echo "variables x when $(printf '%0100000d' 0 | tr 0 '(')" > large
expect_exit 2 "$PROGRAM" prove large
expect_text err 'too many nested parentheses'

expect_exit 2 "$PROGRAM" check missing certificate
expect_text err 'no such file or folder'

expect_exit 0 "$PROGRAM" --help
expect_text out usage
