# What the scripts in this folder share. Each runs the built program, $PROGRAM, in an empty folder.

# Ends the script, and says which case failed. That's kept in a file, since a case often runs at the
# end of a pipe, which can't set a variable.
fail() {
  echo "$(cat description): $1"
  exit 1
}

# expect_exit DESCRIPTION CODE SECONDS ARGUMENT...
# Runs the program, and saves what it prints in the files out and err.
expect_exit() {
  echo "$1" > description
  expected_code=$2 seconds=$3 code=0
  shift 3
  timeout "$seconds" "$PROGRAM" "$@" > out 2> err || code=$?
  [ "$code" != 124 ] || fail "'$*' took over $seconds seconds"
  [ "$code" = "$expected_code" ] \
    || fail "'$*' exited with $code, and not $expected_code: $(head -n 6 out; cat err)"
}

# expect_verdict DESCRIPTION VERDICT SECONDS [OPTION...]
# Proves the loop on standard input, and has a second run check the report, each within the limit.
# It leaves the files loop and report, and what `check` printed in out.
expect_verdict() {
  description=$1 verdict=$2 limit=$3
  shift 3
  case $verdict in
    stops) prove_code=0 check_code=0 judgment=stops ;;
    endless) prove_code=1 check_code=1 judgment=endless ;;
    unknown) prove_code=3 check_code=4 judgment=rejected ;;
    *) echo "$description: '$verdict' isn't a verdict"; exit 1 ;;
  esac

  cat > loop
  expect_exit "$description" "$prove_code" "$limit" prove loop "$@"
  mv out report
  expect_exit "$description" "$check_code" "$limit" check loop report
  grep -q "^$judgment: " out || fail "expected check to say $judgment, but got: $(cat out)"
}

# Each of these takes a file that the last case left, and some text.
expect_text() { grep -qF -- "$2" "$1" || fail "expected '$2' in: $(head "$1")"; }
expect_line() { grep -qxF -- "$2" "$1" || fail "expected the line '$2' in: $(head "$1")"; }
expect_no_text() { ! grep -F -- "$2" "$1" || fail "expected no '$2' in $1"; }

# Declares $1 variables, from x0 on.
variables() { echo "variables $(seq -s ', ' -f 'x%g' 0 $(($1 - 1)))"; }
