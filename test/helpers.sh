# What the scripts here share. It has no #! line, so that it isn't run as one of them.

# Runs the built program, $PROGRAM, with these options. Leaves its output in the file `trace`, and
# its exit code in $code.
run_cycle() {
  last_options=$*
  code=0
  "$PROGRAM" "$@" > trace || code=$?
}

# Ends the script, saying what was wrong with the last cycle.
fail() {
  echo "$last_options: $1"
  tail -n 12 trace
  exit 1
}

# Checks that the last cycle printed a line that matches the pattern $1. $2 says what that means.
expect_line() {
  grep -Eq "$1" trace || fail "expected $2"
}

# Runs a cycle, and checks that its exit code is $1, which would be 4 if it broke a limit, and that
# its result begins with $2. The other arguments are the options.
expect_result() {
  expected_code=$1 expected_result=$2
  shift 2
  run_cycle "$@"
  [ "$code" = "$expected_code" ] || fail "expected exit code $expected_code, but got $code"
  expect_line "^result +$expected_result" "the result $expected_result"
}

# Calls the function $1 at each corner of the machine's conditions. It finds the corner's options in
# $corner, and its load in $load.
at_each_corner() {
  for load in 0 300; do
    for winding in 0 100; do
      for supply in 44 52; do
        corner="--load $load --winding $winding --supply $supply"
        "$1"
      done
    done
  done
}
