#!/bin/sh
# Checks that the built program, $PROGRAM, prints the sample traces in README.md.
set -eu
. "$(dirname "$0")/helpers.sh"

# Checks the exit code and the output of the indented block whose prompt begins with the option $2.
expect_sample() {
  sed -n "/^    \\$ out\\/centrifuge $2 /,/^[^ ]/p" "$(dirname "$0")/../README.md" \
    | sed -e '$d' -e 's/^    //' > sample
  options=$(sed -n '1s/^\$ out\/centrifuge //p' sample)
  sed -e '1d' -e '$d' sample > expected
  grep -q '^limits ' expected

  run_cycle $options
  diff expected trace
  [ "$code" = "$1" ]
}

expect_sample 3 --imbalance
expect_sample 0 --cut
expect_sample 0 --brake
