#!/bin/sh
# Runs the built program, $PROGRAM, to full speed and back at every corner of its conditions.
set -eu
. "$(dirname "$0")/helpers.sh"

# Checks what `expect_result` does, and that the cycle ends at rest.
expect_stop() {
  expect_result "$@"
  expect_line '^ *[0-9.]+  off +-?[012] ' 'a still rotor'
}

check_corner() {
  expect_stop 0 completed $corner --imbalance 2 --hold 20s
  expect_stop 3 unbalanced $corner --imbalance 8 --speed 2000 --hold 0s
  expect_stop 3 unbalanced $corner --imbalance 8 --at 25s
  expect_stop 3 unbalanced $corner --imbalance 50 --at 55s
  expect_stop 1 'fault too_slow: ' $corner --drag 500 --at 55s

  # With no hold, each of these rotors is being braked at 45 s.
  expect_stop 0 completed $corner --hold 0s --drag 40
  expect_stop 3 unbalanced $corner --hold 0s --drag 40 --imbalance 50 --at 45s
  expect_stop 1 'fault seized: ' $corner --hold 0s --drag 200 --at 45s

  # Each whole gram between 2 g and 8 g, on either side of the threshold in README.md.
  if [ $load = 0 ]; then threshold=4; else threshold=6; fi
  for grams in 3 4 5 6 7; do
    if [ $grams -lt $threshold ]; then outcome='0 completed'; else outcome='3 unbalanced'; fi
    expect_stop $outcome $corner --imbalance $grams --speed 2000 --hold 20s
    expect_stop $outcome $corner --imbalance $grams --hold 30s --at 55s
  done
}

at_each_corner check_corner

# With two pole pairs, these are all the angles that the motor can tell apart.
for angle in $(seq 0 3 179); do
  expect_stop 0 completed --angle "$angle" --speed 2000 --hold 0s
done
