#!/bin/sh
# Runs the built program, $PROGRAM, to full speed and back at every corner of its conditions.
set -eu

# Checks a cycle's exit code, which would be 4 if it broke a limit, and that it ends at rest.
expect_cycle() {
  expected=$1
  shift
  code=0
  "$PROGRAM" "$@" > trace || code=$?
  if [ "$code" != "$expected" ] || ! grep -Eq '^ *[0-9.]+  off +-?[012] ' trace; then
    echo "$*: expected exit code $expected and a still rotor, but got $code:"
    tail -n 12 trace
    exit 1
  fi
}

for load in 0 300; do
  for winding in 0 100; do
    for supply in 44 52; do
      set -- --load $load --winding $winding --supply $supply
      expect_cycle 0 "$@" --imbalance 2 --hold 20s
      expect_cycle 3 "$@" --imbalance 8 --speed 2000 --hold 0s
      expect_cycle 3 "$@" --imbalance 8 --at 25s
      expect_cycle 3 "$@" --imbalance 50 --at 55s
      expect_cycle 1 "$@" --drag 500 --at 55s

      # With no hold, each of these rotors is being braked at 45 s.
      expect_cycle 0 "$@" --hold 0s --drag 40
      expect_cycle 3 "$@" --hold 0s --drag 40 --imbalance 50 --at 45s
      expect_cycle 1 "$@" --hold 0s --drag 200 --at 45s
      grep -q '^result  *fault seized: ' trace

      # Each whole gram between those, on either side of the threshold in NOTES.md.
      if [ $load = 0 ]; then threshold=4; else threshold=6; fi
      for grams in 3 4 5 6 7; do
        if [ $grams -lt $threshold ]; then outcome=0; else outcome=3; fi
        expect_cycle $outcome "$@" --imbalance $grams --speed 2000 --hold 20s
        expect_cycle $outcome "$@" --imbalance $grams --hold 30s --at 55s
      done
    done
  done
done

# With two pole pairs, these are all the angles that the motor can tell apart.
for angle in $(seq 0 3 179); do
  expect_cycle 0 --angle "$angle" --speed 2000 --hold 0s
done
