#!/bin/sh
# Brakes the built program, $PROGRAM, softly: at full size, at every setting and at the corners.
set -eu

# Checks a cycle's exit code, which would be 4 if it broke a limit, and the start of its result.
expect_result() {
  expected=$1 result=$2
  shift 2
  code=0
  "$PROGRAM" "$@" > trace || code=$?
  if [ "$code" != "$expected" ] || ! grep -q "^result  *$result" trace; then
    echo "$*: expected exit code $expected and $result, but got $code:"
    tail -n 12 trace
    exit 1
  fi
}

# Checks that a cycle at the setting $1 ends at rest, that no row of its brake phase is above its
# share of 3.5 A by more than the noise, and that its blind braking is within 2% of its rate.
expect_soft() {
  brake=$1
  expect_result 0 completed --every 100ms --brake "$@"
  awk -v brake=$brake '
    $2 == "brake" && -$7 > 0.035 * brake + 0.05 { is_hard = 1 }
    $2 == "blind-brake" && !began { began = $1 }
    $2 == "settle" && !ended { ended = $1 }
    $2 == "off" && $1 != "drive" { is_still = -2 <= $3 && $3 <= 2 }
    END {
      share = 400 / (ended - began) / (1.7 * brake)
      exit !(!is_hard && is_still && 0.98 <= share && share <= 1)
    }
  ' trace || { echo "--brake $*: the braking didn't follow its setting"; exit 1; }
}

for brake in $(seq 20 100); do
  expect_soft "$brake" --speed 2000 --hold 0s
done

expect_soft 20 --load 0 --drag 40 --speed 2000 --hold 0s

for load in 0 300; do
  for winding in 0 100; do
    for supply in 44 52; do
      for brake in 20 45; do
        # With no hold, each of these rotors is being braked at 45 s.
        set -- $brake --load $load --winding $winding --supply $supply --hold 0s
        expect_soft "$@" --imbalance 2

        set -- --brake "$@"
        expect_result 0 completed "$@" --drag 40
        expect_result 0 completed "$@" --cut 45s --cut-for 20s
        expect_result 3 unbalanced "$@" --drag 40 --imbalance 50 --at 45s
        expect_result 3 unbalanced "$@" --cut 45s --cut-for 20s --imbalance 8 --at 50s
        expect_result 1 'fault seized' "$@" --drag 200 --at 45s

        # The rotor feeds the drive until it is under 1,500 rpm.
        expect_result 1 'fault undervoltage' "$@" --cut 45s
        grep -Eq '^ *[0-9.]+  off +(1[0-4][0-9]{2}|[0-9]{1,3}) ' trace
      done
    done
  done
done
