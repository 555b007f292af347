#!/bin/sh
# Brakes the built program, $PROGRAM, softly: at full size, at every setting and at the corners.
set -eu
. "$(dirname "$0")/helpers.sh"

# Checks that a cycle at the setting $1 ends at rest, that no row of its brake phase is above its
# share of 3.5 A by more than the noise, and that its blind braking is within 2% of its rate.
# The other arguments are the options.
expect_soft() {
  setting=$1
  shift
  expect_result 0 completed --every 100ms --brake $setting "$@"
  awk -v brake=$setting '
    $2 == "brake" && -$7 > 0.035 * brake + 0.05 { is_hard = 1 }
    $2 == "blind-brake" && !began { began = $1 }
    $2 == "settle" && !ended { ended = $1 }
    $2 == "off" && $1 != "drive" { is_still = -2 <= $3 && $3 <= 2 }
    END {
      share = 400 / (ended - began) / (1.7 * brake)
      exit !(!is_hard && is_still && 0.98 <= share && share <= 1)
    }
  ' trace || fail "the braking didn't follow its setting"
}

for brake in $(seq 20 100); do
  expect_soft "$brake" --speed 2000 --hold 0s
done

expect_soft 20 --load 0 --drag 40 --speed 2000 --hold 0s

check_corner() {
  for brake in 20 45; do
    expect_soft $brake $corner --hold 0s --imbalance 2

    # With no hold, each of these rotors is being braked at 45 s.
    soft="--brake $brake $corner --hold 0s"
    expect_result 0 completed $soft --drag 40
    expect_result 0 completed $soft --cut 45s --cut-for 20s
    expect_result 3 unbalanced $soft --drag 40 --imbalance 50 --at 45s
    expect_result 3 unbalanced $soft --cut 45s --cut-for 20s --imbalance 8 --at 50s
    expect_result 1 'fault seized' $soft --drag 200 --at 45s
    expect_result 1 'fault undervoltage' $soft --cut 45s
    expect_line '^ *[0-9.]+  off +(1[0-4][0-9]{2}|[0-9]{1,3}) ' 'a supply until under 1,500 rpm'
  done
}

at_each_corner check_corner
