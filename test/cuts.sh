#!/bin/sh
# Cuts the power of the built program, $PROGRAM, at full size and at every corner of its conditions.
set -eu
. "$(dirname "$0")/helpers.sh"

# Checks that a brief cycle's exit code is $1, and that it prints just the result $2, the mains line
# $3 and `kept`. The other arguments are the options.
expect_brief() {
  brief_code=$1 result=$2 mains=$3
  shift 3
  expect_result "$brief_code" "$result" "$@" --brief
  printf 'result       %s\nmains        %s\nlimits       kept\n' "$result" "$mains" \
    | diff - trace || fail 'expected the lines above'
}

power_lost='fault power_lost: the mains were off for too long'
undervoltage="fault undervoltage: the supply's voltage was too low"
too_slow="fault too_slow: the rotor couldn't reach or keep its speed"
seized='fault seized: the rotor slowed faster than it was braked'
unbalanced='unbalanced load, braked to rest'

expect_brief 0 completed 'off at 60.000 s, back at 62.000 s' --cut 60s --cut-for 2s
expect_brief 0 completed 'off at 28.000 s, back at 28.500 s' \
  --supply 44 --winding 100 --load 0 --hold 10s --cut 28s --cut-for 500ms
expect_brief 1 "$power_lost" 'off at 60.000 s, back at 70.000 s' --cut 60s --cut-for 10s
expect_brief 1 "$undervoltage" 'off at 60.000 s, not back' --cut 60s
expect_brief 0 completed 'off at 220.000 s, back at 268.000 s' --cut 220s --cut-for 48s
expect_brief 3 "$unbalanced" 'off at 60.000 s, back at 62.000 s' \
  --imbalance 10 --at 60.2s --cut 60s --cut-for 2s
expect_brief 1 "$too_slow" 'off at 60.000 s, back at 61.000 s' \
  --drag 300 --at 60.5s --cut 60s --cut-for 1s
expect_brief 1 "$too_slow" 'off at 60.000 s, back at 63.000 s' \
  --drag 500 --at 60s --cut 60s --cut-for 3s
expect_brief 1 "$undervoltage" 'off at 4.000 s, not back' --cut 4s --cut-for 1s
expect_brief 0 completed 'off at 283.830 s, not back' --cut 283.83s

# On the weakest supply, a cut excuses a hold for long enough to recover, and no longer.
full_rotor='--supply 44 --load 300 --at 60s --cut 60s'
expect_brief 1 "$too_slow" 'off at 60.000 s, back at 61.000 s' $full_rotor --drag 145 --cut-for 1s
expect_brief 1 "$too_slow" 'off at 60.000 s, back at 61.000 s' $full_rotor --drag 150 --cut-for 1s
expect_brief 1 "$too_slow" 'off at 60.000 s, back at 60.010 s' \
  $full_rotor --drag 155 --cut-for 10ms --brake 20
empty_rotor='--supply 44 --load 0 --winding 100 --drag 40 --hold 40s --cut 60s'
expect_brief 0 completed 'off at 60.000 s, back at 62.000 s' $empty_rotor --cut-for 2s
expect_brief 1 "$power_lost" 'off at 60.000 s, back at 63.000 s' $empty_rotor --cut-for 3s

# At the present corner, cuts the power for 2 s from second $1 of a cycle to $2 rpm, with a drag of
# $3. Compares the speed that's lost with a free coast's, by the machine's equations. The hold then
# has to end at its speed, and never be 50 rpm above it.
expect_ride() {
  off=$1 speed=$2 drag=$3
  expect_result 0 completed \
    $corner --speed $speed --drag $drag --cut ${off}s --cut-for 2s --hold 50s --every 50ms
  awk -v off=$off -v speed=$speed -v load=$load -v drag=$drag '
    $2 !~ /^(spin-up|hold)$/ { next }
    $1 == off { coast = $3 / 9.5493 }
    $1 == off + 2 { after = $3 }
    $3 > top { top = $3 }
    { last = $3 }
    END {
      inertia = 0.003 + load * 6.4e-6
      friction = 0.004 + drag / 1000
      for (ms = 0; ms < 2000; ms++) coast -= (2.5e-8 * coast ^ 2 + friction) / inertia / 1000
      loss = coast * 9.5493 - after
      exit !(after > 0 && loss > 0 && loss <= 100 && top <= speed + 50 && last >= speed - 2)
    }
  ' trace || fail "the cut wasn't ridden through"
}

# Prints the time from 11,000 rpm to 1,500 rpm in a cycle's braking, in hundredths of a second.
braking_time() {
  "$PROGRAM" "$@" --every 10ms | awk '$2 == "brake" && 1500 < $3 && $3 <= 11000' | wc -l
}

check_corner() {
  for sound_drag in 0 40; do
    expect_ride 26 12000 $sound_drag
    expect_ride 62 12000 $sound_drag
    expect_ride 20 2000 $sound_drag
  done

  expect_brief 1 "$power_lost" 'off at 26.000 s, back at 29.000 s' $corner --cut 26s --cut-for 3s
  expect_brief 1 "$power_lost" 'off at 20.000 s, back at 23.000 s' \
    $corner --speed 2000 --cut 20s --cut-for 3s

  # With no hold, each of these rotors is being braked at 45 s.
  braking="$corner --hold 0s --cut 45s"
  expect_brief 0 completed 'off at 45.000 s, back at 65.000 s' $braking --cut-for 20s
  expect_brief 3 "$unbalanced" 'off at 45.000 s, back at 65.000 s' \
    $braking --cut-for 20s --imbalance 8 --at 50s
  expect_brief 1 "$seized" 'off at 45.000 s, back at 49.000 s' \
    $braking --cut-for 4s --drag 200 --at 46s

  usual=$(braking_time $corner --hold 20s)
  found=$(braking_time $corner --hold 20s --cut 44s)
  if [ "$usual" -lt 1000 ] || [ $((found * 50)) -lt $((usual * 49)) ] \
    || [ $((found * 50)) -gt $((usual * 51)) ]; then
    echo "$corner: the braking took $found in a cut, and $usual without one"
    exit 1
  fi
}

at_each_corner check_corner
