#!/bin/sh
# Cuts the power of the built program, $PROGRAM, at full size and at every corner of its conditions.
set -eu

# Checks a brief cycle's exit code, and its result and mains lines.
expect_brief() {
  expected=$1
  printf 'result       %s\nmains        %s\nlimits       kept\n' "$2" "$3" > expected
  shift 3
  code=0
  "$PROGRAM" "$@" --brief > trace || code=$?
  if [ "$code" != "$expected" ] || ! diff expected trace; then
    echo "$*: expected exit code $expected and the lines above, and got $code"
    exit 1
  fi
}

power_lost='fault power_lost: the mains were off for too long'
undervoltage="fault undervoltage: the supply's voltage was too low"
too_slow="fault too_slow: the rotor couldn't reach or keep its speed"
unbalanced='unbalanced load, braked to rest'

expect_brief 0 completed 'off at 60.000 s, back at 62.000 s' --cut 60s --cut-for 2s
expect_brief 0 completed 'off at 28.000 s, back at 28.500 s' \
  --supply 44 --winding 100 --load 0 --hold 10s --cut 28s --cut-for 500ms
expect_brief 1 "$power_lost" 'off at 60.000 s, back at 70.000 s' --cut 60s --cut-for 10s
expect_brief 1 "$undervoltage" 'off at 60.000 s, not back' --cut 60s
expect_brief 0 completed 'off at 220.000 s, back at 268.000 s' --cut 220s --cut-for 48s
expect_brief 3 "$unbalanced" 'off at 60.000 s, back at 62.000 s' \
  --imbalance 10 --at 60.2s --cut 60s --cut-for 2s
expect_brief 1 "$too_slow" 'off at 60.000 s, back at 61.000 s' \
  --drag 300 --at 60.5s --cut 60s --cut-for 1s
expect_brief 1 "$too_slow" 'off at 60.000 s, back at 63.000 s' \
  --drag 500 --at 60s --cut 60s --cut-for 3s
expect_brief 1 "$undervoltage" 'off at 4.000 s, not back' --cut 4s --cut-for 1s
expect_brief 0 completed 'off at 283.830 s, not back' --cut 283.83s

# On the weakest supply, a cut excuses a hold for long enough to recover, and no longer.
set -- --supply 44 --load 300 --at 60s --cut 60s
expect_brief 1 "$too_slow" 'off at 60.000 s, back at 61.000 s' "$@" --drag 145 --cut-for 1s
expect_brief 1 "$too_slow" 'off at 60.000 s, back at 61.000 s' "$@" --drag 150 --cut-for 1s
expect_brief 1 "$too_slow" 'off at 60.000 s, back at 60.010 s' \
  "$@" --drag 155 --cut-for 10ms --brake 20
set -- --supply 44 --load 0 --winding 100 --drag 40 --hold 40s --cut 60s
expect_brief 0 completed 'off at 60.000 s, back at 62.000 s' "$@" --cut-for 2s
expect_brief 1 "$power_lost" 'off at 60.000 s, back at 63.000 s' "$@" --cut-for 3s

# Cuts the power for 2 s from second $1, and compares the speed that's lost with a free coast's, by
# the machine's equations. The hold then has to end at its speed, and never be 50 rpm above it.
expect_ride() {
  off=$1 speed=$2
  shift 2
  set -- "$@" --speed $speed --drag $drag --cut ${off}s --cut-for 2s --hold 50s --every 50ms
  "$PROGRAM" "$@" > trace
  awk -v off=$off -v speed=$speed -v load=$load -v drag=$drag '
    $2 !~ /^(spin-up|hold)$/ { next }
    $1 == off { coast = $3 / 9.5493 }
    $1 == off + 2 { after = $3 }
    $3 > top { top = $3 }
    { last = $3 }
    END {
      inertia = 0.003 + load * 6.4e-6
      friction = 0.004 + drag / 1000
      for (ms = 0; ms < 2000; ms++) coast -= (2.5e-8 * coast ^ 2 + friction) / inertia / 1000
      loss = coast * 9.5493 - after
      exit !(after > 0 && loss > 0 && loss <= 100 && top <= speed + 50 && last >= speed - 2)
    }
  ' trace || { echo "$*: the cut wasn't ridden through"; exit 1; }
}

# Prints the time from 11,000 rpm to 1,500 rpm in a cycle's braking, in hundredths of a second.
braking_time() {
  "$PROGRAM" "$@" --every 10ms | awk '$2 == "brake" && 1500 < $3 && $3 <= 11000' | wc -l
}

for load in 0 300; do
  for winding in 0 100; do
    for supply in 44 52; do
      set -- --load $load --winding $winding --supply $supply
      for drag in 0 40; do
        expect_ride 26 12000 "$@"
        expect_ride 62 12000 "$@"
        expect_ride 20 2000 "$@"
      done

      expect_brief 1 "$power_lost" 'off at 26.000 s, back at 29.000 s' "$@" --cut 26s --cut-for 3s
      expect_brief 1 "$power_lost" 'off at 20.000 s, back at 23.000 s' \
        "$@" --speed 2000 --cut 20s --cut-for 3s

      # With no hold, each of these rotors is being braked at 45 s.
      set -- "$@" --hold 0s
      expect_brief 0 completed 'off at 45.000 s, back at 65.000 s' "$@" --cut 45s --cut-for 20s
      expect_brief 3 "$unbalanced" 'off at 45.000 s, back at 65.000 s' \
        "$@" --cut 45s --cut-for 20s --imbalance 8 --at 50s
      expect_brief 1 'fault seized: the rotor slowed faster than it was braked' \
        'off at 45.000 s, back at 49.000 s' "$@" --cut 45s --cut-for 4s --drag 200 --at 46s

      set -- --load $load --winding $winding --supply $supply --hold 20s
      usual=$(braking_time "$@")
      found=$(braking_time "$@" --cut 44s)
      if [ "$usual" -lt 1000 ] || [ $((found * 50)) -lt $((usual * 49)) ] \
        || [ $((found * 50)) -gt $((usual * 51)) ]; then
        echo "$*: the braking took $found in a cut, and $usual without one"
        exit 1
      fi
    done
  done
done
