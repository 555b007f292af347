#!/bin/sh
# Checks that the built program, $PROGRAM, prints the very traces that were recorded here.
# One wrong bit in any tick soon shows in the sensors' rounding, and so in the checksum.
#
# After a deliberate change to the firmware or the machine, put in the new numbers that it prints.
set -eu
. "$(dirname "$0")/helpers.sh"

status=0
while read -r expected_code expected_sum options; do
  case $expected_code in '' | '#') continue ;; esac
  run_cycle $options
  sum=$(cksum < trace | cut -d ' ' -f 1)
  if [ "$code $sum" != "$expected_code $expected_sum" ]; then
    echo "this trace has changed: $code $sum $options"
    status=1
  fi
done << 'END'
# A batch of ordinary cycles.
0 3590624287 --hold 30m --every 100ms
0 3613209903 --every 1ms
0 3427250560 --speed 12000 --hold 180s --load 100 --winding 25 --supply 48 --seed 11
0 4111814271 --speed 3000 --hold 40s --load 20 --winding 10 --supply 44 --seed 12
0 1453938564 --speed 4000 --hold 240s --load 300 --winding 60 --supply 52 --seed 13
0 415819654  --speed 5000 --hold 90s --load 180 --winding 85 --supply 46 --seed 14
0 2123147594 --speed 6000 --hold 150s --load 60 --winding 35 --supply 50 --seed 15
0 2648352099 --speed 7000 --hold 30s --load 240 --winding 0 --supply 47 --seed 16
0 3393660546 --speed 8000 --hold 200s --load 0 --winding 70 --supply 51 --seed 17
0 1965889646 --speed 9000 --hold 60s --load 130 --winding 45 --supply 45 --seed 18
0 4154835734 --speed 10000 --hold 120s --load 280 --winding 20 --supply 49 --seed 19
0 3467925088 --speed 11000 --hold 100s --load 90 --winding 95 --supply 48 --seed 20
0 4175459158 --speed 12000 --hold 45s --load 210 --winding 100 --supply 44 --seed 21
0 2829576535 --speed 2000 --hold 270s --load 160 --winding 30 --supply 52 --seed 22
0 4047506645 --speed 6500 --hold 170s --load 40 --winding 55 --supply 46 --seed 23
3 3076389217 --speed 12000 --hold 180s --load 150 --winding 40 --supply 48 --seed 24 --imbalance 10 --at 120s
3 245394240  --speed 4500 --hold 120s --load 70 --winding 15 --supply 50 --seed 25 --imbalance 10 --at 80s
3 212734726  --speed 8500 --hold 200s --load 260 --winding 65 --supply 45 --seed 26 --imbalance 10 --at 150s
3 1063879959 --speed 10500 --hold 90s --load 10 --winding 80 --supply 52 --seed 27 --imbalance 10 --at 60s
3 1165373308 --speed 2500 --hold 240s --load 190 --winding 50 --supply 47 --seed 28 --imbalance 10 --at 200s
1 3484396212 --speed 9000 --hold 120s --load 120 --winding 30 --supply 49 --seed 29 --drag 200
1 3692549480 --speed 5000 --hold 60s --load 220 --winding 75 --supply 46 --seed 30 --drag 200

# Unusual ones.
1 122144024  --open-lead a --every 50us
1 367573738  --open-lead b --every 150us --angle 0
1 3337127512 --open-lead c --seed -5
0 375008567  --speed 2000 --hold 0s --every 50us
0 3388905512 --speed 2000 --hold 1s --every 350us --angle 359 --load 300
1 3973948895 --drag 130 --every 10ms
1 2039730711 --drag 500 --at 55s --every 7ms
0 381637783  --drag 60 --winding 100 --supply 44 --hold 10s --every 1s
3 4140623504 --imbalance 50 --every 1ms
0 255718632  --imbalance 2 --load 0 --at 17.00035s --hold 20s --every 51200us
0 3126938875 --hold 1s --every 1000h
1 2515575820 --open-lead b --angle 200
1 3162782209 --drag 130 --every 100s
0 3192488845 --speed 2000 --hold 1s --angle 160 --seed -7 --every 7000050us
1 924695920  --load 300 --drag 150 --at 10s --hold 0s --every 100s

# A bearing that seizes during the braking, and cycles that mustn't be taken for that.
1 3264959400 --drag 500 --at 216.3s --every 100s
1 874839154  --load 300 --winding 0 --hold 10s --drag 200 --at 60s --every 100s
1 2406449274 --imbalance 20 --drag 300 --at 230s --every 100s
1 1631300344 --drag 500 --at 216s --every 100s
0 2145263462 --load 0 --winding 100 --hold 10s --drag 40 --every 100s
3 1631297411 --load 0 --winding 100 --hold 10s --drag 40 --imbalance 50 --at 45s --every 100s
0 1033630620 --drag 500 --at 281s --every 100s

# Power cuts: ridden through, given up for, during the braking, and for good.
0 2217114308 --cut 60s --cut-for 2s --hold 40s --every 10ms
0 3490186550 --cut 60s --cut-for 2s --hold 30s --every 30s
0 3673996668 --cut 20s --cut-for 500ms --supply 44 --hold 0s --every 7ms
1 2065528851 --cut 40s --cut-for 10s --every 100ms
0 4088618880 --cut 45s --cut-for 50s --hold 0s --every 100ms
1 2559172086 --cut 15s --speed 4000 --every 1ms
1 1364256073 --imbalance 50 --at 60s --cut 61s --brief

# This handover leaves a little braking current, which mustn't be taken for a cut's.
0 988209003  --speed 2000 --hold 0s --load 30 --every 1ms

# A soft brake, and cycles that it mustn't change.
0 453296634  --brake 20 --hold 10s --every 60s
0 1207543442 --brake 20 --load 300 --winding 0 --brief
0 686987271  --brake 20 --cut 300s --cut-for 10s --brief
0 1207543442 --brake 20 --cut 402s --brief
3 336677204  --brake 20 --imbalance 10 --at 300s --brief
0 3427917161 --brake 100 --hold 10s --every 100s
3 429401251  --brake 20 --imbalance 10 --at 60s --every 100s
1 3608370866 --brake 50 --cut 60s --cut-for 10s --every 100s
0 2966528799 --speed 2000 --hold 0s --brake 37 --drag 25 --supply 52 --cut 8.3s --cut-for 500ms --every 4s

# The list of options.
0 2435944456 --help
END

exit $status
