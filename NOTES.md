# Notes

## Open questions
None.

## Rules that must always hold
1. The motor never carries more than 12 A, and the supply stays between 36 V and 60 V, even while
   braking and as the mains fail or return.
2. The firmware's arithmetic never overflows or wraps, whatever its sensors read. Only an angle
   starts again, after a full turn, which is done in one place as an explicit remainder.
3. While the observer is in charge, its angle is within 15 electrical degrees of the true one, even
   in a cut.
4. A run that breaks a limit of rule 1 or 3 in any tick says so, and exits with 4.
5. The firmware knows nothing of the machine, or of a cut, but its phase currents and its supply
   voltage.
6. A failed start ends in a reported fault with the drive off, and the drive never comes back on.
7. An unbalanced load is braked gently to a standstill, unless the supply gives out in a cut, and a
   balanced one is left to finish.
8. A cycle is never lengthened for the imbalance detector, since the hold's length belongs to the
   user.
9. A jam, which is a drag of 200 mN m or more, ends in a reported fault if it lasts for 1.5 s of the
   `brake` phase. A sound machine, with a drag of 40 mN m or less, is never reported as `seized`,
   whatever the imbalance.
10. While the observer is in charge of a sound machine above 1,500 rpm, no cut switches the drive
    off.
11. A cycle that was given up for a cut is never driven again, and always ends in a reported fault.
12. No hold goes on while the observer finds it over 200 rpm short, except during a cut and the 5 s
    after the mains return.
13. While the mains are on, a cycle that's going well is never asked to brake harder than its
    setting. Once an imbalance or a fault has been found, the rotor is braked at full strength.
14. After its first second, a soft blind braking never speeds up a sound machine, unless a cut or a
    new drag disturbs it. With neither, and in a cycle that's going well, its true rate is within
    15 rpm a second of its share over every 0.2 s. At full strength, the rate only holds on average.
15. A cycle of several minutes runs in seconds, and no tick allocates.
16. Running ahead never changes a trace, on any number of cores.

## Other rules

### Faults
- A start may fail if the drag is above 40 mN m.
- A spin-up that stalls or takes over two minutes is `too_slow`. A cut adds nothing to that time.
- After `too_slow`, `power_lost` or `seized`, the rotor is braked to rest. The first of those three
  stands, so a jam in a long cut may be `too_slow`.
- Any other fault switches the drive off at once, and is the one reported even if one of those three
  came first. The trace ends there, even if the rotor is still coasting.
- If a cycle has both a fault and an imbalance, the fault is what's reported.
- A drag that begins after the `brake` phase isn't reported as `seized`. One between 40 and 200 mN m
  may be, depending on the load, the speed and the temperature.

### The imbalance detector
- It's deaf below 1,200 rpm and fully alert from 1,700 rpm, which is why the lowest speed is
  2,000 rpm. Below 1,700 rpm its threshold is doubled.
- It needs more time near its threshold, and an imbalance that doesn't get that time isn't reported.
  Within a gram of the threshold, the sensors' noise can decide either way. So with
  `--speed 2000 --hold 0s`, a full rotor with 6 g is reported in only two runs of three.
- A cut hides no imbalance, but the detector may need a second longer above 1,700 rpm, or more
  within a gram of the threshold.

### Cuts
- A cut is ridden through in the same phase, with that phase's clock running.
- The 2.25 s of low readings needn't be on end. Only a reading of 43 V starts their count again. The
  capacitor can hide the first 0.55 s of a cut, and one that never reads under 42 V excuses nothing.
- Above 1,500 rpm, a cut of any length keeps the braking within 10% of its usual rate, and doesn't
  change its result. That includes the braking for an imbalance that's found early in a long cut.
- A jam that begins before the braking ends in a fault, even if a cut excuses the rest of the hold.
- At 1,500 rpm or less, or while running blind, any cut may end in `undervoltage`. One that never
  ends does, unless the cycle ends first.
- `--brake` doesn't limit the current that feeds the drive in a cut before the braking, which is
  about 1.1 A at 850 rpm. At every supply, none of it is asked for half a millisecond after the
  mains return.

### Braking
- With `--brake 20` and nothing else, `brake` takes 161 s and `blind-brake` 12 s, each to within 5%.
- The drive takes the rotor to be still below about 2 rpm. Under heavy drag it may switch off at up
  to about 10 rpm, and the drag then stops the rotor.

### Times
- Times are rounded down to whole ticks, and the hold lasts one tick longer than that. The same
  options always give the same trace.
- If the mains fail or return at the very time that the drive goes off, the drive went off first. If
  a row is due at that time anyway, the trace has just the one.
