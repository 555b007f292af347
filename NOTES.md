# Notes

## Open questions
None.

## Rules that must always hold
1. The motor never carries more than 12 A, and the supply stays between 36 V and 60 V, even while
   braking.
2. The firmware's arithmetic never overflows or wraps, whatever its sensors read. Only an angle
   starts again, after a full turn, which is done in one place as an explicit remainder.
3. While the observer is in charge, its angle is within 15 electrical degrees of the true one.
4. A failed start ends in a reported fault with the drive off, and the drive never comes back on.
   It goes off at once, and doesn't wait for a coasting rotor, so a trace can end at 300 rpm.
5. An unbalanced load is braked gently to a standstill, and a balanced one is left to finish.
6. The firmware knows nothing of the machine but its phase currents and its supply voltage.
7. A cycle of several minutes runs in seconds, and no tick allocates.
8. Running ahead never changes a trace. It's what running tick by tick would give, on any number of
   cores.
9. A run that breaks a limit of rule 1 or 3 in any tick says so, and exits with 4.
10. A cycle is never lengthened for the imbalance detector, since the hold's length belongs to the
    user.
11. A cycle whose rotor was jammed, by a drag of 200 mN m or more, for 1.5 s of the `brake` phase
    ends in a reported fault.
12. A sound machine, with a drag of 40 mN m or less, is never reported as `seized`, whatever the
    imbalance.

## Other rules
- The imbalance threshold is about 4 g in an empty rotor and 6 g in a full one. The detector is deaf
  below 1,200 rpm and fully alert from 1,700 rpm, which is why the lowest speed is 2,000 rpm.
  Below 1,700 rpm its threshold is doubled, so that a bearing that seizes isn't taken for an
  imbalance.
- The detector listens for as long as the observer is in charge. An imbalance that it finds during
  the braking is reported too, and the braking carries on as it was.
- The detector needs up to 1.5 s above 1,700 rpm for 8 g or more, and longer near the threshold. An
  imbalance that doesn't get that time isn't reported. Within a gram of the threshold, the sensors'
  noise can decide either way. So with `--speed 2000 --hold 0s`, a full rotor with 6 g is reported
  in only two runs of three.
- A start may fail if the drag is above 40 mN m.
- A rotor that takes over two minutes to reach its speed, stalls, or falls 200 rpm short during the
  hold is braked to rest, and reported as the fault `too_slow`. It's still `too_slow` if its bearing
  has seized.
- After `seized`, the braking carries on to rest as it was. A drag that begins after the `brake`
  phase isn't reported as `seized`.
- After any fault but those two, the drive switches off at once, and the trace ends even if the rotor
  is still coasting. That fault is the one reported, even if one of those two came first.
- If a cycle has both a fault and an imbalance, the fault is what's reported.
- The drive takes the rotor to be still below about 2 rpm. Under heavy drag it may switch off at up
  to about 10 rpm, and the drag then stops the rotor.
- Times are rounded down to whole ticks, and the hold lasts one tick longer than that. The same
  options always give the same trace.
