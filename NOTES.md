# Notes

## Open questions
None.

## Rules that must always hold
1. The motor never carries more than 12 A, and the supply stays between 36 V and 60 V, even while
   braking.
2. The firmware's arithmetic never overflows or wraps, whatever its sensors read. Only an angle
   starts again, after a full turn, which is done in one place as an explicit remainder.
3. While the observer is in charge, its angle is within 15 electrical degrees of the true one.
4. A failed start ends in a reported fault with the drive off, and the drive never comes back on.
   It goes off at once, and doesn't wait for a coasting rotor, so a trace can end at 300 rpm.
5. An unbalanced load is braked gently to a standstill, unless the supply gives out in a cut, and a
   balanced one is left to finish.
6. The firmware knows nothing of the machine but its phase currents and its supply voltage.
7. A cycle of several minutes runs in seconds, and no tick allocates.
8. Running ahead never changes a trace. It's what running tick by tick would give, on any number of
   cores.
9. A run that breaks a limit of rule 1 or 3 in any tick says so, and exits with 4.
10. A cycle is never lengthened for the imbalance detector, since the hold's length belongs to the
    user.
11. A cycle whose rotor was jammed, by a drag of 200 mN m or more, for 1.5 s of the `brake` phase
    ends in a reported fault.
12. A sound machine, with a drag of 40 mN m or less, is never reported as `seized`, whatever the
    imbalance.
13. While the observer is in charge of a sound machine above 1,500 rpm, no power cut switches the
    drive off.
14. Rules 1, 3 and 6 hold whenever the mains fail or return. The firmware isn't told of a cut.
15. A cycle that was given up for a cut is never driven again, and always ends in a reported fault.
16. A cycle without `--brake`, or with 100, is just what it would be if there were no such option, in
    its output and in its speed.
17. While the mains are on, a cycle that's going well is never asked to brake harder than its setting.
18. A rotor that's known to be unbalanced is never kept spinning longer for the sake of a soft brake.
19. No hold goes on while it's over 200 rpm short, except during a cut and the 5 s after the mains
    return.
20. After its first second, a soft blind braking never speeds up a sound machine, unless a cut or a
    new drag disturbs it.

## Other rules
- The imbalance threshold is about 4 g in an empty rotor and 6 g in a full one. The detector is deaf
  below 1,200 rpm and fully alert from 1,700 rpm, which is why the lowest speed is 2,000 rpm.
  Below 1,700 rpm its threshold is doubled, so that a bearing that seizes isn't taken for an
  imbalance.
- The detector listens for as long as the observer is in charge. An imbalance that it finds during
  the braking is reported too, and the braking carries on at full strength.
- The detector needs up to 1.5 s above 1,700 rpm for 8 g or more, and longer near the threshold. An
  imbalance that doesn't get that time isn't reported. Within a gram of the threshold, the sensors'
  noise can decide either way. So with `--speed 2000 --hold 0s`, a full rotor with 6 g is reported
  in only two runs of three.
- A start may fail if the drag is above 40 mN m.
- A rotor that takes over two minutes to reach its speed, stalls, or falls 200 rpm short during the
  hold is braked to rest, and reported as the fault `too_slow`. It's still `too_slow` if its bearing
  has seized. A cut adds nothing to those two minutes.
- Above 1,500 rpm, a cut of up to 2 s in spin-up or hold is ridden through, in the same phase and
  with its clock running. The rotor loses at most 100 rpm more than a free coast would, and then
  overshoots its speed by 50 rpm at most.
- From such a cut until 5 s after the mains return, a hold that's 200 rpm short isn't `too_slow`.
  One that's over 1,000 rpm short, or down to 1,500 rpm, still is at once. All of these go by the
  observer's estimate. A cut so short that the supply never reads under 42 V excuses nothing.
- A cut that lasts 3 s of spin-up or hold is the fault `power_lost`. The rotor is braked on its own
  energy, and to rest if the mains return. Of `power_lost` and `too_slow` the first stands, so a jam
  in a long cut may be `too_slow`. A seizure replaces neither.
- Above 1,500 rpm, braking carries on through a cut of any length, within 10% of its usual rate, and
  the cut doesn't change its result. That includes the braking for an imbalance that's found early
  in a long cut.
- A cut is never taken for an imbalance or a seizure, and hides neither. The imbalance detector may
  need a second longer above 1,700 rpm. Within a gram of the threshold it's the noise that decides,
  so there the delay can be longer. A drag of 200 mN m or more that begins before the braking still
  ends in a fault.
- At 1,500 rpm or less, or while running blind, a cut may end in `undervoltage`. One that never ends
  does, unless the cycle ends first.
- `--brake` is a whole percentage from 20 to 100. It's the share of 3.5 A that the `brake` phase may
  use, and the share of 170 rpm a second at which `blind-brake` slows the rotor. The current only
  falls short of that share where the windings can't burn the energy.
- At any setting under 100, from one second into `blind-brake` until it ends, the true speed falls at
  that rate to within 15 rpm a second, over every 0.2 s. That's for a cycle that's going well and has
  no cut, with a drag of up to 40 mN m that began before the braking. At full strength, the rate only
  holds on average.
- With `--brake 20` and nothing else, `brake` takes 161 s and `blind-brake` 12 s, each to within 5%.
  At any setting and load, a sound machine has time to come to rest.
- The setting changes nothing before the braking. Once an imbalance or a fault has been found, the
  rotor is braked at full strength, so a cycle whose braking begins for one prints the same at any
  setting.
- A soft brake stays soft in a cut: its usual rate is the one for its setting. The setting doesn't
  limit the current that feeds the drive in a cut before the braking, which is about 1.1 A at 850 rpm.
  That stops within half a millisecond of the mains' return, at every supply: none of it is asked for
  by then, and the true current is down to a tenth of what it was, or to the noise.
- After `seized`, the braking carries on to rest, at full strength. A drag that begins after the
  `brake` phase isn't reported as `seized`.
- After any fault but `too_slow`, `power_lost` and `seized`, the drive switches off at once, and the
  trace ends even if the rotor is still coasting. That fault is the one reported, even if one of
  those three came first.
- If a cycle has both a fault and an imbalance, the fault is what's reported.
- The drive takes the rotor to be still below about 2 rpm. Under heavy drag it may switch off at up
  to about 10 rpm, and the drag then stops the rotor.
- Times are rounded down to whole ticks, and the hold lasts one tick longer than that. The same
  options always give the same trace.
- If the mains fail or return at the very time that the drive goes off, the drive went off first. If
  a row is due at that time anyway, the trace has just the one.
