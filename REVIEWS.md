# Reviews

## 2027-01-07, of 5708b05

One bug was found.

### Bug: on a 44 V supply, a cut can stop a slow hold from ever being `too_slow`

    centrifuge --supply 44 --load 300 --drag 145 --at 60s --cut 60s --cut-for 1s

- **The right answer** is the fault `too_slow` at 66 s, and exit code 1. NOTES.md makes a hold that's
  200 rpm short a fault, and excuses that only "until 5 s after the mains return". They return at
  61 s. With `--supply 45` the program does give `too_slow` at 66 s, and without the cut at 94 s.
- **What it did:** it stayed in the hold until 223 s, more than 350 rpm short from the cut onward, and
  printed `completed` with exit code 0. So a spoiled run passes for a good one.

A cut of 10 ms is enough. This one ends its hold at 10,236 rpm of 12,000, and is `completed` too:

    centrifuge --supply 44 --load 300 --drag 155 --at 60s --cut 60s --cut-for 10ms --brake 20

With `--drag 150` in the first command, the hold also runs to its end, at 10,898 rpm. The result is
then `seized`, where it should be `too_slow`.

### For the owner to decide

1. **A soft blind braking is only soft on average.** With `--brake 20 --hold 10s --drag 40`, a sound
   machine, the rotor lurches for all 12 s of `blind-brake`. Every 0.7 s it goes from slowing at
   140 rpm a second to speeding up at about 70, where the setting is 34. With no drag, it slows at
   between 10 and 60. The ticket says that these last few hundred rpm matter most to a gradient.
   Should the rate hold at each moment?
2. **A soft brake lengthens the time in which an imbalance isn't noticed.** With
   `--brake 20 --hold 10s --imbalance 50 --at 190s`, the largest imbalance begins at 1,251 rpm, is spun
   for 30 s more, and ends in `completed`. NOTES.md does say that the detector is deaf down there.
3. **A short cycle can miss an imbalance that a long one finds**, as NOTES.md says.
   `--speed 2000 --hold 0s --load 300 --imbalance 6 --seed 2` is `completed`.
4. **A bearing that binds late can pass for a good cycle**, as NOTES.md and README.md say.
   `--hold 10s --drag 100 --at 50s` is `completed`, and so is a full jam in the blind braking, as in
   `--brake 20 --hold 10s --drag 500 --at 208s`. Either stops the rotor harder than it was set to.
5. **A fault hides an imbalance**, as NOTES.md says. `--imbalance 50 --at 60s --cut 61s` finds the
   imbalance, but its summary only says `undervoltage`. Someone may run that load again.

### What was tried

- About 20,000 random cycles over every option but `--open-lead`, with imbalances, drags and cuts that
  began near each change of phase and near each other. None broke a limit, missed a jam or an
  imbalance that the notes promise to find, or gave a sound machine a wrong result. The worst were
  8.10 A, 37.94 to 54.92 V, and 7.82 degrees.
- About 8,000 more, aimed at the numbers in NOTES.md: the imbalance thresholds, the delay of detection
  in a cut, the speed that a cut loses and the overshoot after it, and the margins for `seized`. All
  held. Braking in a cut was up to 2.6% quicker than usual, with
  `--brake 20 --load 0 --winding 100 --supply 44 --drag 40 --hold 1s --cut 39.568s`. That's over the 2%
  that README.md gives for the tested cases, and well within the 10% in NOTES.md.
- Bad and extreme options, each open lead, a full disk and a closed output, the same trace on one, two
  and four cores, a row for every tick (4 s), and an eight-hour hold (49 s).

## 2027-01-07, of 432bc47

This one looked where the review above didn't. One small bug was found. The code hasn't changed, so
the bug above is still there.

### Bug: on a 51 or 52 V supply, the rotor is still braked after the mains return

    centrifuge --brake 20 --supply 52 --cut 8.3s --cut-for 500ms --every 1ms

- **The right answer** is that the braking current which fed the drive is gone by 8.8005 s. The mains
  return at 8.8 s, and NOTES.md says that it "stops within half a millisecond of the mains' return".
  Rule 17 and the ticket also allow no more than the setting, here 0.7 A, while the mains are on. With
  `--supply 51`, this cycle's `iq` is down to -0.03 A in that half millisecond.
- **What it did:** `iq` was -0.95 A at 8.802 s, with the supply back at 51.9 V. It stayed beyond the
  setting for 14 ms, and went on braking for 50 ms, in the spin-up of a cycle that ended `completed`.

It isn't rare. Of cuts in the spin-up that were ridden through below 3,000 rpm, it followed 126 of 133
at 52 V, 102 of 139 at 51 V, and none of 869 at 44 to 50 V. It shows in a hold too, as with
`--supply 52 --speed 2000 --cut 60s --cut-for 1s --every 5ms`. The harm is slight: the rotor above
loses about 2 rpm, and no limit is broken.

### For the owner to decide

6. **A soft brake lengthens the time in which a flicker of the mains switches the drive off.**
   `--brake 20 --hold 10s --cut 195.25s --cut-for 30ms` is `undervoltage`, and leaves the rotor coasting
   at 991 rpm. A cut of 30 ms does that in the last 25 s of this cycle, and in the last 6 s with the full
   brake. It's a fault even at 219.7 s, when the rotor is at rest. NOTES.md allows all of this.
7. **After a flicker, a jammed bearing is driven at full current for 5 s.** `--drag 500 --at 60s` is
   braked after 0.2 s. With `--cut 60s --cut-for 10ms` too, it's driven at 8 A until 65.01 s, when it's
   down to 7,734 rpm. NOTES.md excuses that, though no cut so short could cost that much speed.
8. **NOTES.md says that a cut that never ends always ends in `undervoltage`**, but one in a cycle's
   last few milliseconds doesn't. `--cut 283.83s` is `completed`. That seems right, and the note too
   strong.

### What was tried

- **Starts:** 6,150 with the rotor nearly opposite the first field, at each drag up to 40, all
  completed. 3,240 with an open lead, at every angle, and half with a cut, were all `open_winding`.
- **The blind phases:** about 20,000 cycles, with a cut or a drag that began in or near them. A sound
  machine always completed, unless the supply gave out. No rotor that was braked to rest was left
  turning at over 5 rpm.
- **Two troubles at low speed:** 4,000 cycles with a jam and an imbalance together, and 8,000 with a
  drag, each with and without a cut close by. No jam was reported as only an imbalance, and no balanced
  rotor as unbalanced. The only jams that passed were late ones, as in item 4. None of the cycles so
  far broke a limit.
- **The imbalance threshold** at 116 speeds, many of them with a whole number of ticks in a turn, and
  40 half-hour holds at 2,000 rpm, up to a gram under it. There was no miss and no false alarm.
- **What's printed:** 400 cycles, with cuts aimed at rows and changes of phase, each against its own
  trace with a row for every tick. The rows, the summary's extremes, `--brief` and the release build
  all agreed.
- Odd ways of writing times and numbers, a slow reader on a non-blocking pipe, and 32 runs at once on
  four cores (10 s).
