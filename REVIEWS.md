# Reviews

## 2027-01-07, of 5708b05

One bug was found.

### Bug: on a 44 V supply, a cut can stop a slow hold from ever being `too_slow`

    centrifuge --supply 44 --load 300 --drag 145 --at 60s --cut 60s --cut-for 1s

- **The right answer** is the fault `too_slow` at 66 s, and exit code 1. NOTES.md makes a hold that's
  200 rpm short a fault, and excuses that only "until 5 s after the mains return". They return at
  61 s. With `--supply 45` the program does give `too_slow` at 66 s, and without the cut at 94 s.
- **What it did:** it stayed in the hold until 223 s, more than 350 rpm short from the cut onward, and
  printed `completed` with exit code 0. So a spoiled run passes for a good one.

A cut of 10 ms is enough. This one ends its hold at 10,236 rpm of 12,000, and is `completed` too:

    centrifuge --supply 44 --load 300 --drag 155 --at 60s --cut 60s --cut-for 10ms --brake 20

With `--drag 150` in the first command, the hold also runs to its end, at 10,898 rpm. The result is
then `seized`, where it should be `too_slow`.

### For the owner to decide

1. **A soft blind braking is only soft on average.** With `--brake 20 --hold 10s --drag 40`, a sound
   machine, the rotor lurches for all 12 s of `blind-brake`. Every 0.7 s it goes from slowing at
   140 rpm a second to speeding up at about 70, where the setting is 34. With no drag, it slows at
   between 10 and 60. The ticket says that these last few hundred rpm matter most to a gradient.
   Should the rate hold at each moment?
2. **A soft brake lengthens the time in which an imbalance isn't noticed.** With
   `--brake 20 --hold 10s --imbalance 50 --at 190s`, the largest imbalance begins at 1,251 rpm, is spun
   for 30 s more, and ends in `completed`. NOTES.md does say that the detector is deaf down there.
3. **A short cycle can miss an imbalance that a long one finds**, as NOTES.md says.
   `--speed 2000 --hold 0s --load 300 --imbalance 6 --seed 2` is `completed`.
4. **A bearing that binds late can pass for a good cycle**, as NOTES.md and README.md say.
   `--hold 10s --drag 100 --at 50s` is `completed`, and so is a full jam in the blind braking, as in
   `--brake 20 --hold 10s --drag 500 --at 208s`. Either stops the rotor harder than it was set to.
5. **A fault hides an imbalance**, as NOTES.md says. `--imbalance 50 --at 60s --cut 61s` finds the
   imbalance, but its summary only says `undervoltage`. Someone may run that load again.

### What was tried

- About 20,000 random cycles over every option but `--open-lead`, with imbalances, drags and cuts that
  began near each change of phase and near each other. None broke a limit, missed a jam or an
  imbalance that the notes promise to find, or gave a sound machine a wrong result. The worst were
  8.10 A, 37.94 to 54.92 V, and 7.82 degrees.
- About 8,000 more, aimed at the numbers in NOTES.md: the imbalance thresholds, the delay of detection
  in a cut, the speed that a cut loses and the overshoot after it, and the margins for `seized`. All
  held. Braking in a cut was up to 2.6% quicker than usual, with
  `--brake 20 --load 0 --winding 100 --supply 44 --drag 40 --hold 1s --cut 39.568s`. That's over the 2%
  that README.md gives for the tested cases, and well within the 10% in NOTES.md.
- Bad and extreme options, each open lead, a full disk and a closed output, the same trace on one, two
  and four cores, a row for every tick (4 s), and an eight-hour hold (49 s).
