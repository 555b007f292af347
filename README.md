# Sensorless centrifuge drive

`centrifuge` lets firmware engineers make their mistakes on a simulated laboratory centrifuge. It
runs fixed-point motor firmware through one spin cycle, and prints a trace. The firmware sees only
three phase currents and the supply voltage. A five-minute cycle takes about half a second.

## Running a cycle

Build the program with `stet release -o out/centrifuge`. With no options, it spins up to 12,000 rpm,
holds that speed for three minutes and brakes. `--help` lists the options. Here a tube leaks after a
minute:

    $ out/centrifuge --imbalance 10 --at 60s --every 30s
       time/s  phase             rpm  estimate error/deg      id/A      iq/A  supply/V  wobble/%
        0.000  park                0         -         -      0.00      0.00     48.00         -
        1.237  align               0         -         -      7.00     -0.10     47.86         -
        2.153  blind-start         0         -         -      6.99     -0.07     47.86         -
        7.266  spin-up           590       590      0.07      6.98      0.54     47.86         0
       30.000  spin-up          9952      9943     -0.04      0.01      8.00     46.99         4
       36.353  hold            11990     11990      0.30     -0.01      2.40     47.68         2
       60.000  hold            12000     12000      0.33     -0.01      1.87     47.75         1
       60.546  brake           11997     12000      0.32     -0.01      1.89     47.75       100
       90.000  brake            7339      7344      0.26      7.01     -2.02     53.79       200
      120.000  brake            1409      1415      0.22      7.01     -3.48     47.88        65
      124.944  blind-brake       395         -         -      7.02     -3.47     47.84         -
      127.330  settle              6         -         -      7.50     -2.24     47.83         -
      128.026  off                 0         -         -      0.00      0.00     47.99         -

    result       unbalanced load, braked to rest
    drive off    at 128.026 s, after 2,560,521 ticks
    current      at most 8.01 A (limit 12)
    supply       46.83 to 54.79 V (limits 36 to 60)
    angle error  at most 0.52 degrees (limit 15)
    limits       kept

`estimate` is the firmware's idea of the rpm, `error` its angle's error in electrical degrees, and
`wobble` the imbalance detector's reading against its threshold. The other columns are the machine's
true values, and the summary covers every tick. `--brief` prints only the `result`, `mains` and
`limits` lines.

The exit code is 0 for a completed cycle, 1 for a fault, 2 for a bad option, 3 for an unbalanced
load, 4 if a limit was broken, 74 if the trace couldn't be written, and 141 if its reader went away.

| Phase | What the firmware does |
|-|-|
| park, align | It holds the rotor at two angles, and measures the winding's resistance. |
| blind-start | It drags the rotor up to 600 rpm, and hands over to its back-EMF observer. |
| spin-up, hold | It regulates the speed. |
| brake | It brakes with up to 3.5 A, and no faster than the windings can burn the energy. |
| blind-brake, settle | It drags the rotor down from 400 rpm, and holds it until it's still. |

The simulated motor differs a little from its data sheet, its converters are noisy, and its supply
can't take energy back. The model leaves out dead time, sensor offsets, saturation and heating.

## What's proved, and what's only tested

The proofs hold whatever the sensors read, so they're about readings, the observer's estimate and
the current that's asked for. Driving and braking current mean the q current. What the rotor really
does depends on the physics. That's only tested, at the corners of the options and in generated
conditions.

### Every cycle

**Proved.** The firmware knows only its plan and its samples, which depend only on the currents, the
supply and the noise. Its arithmetic never overflows, each tick ends, and it never asks for more
than 8 A. A reading above 10 A or 58 V, or below 38 V, switches the drive off for good in that tick,
with a fault. A cycle lasts at most 400 simulated seconds more than its hold.

**Checked in every tick.** The true current has to stay within 12 A, the supply within 36 to 60 V,
and the observer's measured error within 15 degrees while it's in charge. It's proved that a run
which breaks one of these limits ends in `BROKEN` and exits with 4, and that a run whose recorded
extremes keep them exits by its outcome. The proof always allows 74 instead.

**Only tested.** The limits are kept, and a sound machine reaches its speed and is braked gently to
rest. Reading the options, measuring the angle's error, printing the rows and the summary's numbers,
and when the code is 74 are also only tested.

### Starts

**Proved.** Within 17 s, a start has either handed over or ended in a fault with the drive off.

**Only tested.** A jammed or slipping rotor and an open lead are recognized as failed starts.

### An unbalanced load

**Proved.** If the detector signals in the spin-up, the hold or the brake phase, the cycle isn't
reported as completed. A spin-up or a hold ends in that tick, and never begins again.

**Only tested.** A hold of 20 s finds 4 g in an empty rotor and 6 g in a full one, and leaves a gram
less alone. An imbalance of 8 g or more is found whenever it begins, if the rotor then stays above
1,700 rpm for 1.5 s. A bearing that seizes isn't taken for an imbalance.

### A seized bearing

If the estimate falls by more than **230 rpm** in one of the brake phase's half seconds, the
bearing's monitor signals. With the brake under 60%, that limit is 0.8 rpm lower for each percent.
The cycle is then the fault `seized`, and the braking carries on to rest.

**Proved.** A cycle in which the monitor signals ends in a fault, and no other is reported as
`seized`.

**Only tested.** The monitor signals when it should, at any setting of the brake. A drag of 200 mN m
or more for 1.5 s of the brake phase is a fault, and one of 40 mN m or less is never `seized`.

### A power cut

`--cut` makes the mains fail, and `--cut-for` brings them back. The trace gets a row at each of
those times, and the summary says `not back` if the drive went off first. The firmware isn't told,
but keeps itself alive on the rotor's energy:

    $ out/centrifuge --cut 60s --cut-for 2s --brief
    result       completed
    mains        off at 60.000 s, back at 62.000 s
    limits       kept

**Proved.**
- While the observer is in charge and the supply reads under 42 V, no driving current is asked for.
- After such a reading, a spin-up or a hold asks for no braking current whenever the supply reads
  41 V or more, or has just leapt by over a quarter of a volt, as it does when the mains return.
- Once the supply has read under 42 V for **2.25 s** on end, a spin-up or a hold ends, and the cycle
  isn't completed. No cycle is given up as `power_lost` within 2.25 s of a reading of 43 V or more.
- A cycle that's given up never asks for driving current again, and ends in a fault.

**Only tested.**
- Above 1,500 rpm, a cut of up to 2 s is ridden through. It costs at most 100 rpm more than a free
  coast, and the hold then overshoots by 50 rpm at most.
- Half a millisecond after the mains return, the true current that fed the drive is down to a tenth,
  or to 0.05 A.
- A cut that lasts 3 s of spin-up or hold is `power_lost`, and the rotor is braked to rest if the
  mains return. If they don't, the supply gives out at 1,500 rpm or less, which is `undervoltage`.
- Down to 1,500 rpm, braking carries on through a cut at the usual rate for its setting.
- A cut isn't taken for an imbalance or a seizure, and doesn't hide a jam. It delays the finding of
  7 g by a second at most.

### A slow hold

**Proved.** A hold whose estimate is more than **200 rpm short** ends in that tick, and the cycle
isn't completed. The only excuses are a reading under 42 V in the last 5 s, and a leap in that very
tick. Nothing excuses a hold that's more than **1,000 rpm short,** or down to 1,500 rpm.

**Only tested.** The estimate is right, so a rotor that's really that slow is the fault `too_slow`.
After a cut, that comes 5 s after the mains return. A slow spin-up is `too_slow` too.

### The brake

A density gradient mixes again if the rotor slows sharply, so `--brake` turns the brake down to a
whole percentage from 20 to 100. That's the share of 3.5 A that `brake` may use, and the share of
170 rpm a second at which `blind-brake` slows the rotor:

    $ out/centrifuge --brake 20 --hold 10s --brief
    result       completed
    limits       kept

**Proved.**
- The brake phase asks for no braking current while the supply reads 55 V or more.
- From the start of the braking until an imbalance or a fault is found, no more braking current than
  the setting's share is asked for, even in a cut. In the blind phases it's the d current that pulls
  the rotor along, so there the true `iq` can be larger.
- The setting changes nothing before the braking, or in braking that begins for an imbalance or a
  fault. If one is found later, the cycle goes on from the next tick as it would at 100.

**Only tested.** At every setting, a sound machine comes to rest. Its brake phase uses the share, or
all that the windings can burn if that's less, and its blind braking averages within 2% of its rate.
Under 100, that braking is also as even as NOTES.md requires.

### Speed

On a second core, a scout runs the firmware's controller ahead against a quick forecast of the
machine. The bench checks its work, and does a block of ticks again if it guessed wrong.

**Proved.** Running ahead changes no result. The firmware, the machine and the recorded extremes end
up, to the bit, as plain ticks would leave them. No tick allocates, though writing rows and handing
a block between cores may.

**Only tested.** The rows are those of plain ticks, on one core or more. The scout is nearly always
right, a ten-minute cycle runs in seconds, and memory stays level through a 35-minute hold.

## Working on it

| Where | What's there |
|-|-|
| src/firmware/ | The firmware runs at 20 kHz, with amps and volts in Q16.16. Start at drive.stet. |
| src/firmware/proofs/ | These files prove the rules of one tick, by subject. |
| src/rules/ | These prove and test the rules of a whole cycle, by subject. |
| src/machine.stet | This simulates the centrifuge, and bench.stet wires it to the firmware. |
| src/lookahead.stet | This follows the scout (scout.stet), and lemmas.stet proves that it may. |
| test/ | These scripts try the built program. |

Check a change with `stet prove --thorough` and `stet test --thorough --scripts`, and keep the rules
in NOTES.md. If you change the machine's equations, change src/forecast.stet too, or the program
will be right but slow. On x86, the forecast needs AVX2 to be quick. After a change to the firmware
or the machine, update the checksums in test/traces.sh, and take the build's profile again:

    stet build --profile -- sh -c 'cd tmp && PROGRAM=./main ../test/traces.sh'
