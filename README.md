# Sensorless centrifuge drive

`centrifuge` runs fixed-point motor firmware through one spin cycle on a simulated laboratory
centrifuge, and prints a trace. The firmware sees only three phase currents and the supply voltage.
A five-minute cycle is six million ticks, and takes under half a second on two cores.

    stet release -o out/centrifuge

    out/centrifuge                              # to 12,000 rpm, three minutes there, and back
    out/centrifuge --drag 200                   # a jammed rotor: the start fails
    out/centrifuge --speed 2000 --hold 1s --every 10ms    # a close look at the start and the stop
    out/centrifuge --cut 60s --brief            # the mains fail for good; print just the result
    out/centrifuge --brake 50                   # brake half as hard
    out/centrifuge --help                       # load, temperature, supply, an open lead and more

Here a tube leaks after a minute:

    $ out/centrifuge --imbalance 10 --at 60s --every 30s
       time/s  phase             rpm  estimate error/deg      id/A      iq/A  supply/V  wobble/%
        0.000  park                0         -         -      0.00      0.00     48.00         -
        1.237  align               0         -         -      7.00     -0.10     47.86         -
        2.153  blind-start         0         -         -      6.99     -0.07     47.86         -
        7.266  spin-up           590       590      0.07      6.98      0.54     47.86         0
       30.000  spin-up          9952      9943     -0.04      0.01      8.00     46.99         4
       36.353  hold            11990     11990      0.30     -0.01      2.40     47.68         2
       60.000  hold            12000     12000      0.33     -0.01      1.87     47.75         1
       60.546  brake           11997     12000      0.32     -0.01      1.89     47.75       100
       90.000  brake            7339      7344      0.26      7.01     -2.02     53.79       200
      120.000  brake            1409      1415      0.22      7.01     -3.48     47.88        65
      124.944  blind-brake       395         -         -      7.02     -3.47     47.84         -
      127.330  settle              6         -         -      7.50     -2.24     47.83         -
      128.026  off                 0         -         -      0.00      0.00     47.99         -

    result       unbalanced load, braked to rest
    drive off    at 128.026 s, after 2,560,521 ticks
    current      at most 8.01 A (limit 12)
    supply       46.83 to 54.79 V (limits 36 to 60)
    angle error  at most 0.52 degrees (limit 15)
    limits       kept

`estimate` is the observer's rpm, `error` its angle's error in electrical degrees, and `wobble` the
imbalance detector's reading against its threshold. The other columns are the machine's true values,
and the summary covers every tick.

The exit code is 0 for a completed cycle, 1 for a fault, 2 for a bad option, 3 for an unbalanced
load, 4 if a limit was broken, 74 if the trace couldn't be written, and 141 if its reader went away.

## A power cut

`--cut` makes the mains fail, and `--cut-for` brings them back. The trace gets a row at each of those
times. Here the rotor keeps the firmware alive for two seconds, at 41 V, and then regains its speed:

    $ out/centrifuge --cut 60s --cut-for 2s --hold 30s --every 30s
       time/s  phase             rpm  estimate error/deg      id/A      iq/A  supply/V  wobble/%
        0.000  park                0         -         -      0.00      0.00     48.00         -
        1.237  align               0         -         -      7.00     -0.10     47.86         -
        2.153  blind-start         0         -         -      6.99     -0.07     47.86         -
        7.266  spin-up           590       590      0.07      6.98      0.54     47.86         0
       30.000  spin-up          9952      9943     -0.04      0.01      8.00     46.99         4
       36.353  hold            11990     11990      0.30     -0.01      2.40     47.68         2
       60.000  hold            12000     12000      0.33     -0.01      1.87     47.75         1
       62.000  hold            11788     11791      0.40      0.01     -0.07     40.98         0
       66.353  brake           12003     12003      0.34     -0.01      1.83     47.76         2
       90.000  brake            8255      8259      0.30      7.01     -1.77     53.94         2
      120.000  brake            2618      2623      0.22      7.02     -3.47     47.92         8
      130.769  blind-brake       395         -         -      7.01     -3.48     47.84         -
      133.155  settle              6         -         -      7.50     -2.24     47.83         -
      133.854  off                 0         -         -      0.00      0.00     47.99         -

    result       completed
    mains        off at 60.000 s, back at 62.000 s
    drive off    at 133.854 s, after 2,677,081 ticks
    current      at most 8.01 A (limit 12)
    supply       40.97 to 54.80 V (limits 36 to 60)
    angle error  at most 0.50 degrees (limit 15)
    limits       kept

The summary says `not back` if the drive went off first. For sweeps, `--brief` prints only its
`result`, `mains` and `limits` lines.

The firmware isn't told of a cut. While the supply reads under 42 V, it stops driving, and brakes just
enough to feed itself. If it was braking already, it carries on as hard, and burns less in the
windings.

**It gives the cycle up once the supply has read under 42 V for 2.25 s** of spin-up or hold, without
reaching 43 V in between. The capacitor can hide the first 0.55 s of a cut, so a cut of 2 s is ridden
through, and one of 3 s is the fault `power_lost`. The rotor is then braked on its own energy, and to
rest if the mains return. If they don't, the supply gives out somewhere below 1,500 rpm, and the fault
is `undervoltage`.

A hold that's more than 200 rpm short is the fault `too_slow`, but a cut excuses that until 5 s after
the mains return. **It never excuses a hold that's more than 1,000 rpm short,** by the observer's
estimate, or one that's down to 1,500 rpm. Those are `too_slow` at once, even during the cut, so a jam
in a long cut may be `too_slow` and not `power_lost`.

## A soft brake

A density gradient mixes again if the rotor slows sharply. `--brake` turns the brake down, to a whole
percentage from 20 to 100. That's the share of 3.5 A that the `brake` phase may use, and the share of
170 rpm a second at which `blind-brake` slows the rotor:

    $ out/centrifuge --brake 20 --hold 10s --every 60s
       time/s  phase             rpm  estimate error/deg      id/A      iq/A  supply/V  wobble/%
        0.000  park                0         -         -      0.00      0.00     48.00         -
        1.237  align               0         -         -      7.00     -0.10     47.86         -
        2.153  blind-start         0         -         -      6.99     -0.07     47.86         -
        7.266  spin-up           590       590      0.07      6.98      0.54     47.86         0
       36.353  hold            11990     11990      0.30     -0.01      2.40     47.68         2
       46.353  brake           12000     12000      0.33     -0.01      1.87     47.75         1
       60.000  brake           10263     10266      0.34      7.01     -0.66     47.93         2
      120.000  brake            5131      5133      0.14      7.01     -0.68     47.89         2
      180.000  brake            1750      1751      0.09      7.00     -0.69     47.87         3
      207.416  blind-brake       399         -         -      7.00     -0.69     47.86         -
      219.346  settle              0         -         -      7.02     -0.43     47.86         -
      219.846  off                 0         -         -      0.00      0.00     47.99         -

    result       completed
    drive off    at 219.846 s, after 4,396,919 ticks
    current      at most 8.01 A (limit 12)
    supply       46.83 to 54.75 V (limits 36 to 60)
    angle error  at most 0.47 degrees (limit 15)
    limits       kept

The setting is for a cycle that's going well. Once an imbalance or a fault has been found, the rotor is
braked at full strength. A power cut doesn't make the braking any harder.

## How it works

| Phase | What the firmware does |
|-|-|
| park, align | Holds the rotor at two angles, damps its swing, and measures the winding's resistance |
| blind-start | Drags it up to 600 rpm, and hands over once the back-EMF observer has locked on |
| spin-up, hold | Regulates the speed, and watches for a wobble once in each turn |
| brake | Brakes with up to 3.5 A, or the share that `--brake` gives, and no faster than the windings can burn the energy. It still watches for a wobble, and for a seized bearing |
| blind-brake, settle | Drags the rotor down from 400 rpm, and holds it until it's still. A soft brake damps the rotor's swing on the way down |

In each half second of the brake phase, the observer's speed may fall by up to 230 rpm. If it falls by
more, the cycle is reported as the fault `seized`, and the braking carries on to rest. With the brake
under 60%, that limit is 0.8 rpm lower for each percent, so that a jam still shows.

The firmware is in src/firmware/, and drive.stet is the place to start. It runs at 20 kHz, with amps
and volts in Q16.16. src/machine.stet models a motor with two pole pairs that differs a little from
its data sheet, noisy 12-bit converters, a tick of delay, and a supply that can't take energy back.
It leaves out the inverter's dead time, the sensors' offsets, magnetic saturation and heating.

## How it's made fast

Each tick depends on the last, so a cycle can't be cut into pieces. Instead the work of a tick is
shared between two cores, in blocks of 1,024 ticks:

- A scout (src/scout.stet) runs the firmware's controller against a quick forecast of the machine
  (src/forecast.stet), and logs what happens.
- The bench (src/lookahead.stet) follows a block behind, with the real machine and the firmware's
  supervision. It knows the rotor's angles in advance, so it works out their sines in vectors. If a
  sample isn't the one that the scout guessed, or the phase, the brake's strength or the mains
  change, it does the block again tick by tick.

So the trace is the same, to the byte, as that of the plain loop. The first 22 cycles in
test/traces.sh, which are 110 million ticks, take about 8 s and 1.5 MB on a busy shared machine. The
plain loop took 20 s and 0.5 MB. With one core (`STET_CORES=1`), it's about 1.5 times as fast as
that was. The forecast relies on fused multiply-adds, so on x86 it needs AVX2 to be quick.

If you change the machine's equations, change the forecast's too, or the program will be right but
slow. After a change to the firmware or the machine, update the checksums in test/traces.sh, and take
the build's profile, src/main.counts, again:

    stet build --profile -- sh -c 'cd tmp && PROGRAM=./main ../test/traces.sh'

## What's proved

**Running ahead changes no result.** After a cycle, the firmware, the machine and the recorded
extremes are, to the bit, what the plain loop would leave, whatever the forecast guesses.

**The firmware keeps these rules, whatever its sensors read.** The claims are in src/rules/, in
src/firmware/proofs/, and on `run_cycle` in src/main.stet.
- Its arithmetic never overflows, and a tick always ends.
- It knows nothing but its plan and its samples. A sample depends only on the machine's currents, its
  supply voltage and the noise.
- It never asks for more than 8 A. In the `brake` phase, it asks for no braking current while the
  supply reads 55 V or more.
- A reading above 10 A or 58 V, or below 38 V, switches the drive off in that tick, with a fault. Once
  the drive is off, it stays off.
- Within 17 seconds, a start has either handed over or ended in a fault with the drive off.
- A cycle lasts at most 400 seconds more than its hold, in simulated time, at any setting of the brake.
- If the detector signals an imbalance, even in the `brake` phase, the cycle isn't reported as
  completed. A spin-up or a hold ends in that tick, and never begins again.
- If the bearing's monitor signals a seizure in the `brake` phase, the cycle ends in a fault. No other
  cycle is reported as `seized`.
- While the observer is in charge and the supply reads under 42 V, it asks for no driving current.
- After a reading under 42 V in a spin-up or a hold, it asks for no braking current in those phases
  whenever the supply reads 41 V or more, or has just leapt by more than a quarter of a volt.
- If the supply has read under 42 V for 2.25 s on end, a spin-up or a hold ends in that tick, and the
  cycle isn't reported as completed. No cycle is given up as `power_lost` within 2.25 s of a reading
  of 43 V or more.
- If the observer's estimate is more than 200 rpm short, and the supply has read 42 V or more for 5 s on
  end, a hold ends in that tick, and the cycle isn't reported as completed. The one exception is a tick
  whose reading has leapt by more than a quarter of a volt, as it does when the mains return.
- If the estimate is more than 1,000 rpm short, or down to 1,500 rpm, the same happens with no
  exception, even in a cut.
- Once a cycle has been given up as `power_lost`, it never asks for driving current again, and the
  cycle ends in a fault.
- From the start of the braking until an imbalance or a fault is found, it never asks for more braking
  current than the `--brake` share of 3.5 A, even in a cut.
- `--brake` changes nothing before the braking, and nothing in a cycle whose braking begins for an
  imbalance or a fault. If one is found later, then from the next tick the cycle goes on just as it
  would with a setting of 100.

Those rules leave four things to the tests:
- **Noticing trouble.** That the detector and the monitor signal just when they should, and how long a
  cut takes to show in the readings, are only tested.
- **Reaching the speed and keeping it.** The rules for a slow hold go by the observer's estimate. That
  the estimate is right, and that a slow spin-up is `too_slow`, are only tested.
- **Braking hard enough.** The rules only put upper limits on the current. That the rotor is slowed at
  the right rate, and comes to rest, is only tested.
- **What the rotor feels.** Driving and braking current mean the q current that the firmware asks for.
  In `blind-brake` and `settle`, it's the 7 A of d current that pulls the rotor along. There the true
  `iq` can be forward, or brake harder than the `--brake` share.

**A broken limit is reported.** A limit is broken if, after any tick, the true current is above 12 A,
the supply is outside 36 to 60 V, or the observer is in charge with a measured error above 15 degrees.
The summary then ends in `BROKEN`, and the exit code is 4. If the recorded extremes are inside the
limits, it ends in `kept`, and the code is 0, 1 or 3, by the firmware's outcome. The proof always allows
the code 74 in place of these. That it's given just when the trace couldn't be written isn't proved.

**No tick allocates.** That covers a plain tick and its loop, the scout's loop, and all of following a
block. It doesn't cover writing rows, or handing a block from one core to the other.

## What's checked as it runs

That the current, the supply and the observer's angle stay within their limits depends on the physics,
and isn't proved. Every tick of every run checks it, and reports it as above.

## What's only tested

The proofs begin with a plan and a setup, and stop before anything is printed. These are tested:
- The options become the right plan and setup.
- The trace's rows are those of the plain loop, on one core or more, and so is the quick way of
  writing them. Whole traces are compared with recorded ones, and with the samples above.
- A cut gets its rows and its line in the summary, and `--brief` prints the full trace's own lines.
- The summary's numbers are the true extremes, and the angle's error is measured correctly.
- Breaking each limit in a real cycle ends with `BROKEN` printed, and exit code 4.
- Memory stays level through a 35-minute hold, and with a row for every tick. That's all that checks
  the handover between cores, where the runtime may allocate.
- The scout is nearly always right, and a ten-minute cycle runs in seconds.

Whatever depends on the physics is tested too, at the corners of the options and in generated
conditions:
- The true current stays within 12 A, the supply within 36 to 60 V, and the observer's angle within
  15 degrees.
- A sound machine starts, reaches its speed, and is braked gently to rest.
- A jammed or slipping rotor and an open lead are recognized as failed starts.
- In a hold of 20 seconds or more, an imbalance of 4 g is detected in an empty rotor, and one of 6 g
  in a full one. A gram less is left alone. NOTES.md says what a shorter cycle can miss.
- An imbalance of 8 g or more is reported whenever it begins, if the rotor then stays above 1,700 rpm
  for 1.5 s.
- A bearing that seizes doesn't make a balanced rotor look unbalanced.
- A drag of 200 mN m or more that acts for 1.5 s of the brake phase ends in a fault, and one of
  40 mN m or less is never reported as `seized`, whatever the imbalance. Between those, it depends on
  the load, the speed and the temperature.
- The limits hold through a cut in any phase, and the supply only gives out at 1,500 rpm or less.
- A cut of up to 2 s costs at most 100 rpm more than a free coast, and the hold then overshoots by
  50 rpm at most. One of 3 s in spin-up or hold ends in `power_lost`, if the mains then return.
- A hold that stays slow after a cut is `too_slow` 5 s after the mains return, to half a millisecond.
- Half a millisecond after they return in a spin-up or a hold, the true current that fed the drive is
  down to a tenth of what it was, or to 0.05 A.
- Down to 1,500 rpm, braking in a cut is within 2% of its usual rate.
- A cut isn't taken for an imbalance or a seizure, and doesn't hide a jam. It delays the finding of an
  imbalance of 7 g by a second at most.
- At every setting, a sound machine comes to rest, with the true current of its `brake` phase within
  its share, and its blind braking within 2% of its share of 170 rpm a second. At high speed a soft
  brake is no weaker than the windings need.
- After its first second, a soft blind braking never speeds up a sound machine, and its true rate is
  within 15 rpm a second of its share over every 0.2 s. That's without a cut or a new drag.
- A soft brake doesn't hide a jam, or make a sound machine look seized, and it keeps its own rate in a
  cut, down to 1,500 rpm.
