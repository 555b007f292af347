// Power cuts in the spin-up, the hold and the braking.
import ../board { ticks_per_second }
import ../machine { Cut }

// An empty rotor has the least energy to spare, and a hot winding wastes the most. These cuts come
// just above 1,500 rpm, and at full power.
test "in a cut the rotor feeds the drive, and loses at most 100 rpm more than a free coast" {
  set_time_limit(120s)
  (off_ms, least_rpm) = each((8800, 1500.0), (28_000, 11_700.0))
  cut = cut_at(off_ms, 2000)
  setup = Setup { load_grams: 0, winding_celsius: 100, supply_volts: each(44, 52), cut }
  var bench = Bench(Plan { rpm: 12_000, hold_ticks: 0 }, setup)
  bench.run_to(cut.off_tick)
  expect least_rpm < bench.machine.rpm() < least_rpm + 100.0

  var coasting = copy bench.machine
  for _ in 0..2000 * ms { coasting.step(:off) }
  bench.run_to(cut.off_tick + 2000 * ms)
  expect bench.drive.sequencer.phase == :spin_up and bench.extremes.are_within_limits()
  expect bench.extremes.low_volts > 40.0
  expect 0.0 < coasting.rpm() - bench.machine.rpm() <= 100.0
}

// Runs on from the mains' return. Returns the true braking current then, and the most that there is
// from half a millisecond later until 100 ms, in amps.
fn Bench.braking_around_the_return(edit self) -> (F64, F64) {
  feeding = -@machine.dq_amps().1
  @run(ms / 2)
  var most = 0.0
  for _ in 0..100 * ms {
    most = max(most, -@machine.dq_amps().1)
    @tick()
  }

  (feeding, most)
}

test "the current that fed the drive stops within half a millisecond of the mains' return" {
  (off_ms, phase) = each((8300, Phase.spin_up), (15_000, Phase.hold))
  plan = Plan { rpm: 2000, hold_ticks: 10 * ticks_per_second, brake: 20 }
  var bench = Bench(plan, Setup { supply_volts: 52, cut: cut_at(off_ms, 500) })
  bench.run_to((off_ms + 500) * ms)
  (feeding, left) = bench.braking_around_the_return()
  expect bench.drive.sequencer.phase == phase and feeding > 0.3
  expect left < 0.05
}

// This rotor is too slow to feed the drive, so the current grows to 3.5 A, and then the supply
// gives out. The weakest mains take longest to lift it from there.
test "at every supply, under a tenth of the feeding current is left 0.5 ms after the mains return" {
  set_time_limit(120s)
  plan = Plan { rpm: 2000, hold_ticks: 0 }
  cut = Cut { off_tick: 7600 * ms }
  setup = Setup { supply_volts: each(44..=52), winding_celsius: each(0, 100), cut }
  var bench = Bench(plan, setup)
  bench.run_to(10_000 * ms)
  expect bench.drive.sequencer.outcome == :fault(:undervoltage)

  back_tick = bench.machine.ticks - each(1, 10, 30) * ms
  bench = Bench(plan, Setup { ..setup, cut: Cut { ..cut, back_tick } })
  bench.run_to(back_tick)
  (feeding, left) = bench.braking_around_the_return()
  expect bench.drive.sequencer.phase == :spin_up and left < feeding / 10.0
}

// The drag of 40 mN m takes an empty rotor more than 300 rpm short.
test "a hold regains its speed after a cut, and overshoots by 50 rpm at most" {
  set_time_limit(120s)
  setup = Setup {
    load_grams: each(0, 300),
    drag_millinewton_meters: each(0, 40),
    supply_volts: 44,
    cut: cut_at(16_000, each(100, 700, 2000)),
  }

  cycle = spin(2000, setup, hold_seconds: 15)
  expect cycle.outcome == :completed and cycle.top_rpm <= 2050.0
}

// The capacitor hides most of a cut just after the hold begins, when the motor draws nothing.
test "a cut of 3 s ends the cycle, and the rotor is braked to rest if the mains return" {
  set_time_limit(120s)
  cut = cut_at(each(10_500, 12_000, 12_900, 16_000), 3000)
  cycle = spin(2200, Setup { load_grams: 300, supply_volts: each(44, 52), cut }, hold_seconds: 10)
  expect cycle.outcome == :fault(:power_lost)
  cycle.expect_gentle_stop()
}

// The drag takes all that the motor has, and full power pulls a supply of 44 V under 43 V.
test "a hold that stays slow is `too_slow` 5 s after the mains return" {
  set_time_limit(120s)
  setup = Setup {
    load_grams: 300,
    drag_millinewton_meters: 145,
    trouble_tick: 60_000 * ms,
    supply_volts: each(44, 45, 52),
    cut: cut_at(60_000, 1000),
  }

  var bench = Bench(Plan { rpm: 12_000, hold_ticks: 180 * ticks_per_second }, setup)
  bench.run_to(66_000 * ms)
  expect bench.drive.sequencer.phase == :hold and bench.machine.rpm() < 11_800.0
  bench.run_to(66_000 * ms + ms / 2)
  expect bench.drive.sequencer.outcome == :fault(:too_slow)
}

// The jam takes about 1,000 rpm a second, and the observer's estimate lags a little.
test "a jammed bearing is braked once it's 1,000 rpm short, in a cut or just after one" {
  set_time_limit(120s)
  cut = cut_at(60_000, each(10, 3000))
  setup = Setup { drag_millinewton_meters: 500, trouble_tick: 60_000 * ms, cut }
  var bench = Bench(Plan { rpm: 12_000, hold_ticks: 180 * ticks_per_second }, setup)
  bench.run_through(:hold)
  expect bench.drive.sequencer.outcome == :fault(:too_slow)
  expect 10_950.0 < bench.machine.rpm() < 11_000.0
}

// The hold ends at 13.806 s, and both cuts still excuse its speed then.
test "a cut doesn't hide a jam, however near the end of the hold it begins" {
  set_time_limit(120s)
  setup = Setup {
    load_grams: 0,
    drag_millinewton_meters: each(200, 500),
    trouble_tick: (13_800 - 150 * each(0..10)) * ms,
    cut: each(cut_at(11_000, 300), cut_at(12_000, 1900)),
  }

  cycle = spin(2000, setup, hold_seconds: 4)
  expect cycle.outcome is :fault(_) and cycle.most_wobble <= most_balanced_wobble
}

// The jolt is worst at full current, near the speed at which the detector is fully alert. The rotor
// goes from 1,500 to 2,300 rpm in these times.
test "a cut isn't taken for an imbalance" {
  set_time_limit(120s)
  cut = cut_at(8700 + 140 * each(0..10), each(20, 2000))
  cycle = spin(2500, Setup { load_grams: 0, winding_celsius: 100, cut })
  expect cycle.outcome == :completed and cycle.most_wobble <= 30
}

test "the mains' return from a cut that never read low doesn't lift 3 g over the threshold" {
  set_time_limit(120s)
  setup = Setup {
    load_grams: 0,
    imbalance_grams: 3,
    winding_celsius: 100,
    supply_volts: 52,
    rotor_degrees: 152,
    seed: 14_985,
    cut: Cut { off_tick: 290_878, back_tick: 291_364 },
  }

  expect spin(2600, setup).outcome == :completed
}

// The tick at which the detector first signals.
fn detection(setup: Setup) -> Int {
  var bench = Bench(Plan { rpm: 3000, hold_ticks: 3 * ticks_per_second }, setup)
  while not bench.drive.balance.is_unbalanced() {
    expect not bench.drive.is_off()
    bench.run(20)
  }

  bench.machine.ticks
}

// The hold ends at 17.7 s. A cut that spans that time pauses the detector most often.
test "a cut delays the finding of an imbalance by a second at most" {
  set_time_limit(120s)
  onset_ms = each(15_000, 17_200)
  setup = Setup { load_grams: 300, imbalance_grams: 7, trouble_tick: onset_ms * ms }
  usual = detection(setup)
  for cut in [cut_at(onset_ms - 500, 2000), cut_at(onset_ms + 300, 940), cut_at(onset_ms, 300)] {
    expect detection(Setup { ..setup, cut }) <= usual + ticks_per_second
  }
}

// Near 5,000 rpm, the windings begin to burn more than the rotor gives back.
test "braking carries on through a cut at its usual rate, down to 1,500 rpm" {
  set_time_limit(120s)
  plan = Plan { rpm: 7500, hold_ticks: ticks_per_second }
  setup = Setup { load_grams: 0, winding_celsius: each(0, 100) }
  usual = braking_times(plan, setup)
  for cut in [Cut { off_tick: 21_000 * ms }, cut_at(30_000, 5000)] {
    for at, ticks in braking_times(plan, Setup { ..setup, cut }) {
      expect (ticks - usual[at]).abs() <= usual[at] / 50
    }
  }
}

test "a cut that never ends finishes in `undervoltage`, at 1,500 rpm or less" {
  set_time_limit(120s)
  cut = Cut { off_tick: each(0, 1500, 4000, 7300, 12_000, 14_000, 19_000, 20_500) * ms }
  cycle = spin(2000, Setup { cut, winding_celsius: each(0, 100) })
  expect cycle.outcome == :fault(:undervoltage) and cycle.final_rpm <= 1500.0
}

// The blind braking takes over at 22.72 s, and needs the d current to hold a full rotor.
test "after a cut late in the braking, the rotor is at rest or the supply has given out" {
  set_time_limit(120s)
  cut = cut_at(22_720 - each(-20, 5, 40, 100), each(2, 15, 30))
  cycle = spin(2000, Setup { load_grams: 300, winding_celsius: 0, supply_volts: 44, cut })
  expect cycle.outcome is :completed | :fault(:undervoltage)
  if cut.back_tick == cut.off_tick + 2 * ms { expect cycle.outcome == :completed }
  expect cycle.hardest_braking < 5.0
}
