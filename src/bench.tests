// Whole cycles, judged by the machine's true values.
import math
import ./board { ticks_per_second }
import ./firmware/sequencer { Outcome, Phase }
import ./firmware/strength { Strength }
import ./machine { Cut, Lead }

data Cycle {
  outcome: Outcome = :completed,
  phases: List<Phase> = [:park],
  top_rpm: F64 = 0.0,
  hardest_braking: F64 = 0.0,  // the largest current against the rotation, in amps
  most_wobble: Int = 0,        // the detector's highest reading, as a percentage
  troubled_ticks: Int = 0,     // spent above 1,700 rpm, once the imbalance and the drag had begun
  dragged_ticks: Int = 0,      // spent in the brake phase, once the drag had begun
  final_rpm: F64 = 0.0,
  seconds: Int = 0,
}

// A jam has to be reported if it lasts this long in the brake phase.
const jam_ticks = 3 * ticks_per_second / 2

// Runs a cycle to its end, and checks what has to hold of every cycle.
fn spin(rpm: Int, setup: Setup, hold_seconds: Int = 1, brake: Strength = 100) -> Cycle {
  var bench = Bench(Plan { rpm, hold_ticks: hold_seconds * ticks_per_second, brake }, setup)
  var cycle = Cycle {}
  while not bench.drive.is_off() {
    (began, phase) = (bench.machine.ticks, bench.drive.sequencer.phase)
    bench.run(200)
    if phase is :brake and bench.machine.ticks > setup.trouble_tick {
      cycle.dragged_ticks += bench.machine.ticks - max(began, setup.trouble_tick)
    }

    if began >= setup.trouble_tick and bench.machine.rpm() > 1700.0 {
      cycle.troubled_ticks += bench.machine.ticks - began
    }

    // A cycle that was given up for a cut is never driven again, even if the mains return.
    if phase is :brake and bench.drive.sequencer.outcome == :fault(:power_lost) {
      expect bench.machine.dq_amps().1 < 0.1
    }

    cycle.phases.push_unique(bench.drive.sequencer.phase)
    cycle.top_rpm = max(cycle.top_rpm, bench.machine.rpm())
    cycle.most_wobble = max(cycle.most_wobble, bench.drive.balance.percent())
    if bench.machine.rpm() > 200.0 {
      cycle.hardest_braking = max(cycle.hardest_braking, -bench.machine.dq_amps().1)
    }
  }

  worst = bench.extremes
  expect worst.amps <= 12.0 and 36.0 <= worst.low_volts and worst.high_volts <= 60.0
  expect (worst.angle_error is not none) == cycle.phases.has(:spin_up)
  expect (worst.angle_error else 0.0) <= 15.0
  expect bench.machine.amps() == 0.0

  // A rotor that's jammed during the braking ends in a fault, and a sound one is never `seized`.
  (outcome, drag) = (bench.drive.sequencer.outcome, setup.drag_millinewton_meters)
  if drag >= 200 and cycle.dragged_ticks >= jam_ticks { expect outcome is :fault(_) }
  if drag <= 40 or cycle.dragged_ticks == 0 { expect outcome != :fault(:seized) }

  // Only a cut makes the supply give out, and never above 1,500 rpm.
  if outcome is :fault(:undervoltage) {
    expect setup.cut is not none and bench.machine.rpm() <= 1500.0
  }

  // Whenever the firmware says that it stopped the rotor, the rotor is at rest a moment later.
  if outcome is :completed | :unbalanced | :fault(:too_slow | :seized | :power_lost) {
    var coasting = copy bench.machine
    for _ in 0..ticks_per_second / 2 { coasting.step(:off) }
    expect coasting.rpm() == 0.0
  }

  Cycle {
    ..cycle,
    outcome,
    final_rpm: bench.machine.rpm(),
    seconds: bench.machine.ticks / ticks_per_second,
  }
}

fn Cycle.expect_gentle_stop(self, most_amps: F64 = 5.0) {
  expect @final_rpm.abs() < 2.0 and @hardest_braking < most_amps
}

fn Bench.run_to_start_of(edit self, phase: Phase) {
  while @drive.sequencer.phase != phase {
    expect not @drive.is_off()
    @run(1 << 40)
  }
}

fn Bench.run_through(edit self, phase: Phase) {
  @run_to_start_of(phase)
  @run(1 << 40)
}

test "the bench notices each limit that's broken" {
  edge = Extremes { amps: 12.0, low_volts: 36.0, high_volts: 60.0, angle_error: 15.0 }
  expect edge.are_within_limits()
  expect not Extremes { ..edge, amps: 12.01 }.are_within_limits()
  expect not Extremes { ..edge, low_volts: 35.99 }.are_within_limits()
  expect not Extremes { ..edge, high_volts: 60.01 }.are_within_limits()
  expect not Extremes { ..edge, angle_error: 15.01 }.are_within_limits()
}

// Runs the firmware and the machine with no bench, and compares every tick's true values.
fn true_extremes(plan: Plan, setup: Setup) -> Extremes {
  var firmware = Drive(plan), motor = Machine(setup)
  var worst = Extremes { low_volts: motor.supply_volts, high_volts: motor.supply_volts }
  while not firmware.is_off() {
    gates = firmware.tick(motor.sample())
    if firmware.sequencer.phase is :spin_up | :hold | :brake {
      estimate = F64(firmware.controller.observer.angle) / 4_294_967_296.0
      apart = ((estimate - motor.electrical_turns()) * math.tau).cos().acos().to_degrees()
      worst.angle_error = max(worst.angle_error else 0.0, apart)
    }

    motor.step(gates)
    worst.amps = max(worst.amps, motor.amps())
    worst.low_volts = min(worst.low_volts, motor.supply_volts)
    worst.high_volts = max(worst.high_volts, motor.supply_volts)
  }

  worst
}

test "the extremes are those of every tick" {
  set_time_limit(120s)
  (rpm, setup) = each<(Int, Setup)>(
    (4000, Setup { load_grams: 0, winding_celsius: 0, supply_volts: 44 }),
    (2000, Setup { drag_millinewton_meters: 30_000, trouble_tick: 10 * ticks_per_second }),
  )

  plan = Plan { rpm, hold_ticks: 0 }
  var bench = Bench(plan, setup)
  bench.run_to_end<Reading>(1000, (edit _, _) => {}, _ => {})
  (found, expected) = (bench.extremes, true_extremes(plan, setup))
  expect expected.amps > 8.0 and expected.low_volts < F64(setup.supply_volts)
  if bench.drive.sequencer.outcome is :completed { expect expected.high_volts > 45.0 }
  expect found == Extremes { ..expected, angle_error: found.angle_error }
  expect found.angle_error is some(a) and expected.angle_error is some(b) and (a - b).abs() < 1e-6
}

test "a cycle goes from a blind start to full speed, and back to rest" {
  set_time_limit(120s)
  cycle = spin(12_000, Setup {})
  expect cycle.outcome == :completed and cycle.phases == Phase.all
  expect (cycle.top_rpm - 12_000.0).abs() < 40.0
  cycle.expect_gentle_stop()
}

test "a rotor starts from any angle, even one that the first field has no pull on" {
  set_time_limit(120s)
  cycle = spin(2000, Setup { rotor_degrees: each(0, 45, 89, 90, 135), load_grams: 300 })
  expect cycle.outcome == :completed and cycle.final_rpm.abs() < 2.0
}

test "a jammed rotor is a failed start" {
  cycle = spin(2000, Setup { drag_millinewton_meters: 500, winding_celsius: each(0, 100) })
  expect cycle.outcome == :fault(:no_start) and cycle.top_rpm == 0.0
  expect cycle.phases == [:park, :align, :blind_start, :off]
}

test "a rotor that slips from the field is a failed start" {
  cycle = spin(2000, Setup { drag_millinewton_meters: 130 })
  expect cycle.outcome == :fault(:no_start) and cycle.top_rpm > 0.0
  expect cycle.phases == [:park, :align, :blind_start, :off]
}

test "an open lead is a failed start" {
  cycle = spin(2000, Setup { open_lead: each(Lead.all) })
  expect cycle.outcome == :fault(:open_winding) and cycle.phases == [:park, :off]
}

test "a bearing that seizes at speed ends in a fault, with the rotor at rest" {
  setup = Setup { load_grams: 0, drag_millinewton_meters: 500, trouble_tick: 15 * ticks_per_second }
  cycle = spin(2000, setup, hold_seconds: 60)
  expect cycle.outcome == :fault(:too_slow) and cycle.phases == Phase.all
  expect cycle.final_rpm == 0.0
}

test "8 g is braked gently to rest long before full speed, even in a full rotor" {
  cycle = spin(12_000, Setup { imbalance_grams: each(8, 50), load_grams: each(0, 300) })
  expect cycle.outcome == :unbalanced and cycle.top_rpm < 2500.0
  expect cycle.phases
    == [:park, :align, :blind_start, :spin_up, :brake, :blind_brake, :settle, :off]
  cycle.expect_gentle_stop()
}

test "2 g is left to finish, even in an empty rotor" {
  expect spin(2000, Setup { imbalance_grams: 2, load_grams: 0 }, hold_seconds: 30).outcome
    == :completed
}

test "the threshold is about 4 g in an empty rotor, and 6 g in a full one" {
  set_time_limit(120s)
  (load_grams, imbalance_grams, outcome) = each<(Int, Int, Outcome)>(
    (0, 3, :completed),
    (0, 4, :unbalanced),
    (300, 5, :completed),
    (300, 6, :unbalanced),
  )

  cycle = spin(2000, Setup { load_grams, imbalance_grams }, hold_seconds: 10)
  expect cycle.outcome == outcome
  cycle.expect_gentle_stop()
}

test "a tube that bursts at full speed is braked without overcharging the supply" {
  set_time_limit(120s)
  setup = Setup { imbalance_grams: 30, trouble_tick: 40 * ticks_per_second, supply_volts: 52 }
  cycle = spin(12_000, setup, hold_seconds: 600)
  expect cycle.outcome == :unbalanced and cycle.phases == Phase.all and cycle.seconds < 110
  cycle.expect_gentle_stop()
}

// The onsets are 1.5 s apart, from the start until the rotor is nearly at rest.
test "whenever an imbalance begins, it's reported if the rotor stays fast for 1.5 s more" {
  set_time_limit(120s)
  (load_grams, imbalance_grams) = each((0, 50), (300, 8))
  onset = each(0..30) * 3 * ticks_per_second / 2
  cycle = spin(4000, Setup { load_grams, imbalance_grams, trouble_tick: onset })
  expect cycle.outcome is :completed | :unbalanced
  if cycle.troubled_ticks >= 3 * ticks_per_second / 2 { expect cycle.outcome == :unbalanced }
  cycle.expect_gentle_stop()
}

test "a bearing that binds just as the detector starts isn't taken for an imbalance" {
  setup = Setup {
    load_grams: 0,
    imbalance_grams: 2,
    drag_millinewton_meters: 179,
    trouble_tick: 181_140,
    winding_celsius: 58,
    supply_volts: 44,
    rotor_degrees: 96,
    seed: 989_978,
  }

  expect spin(2566, setup, hold_seconds: 10).outcome == :fault(:too_slow)
}

test "a bearing that seizes at 1,700 rpm doesn't lift 3 g over the threshold" {
  setup = Setup {
    load_grams: 0,
    imbalance_grams: 3,
    drag_millinewton_meters: 500,
    trouble_tick: 185_530,
    winding_celsius: 100,
    supply_volts: 52,
    rotor_degrees: 97,
    seed: 504_621,
  }

  expect spin(3000, setup).outcome == :fault(:too_slow)
}

// A balanced rotor has to read well under the threshold, since noise can add 20 to any reading.
const most_balanced_wobble = 70

// The jolt is worst in an empty rotor, and near the speed at which the detector is fully alert. The
// rotor goes from 1,100 to 2,500 rpm in the first of these times, and back in the second.
test "a balanced rotor reads well under the threshold, at whatever speed its bearing seizes" {
  set_time_limit(120s)
  step = each(0..25)
  onset_ms = each(8000 + 100 * step, 14_500 + 220 * step)
  setup = Setup { load_grams: 0, drag_millinewton_meters: 500, trouble_tick: onset_ms * ms }

  expect spin(3000, setup).most_wobble <= most_balanced_wobble
}

// A jam slows a full rotor least, with a cold winding, near 8,200 rpm. The onsets at 2,000 rpm go
// on until the brake phase is over.
test "whenever a bearing seizes, it's reported if the brake phase lasts 1.5 s more" {
  set_time_limit(120s)
  step = each(0..20)
  (rpm, onset_ms) = each((8500, 31_300 + 50 * step), (2000, 12_500 + 600 * step))
  setup = Setup {
    load_grams: 300,
    imbalance_grams: each(0, 50),
    drag_millinewton_meters: 200,
    trouble_tick: onset_ms * ms,
    winding_celsius: 0,
  }

  cycle = spin(rpm, setup)
  if cycle.dragged_ticks >= jam_ticks { expect cycle.outcome == :fault(:seized) }
  expect cycle.phases == Phase.all
}

// The brake slows an empty rotor most, with a hot winding, near 6,000 rpm. A tube that bursts there
// adds a jolt, whose size depends on the rotor's angle.
test "the quickest stop of a sound machine isn't taken for a seizure" {
  set_time_limit(120s)
  (imbalance_grams, outcome) = each<(Int, Outcome)>((0, :completed), (50, :unbalanced))
  setup = Setup {
    load_grams: 0,
    imbalance_grams,
    drag_millinewton_meters: 40,
    trouble_tick: 18 * ticks_per_second + 3001 * each(0..20),
    winding_celsius: 100,
    supply_volts: 52,
  }

  expect spin(6500, setup).outcome == outcome
}

type Grams = Int where 0 <= it <= 300
type Celsius = Int where 0 <= it <= 100
type Volts = Int where 44 <= it <= 52
type Degrees = Int where 0 <= it < 360
type Drag = Int where 0 <= it <= 500
type Onset = Int where 0 <= it <= 12_000  // This falls in the start, the spin-up or the hold.

data Conditions {
  load: Grams,
  celsius: Celsius,
  volts: Volts,
  degrees: Degrees,
  seed: u16,
  is_unbalanced: Bool,
  drag: Drag,
  trouble_ms: Onset,
}

fn Conditions.setup(self) -> Setup {
  Setup {
    load_grams: @load,
    imbalance_grams: if @is_unbalanced { 8 } else { 0 },
    drag_millinewton_meters: @drag,
    trouble_tick: @trouble_ms * ms,
    winding_celsius: @celsius,
    supply_volts: @volts,
    rotor_degrees: @degrees,
    seed: @seed,
  }
}

// What may end a cycle, whatever its plan, and whenever its trouble and its cut begin.
fn Cycle.expect_outcome_to_fit(self, setup: Setup) {
  if @outcome is :unbalanced { expect setup.imbalance_grams > 0 }
  if not @phases.has(:spin_up) { expect @outcome is :fault(_) }
  if @outcome is :fault(:power_lost) {
    expect setup.cut is some(cut)
      and cut.back_tick is some(tick)
      and tick - cut.off_tick > 2 * ticks_per_second
  }

  // Only a cut brings a sound machine to a fault.
  if setup.drag_millinewton_meters <= 40 and @outcome is :fault(fault) {
    expect setup.cut is not none and fault is :power_lost | :undervoltage
  }
}

test "in any conditions the limits hold, and the outcome fits the cause" (given: Conditions) {
  set_time_limit(120s)
  cycle = spin(2000, given.setup(), hold_seconds: 5)
  cycle.expect_outcome_to_fit(given.setup())

  // This hold is long enough for the 8 g to be found.
  if given.is_unbalanced and given.drag <= 40 { expect cycle.outcome == :unbalanced }
  if not given.is_unbalanced { expect cycle.most_wobble <= most_balanced_wobble }
}

type Imbalance = Int where 0 <= it <= 50

test "with trouble during the braking the limits hold, and the outcome fits the cause" (
  given: Conditions,
  grams: Imbalance,
) {
  set_time_limit(120s)

  // With no hold, the braking from 2,000 rpm begins within 13 s.
  early = given.setup()
  trouble_tick = early.trouble_tick + 13 * ticks_per_second
  setup = Setup { ..early, imbalance_grams: grams, trouble_tick }
  cycle = spin(2000, setup, hold_seconds: 0)
  cycle.expect_outcome_to_fit(setup)
  if given.drag >= 200 and cycle.dragged_ticks >= jam_ticks {
    expect cycle.outcome == :fault(:seized)
  }
}

const ms = ticks_per_second / 1000

fn cut_at(off_ms: Int, length_ms: Int) -> Cut {
  Cut { off_tick: off_ms * ms, back_tick: (off_ms + length_ms) * ms }
}

fn Bench.run_to(edit self, end: Int) {
  @run_until(end, 1 << 40, _ => {})
}

// An empty rotor has the least energy to spare, and a hot winding wastes the most. These cuts come
// just above 1,500 rpm, and at full power.
test "in a cut the rotor feeds the drive, and loses at most 100 rpm more than a free coast" {
  set_time_limit(120s)
  (off_ms, least_rpm) = each((8800, 1500.0), (28_000, 11_700.0))
  cut = cut_at(off_ms, 2000)
  setup = Setup { load_grams: 0, winding_celsius: 100, supply_volts: each(44, 52), cut }
  var bench = Bench(Plan { rpm: 12_000, hold_ticks: 0 }, setup)
  bench.run_to(cut.off_tick)
  expect least_rpm < bench.machine.rpm() < least_rpm + 100.0

  var coasting = copy bench.machine
  for _ in 0..2000 * ms { coasting.step(:off) }
  bench.run_to(cut.off_tick + 2000 * ms)
  expect bench.drive.sequencer.phase == :spin_up and bench.extremes.are_within_limits()
  expect bench.extremes.low_volts > 40.0
  expect 0.0 < coasting.rpm() - bench.machine.rpm() <= 100.0
}

// Runs on from the mains' return. Returns the true braking current then, and the most that there is
// from half a millisecond later until 100 ms, in amps.
fn Bench.braking_around_the_return(edit self) -> (F64, F64) {
  feeding = -@machine.dq_amps().1
  @run(ms / 2)
  var most = 0.0
  for _ in 0..100 * ms {
    most = max(most, -@machine.dq_amps().1)
    @tick()
  }

  (feeding, most)
}

test "the current that fed the drive stops within half a millisecond of the mains' return" {
  (off_ms, phase) = each((8300, Phase.spin_up), (15_000, Phase.hold))
  plan = Plan { rpm: 2000, hold_ticks: 10 * ticks_per_second, brake: 20 }
  var bench = Bench(plan, Setup { supply_volts: 52, cut: cut_at(off_ms, 500) })
  bench.run_to((off_ms + 500) * ms)
  (feeding, left) = bench.braking_around_the_return()
  expect bench.drive.sequencer.phase == phase and feeding > 0.3
  expect left < 0.05
}

// This rotor is too slow to feed the drive, so the current grows to 3.5 A, and then the supply
// gives out. The weakest mains take longest to lift it from there.
test "at every supply, under a tenth of the feeding current is left 0.5 ms after the mains return" {
  set_time_limit(120s)
  plan = Plan { rpm: 2000, hold_ticks: 0 }
  cut = Cut { off_tick: 7600 * ms }
  setup = Setup { supply_volts: each(44..=52), winding_celsius: each(0, 100), cut }
  var bench = Bench(plan, setup)
  bench.run_to(10_000 * ms)
  expect bench.drive.sequencer.outcome == :fault(:undervoltage)

  back_tick = bench.machine.ticks - each(1, 10, 30) * ms
  bench = Bench(plan, Setup { ..setup, cut: Cut { ..cut, back_tick } })
  bench.run_to(back_tick)
  (feeding, left) = bench.braking_around_the_return()
  expect bench.drive.sequencer.phase == :spin_up and left < feeding / 10.0
}

// The drag of 40 mN m takes an empty rotor more than 300 rpm short.
test "a hold regains its speed after a cut, and overshoots by 50 rpm at most" {
  set_time_limit(120s)
  setup = Setup {
    load_grams: each(0, 300),
    drag_millinewton_meters: each(0, 40),
    supply_volts: 44,
    cut: cut_at(16_000, each(100, 700, 2000)),
  }

  cycle = spin(2000, setup, hold_seconds: 15)
  expect cycle.outcome == :completed and cycle.top_rpm <= 2050.0
}

// The capacitor hides most of a cut just after the hold begins, when the motor draws nothing.
test "a cut of 3 s ends the cycle, and the rotor is braked to rest if the mains return" {
  set_time_limit(120s)
  cut = cut_at(each(10_500, 12_000, 12_900, 16_000), 3000)
  cycle = spin(2200, Setup { load_grams: 300, supply_volts: each(44, 52), cut }, hold_seconds: 10)
  expect cycle.outcome == :fault(:power_lost)
  cycle.expect_gentle_stop()
}

// The drag takes all that the motor has, and full power pulls a supply of 44 V under 43 V.
test "a hold that stays slow is `too_slow` 5 s after the mains return" {
  set_time_limit(120s)
  setup = Setup {
    load_grams: 300,
    drag_millinewton_meters: 145,
    trouble_tick: 60_000 * ms,
    supply_volts: each(44, 45, 52),
    cut: cut_at(60_000, 1000),
  }

  var bench = Bench(Plan { rpm: 12_000, hold_ticks: 180 * ticks_per_second }, setup)
  bench.run_to(66_000 * ms)
  expect bench.drive.sequencer.phase == :hold and bench.machine.rpm() < 11_800.0
  bench.run_to(66_000 * ms + ms / 2)
  expect bench.drive.sequencer.outcome == :fault(:too_slow)
}

// The jam takes about 1,000 rpm a second, and the observer's estimate lags a little.
test "a jammed bearing is braked once it's 1,000 rpm short, in a cut or just after one" {
  set_time_limit(120s)
  cut = cut_at(60_000, each(10, 3000))
  setup = Setup { drag_millinewton_meters: 500, trouble_tick: 60_000 * ms, cut }
  var bench = Bench(Plan { rpm: 12_000, hold_ticks: 180 * ticks_per_second }, setup)
  bench.run_through(:hold)
  expect bench.drive.sequencer.outcome == :fault(:too_slow)
  expect 10_950.0 < bench.machine.rpm() < 11_000.0
}

// The hold ends at 13.806 s, and both cuts still excuse its speed then.
test "a cut doesn't hide a jam, however near the end of the hold it begins" {
  set_time_limit(120s)
  setup = Setup {
    load_grams: 0,
    drag_millinewton_meters: each(200, 500),
    trouble_tick: (13_800 - 150 * each(0..10)) * ms,
    cut: each(cut_at(11_000, 300), cut_at(12_000, 1900)),
  }

  cycle = spin(2000, setup, hold_seconds: 4)
  expect cycle.outcome is :fault(_) and cycle.most_wobble <= most_balanced_wobble
}

// The jolt is worst at full current, near the speed at which the detector is fully alert. The rotor
// goes from 1,500 to 2,300 rpm in these times.
test "a cut isn't taken for an imbalance" {
  set_time_limit(120s)
  cut = cut_at(8700 + 140 * each(0..10), each(20, 2000))
  cycle = spin(2500, Setup { load_grams: 0, winding_celsius: 100, cut })
  expect cycle.outcome == :completed and cycle.most_wobble <= 30
}

test "the mains' return from a cut that never read low doesn't lift 3 g over the threshold" {
  set_time_limit(120s)
  setup = Setup {
    load_grams: 0,
    imbalance_grams: 3,
    winding_celsius: 100,
    supply_volts: 52,
    rotor_degrees: 152,
    seed: 14_985,
    cut: Cut { off_tick: 290_878, back_tick: 291_364 },
  }

  expect spin(2600, setup).outcome == :completed
}

// The tick at which the detector first signals.
fn detection(setup: Setup) -> Int {
  var bench = Bench(Plan { rpm: 3000, hold_ticks: 3 * ticks_per_second }, setup)
  while not bench.drive.balance.is_unbalanced() {
    expect not bench.drive.is_off()
    bench.run(20)
  }

  bench.machine.ticks
}

// The hold ends at 17.7 s. A cut that spans that time pauses the detector most often.
test "a cut delays the finding of an imbalance by a second at most" {
  set_time_limit(120s)
  onset_ms = each(15_000, 17_200)
  setup = Setup { load_grams: 300, imbalance_grams: 7, trouble_tick: onset_ms * ms }
  usual = detection(setup)
  for cut in [cut_at(onset_ms - 500, 2000), cut_at(onset_ms + 300, 940), cut_at(onset_ms, 300)] {
    expect detection(Setup { ..setup, cut }) <= usual + ticks_per_second
  }
}

// Runs a cycle down to 1,500 rpm, and returns how many ticks each 500 rpm of its braking took.
fn braking_times(plan: Plan, setup: Setup) -> List<Int> {
  var bench = Bench(plan, setup), times = List<Int>()
  for rpm in reverse 3..plan.rpm / 500 - 1 {
    began = bench.machine.ticks
    while bench.drive.sequencer.phase is not :brake or bench.machine.rpm() > F64(500 * rpm) {
      expect not bench.drive.is_off()
      bench.run(20)
    }

    times.push(bench.machine.ticks - began)
  }

  // The first of these includes all that came before the braking.
  copy times[1..]
}

// Near 5,000 rpm, the windings begin to burn more than the rotor gives back.
test "braking carries on through a cut at its usual rate, down to 1,500 rpm" {
  set_time_limit(120s)
  plan = Plan { rpm: 7500, hold_ticks: ticks_per_second }
  setup = Setup { load_grams: 0, winding_celsius: each(0, 100) }
  usual = braking_times(plan, setup)
  for cut in [Cut { off_tick: 21_000 * ms }, cut_at(30_000, 5000)] {
    for at, ticks in braking_times(plan, Setup { ..setup, cut }) {
      expect (ticks - usual[at]).abs() <= usual[at] / 50
    }
  }
}

test "a cut that never ends finishes in `undervoltage`, at 1,500 rpm or less" {
  set_time_limit(120s)
  cut = Cut { off_tick: each(0, 1500, 4000, 7300, 12_000, 14_000, 19_000, 20_500) * ms }
  cycle = spin(2000, Setup { cut, winding_celsius: each(0, 100) })
  expect cycle.outcome == :fault(:undervoltage) and cycle.final_rpm <= 1500.0
}

// The blind braking takes over at 22.72 s, and needs the d current to hold a full rotor.
test "after a cut late in the braking, the rotor is at rest or the supply has given out" {
  set_time_limit(120s)
  cut = cut_at(22_720 - each(-20, 5, 40, 100), each(2, 15, 30))
  cycle = spin(2000, Setup { load_grams: 300, winding_celsius: 0, supply_volts: 44, cut })
  expect cycle.outcome is :completed | :fault(:undervoltage)
  if cut.back_tick == cut.off_tick + 2 * ms { expect cycle.outcome == :completed }
  expect cycle.hardest_braking < 5.0
}

// Generated numbers lean toward zero, so a cut's times are each counted from one of several marks.
// It begins at any time in a cycle to 2,500 rpm, and lasts up to 5 s or for good.
table Stage   | seconds: Int {
  parking     | 0
  starting    | 5
  spinning_up | 10
  holding     | 12
  braking     | 17
  stopping    | 22
}

table Length | seconds: Int? {
  short      | 0
  middling   | 1
  long       | 2
  longer     | 3
  for_good   | none
}

type Delay = Int where 0 <= it <= 6 * ticks_per_second
type Extra = Int where 1 <= it <= 2 * ticks_per_second
data Outage { stage: Stage, delay: Delay, length: Length, extra: Extra }

fn Outage.cut(self, later_by: Int = 0) -> Cut {
  off_tick = @stage.seconds * ticks_per_second + @delay + later_by
  Cut {
    off_tick,
    back_tick: @length.seconds.map(seconds => off_tick + seconds * ticks_per_second + @extra),
  }
}

test "with any cut the limits hold, and the outcome fits the cause" (
  given: Conditions,
  outage: Outage,
) {
  set_time_limit(120s)
  setup = Setup { ..given.setup(), cut: outage.cut() }
  cycle = spin(2500, setup, hold_seconds: 4)
  cycle.expect_outcome_to_fit(setup)

  // The trouble begins early enough that no cut can hide it.
  if cycle.outcome is :completed { expect not given.is_unbalanced and given.drag < 200 }
}

// The true current against the rotation in the next second, in amps.
fn Bench.mean_braking(edit self) -> F64 {
  var total = 0.0
  for _ in 0..ticks_per_second {
    @tick()
    total -= @machine.dq_amps().1
  }

  total / F64(ticks_per_second)
}

// The true braking current just after a hold at 12,000 rpm, and then from 2,000 rpm.
fn braking_currents(brake: Strength) -> (F64, F64) {
  var bench = Bench(Plan { rpm: 12_000, hold_ticks: 0, brake }, Setup { load_grams: 0 })
  bench.run_to(30_000 * ms)
  fast = bench.mean_braking()
  while bench.machine.rpm() > 2000.0 {
    expect bench.drive.sequencer.phase == :brake
    bench.run(200)
  }

  (fast, bench.mean_braking())
}

// The observer's small error turns up to 0.1 A of the d current against the braking.
test "a soft brake uses its share of 3.5 A, or all that the windings can burn if that's less" {
  set_time_limit(120s)
  brake = each(20, 33, 50)
  (fast, slow) = braking_currents(brake)
  (share, burnable) = (0.035 * F64(brake), braking_currents(100).0)
  expect share - 0.1 < slow <= share
  if share < burnable {
    expect share - 0.1 < fast <= share
  } else {
    expect (fast - burnable).abs() < 0.01
  }
}

test "an imbalance that's found during a soft braking is braked at full strength" {
  set_time_limit(120s)
  setup = Setup { imbalance_grams: 10, trouble_tick: 20_000 * ms }
  var bench = Bench(Plan { rpm: 3000, hold_ticks: 0, brake: 20 }, setup)
  bench.run_to(19_000 * ms)
  expect bench.mean_braking() < 0.7
  bench.run_to(21_000 * ms)
  expect bench.drive.sequencer.outcome == :unbalanced and bench.mean_braking() > 3.4
}

// Runs to the end of a phase, and returns how long it lasted.
fn Bench.seconds_in(edit self, phase: Phase) -> F64 {
  @run_to_start_of(phase)
  began = @machine.ticks
  @run_through(phase)
  F64(@machine.ticks - began) / F64(ticks_per_second)
}

test "at 20%, the braking takes 161 s and the blind braking 12 s, each to within 5%" {
  set_time_limit(120s)
  var bench = Bench(Plan { rpm: 12_000, hold_ticks: ticks_per_second, brake: 20 }, Setup {})
  expect (bench.seconds_in(:brake) / 161.0 - 1.0).abs() <= 0.05
  expect (bench.seconds_in(:blind_brake) / 12.0 - 1.0).abs() <= 0.05
}

// The true speed in each millisecond of the blind braking, after its first second.
fn Bench.blind_speeds(edit self) -> List<F64> {
  @run_through(:brake)
  @run(ticks_per_second)
  var speeds = List<F64>()
  while @drive.sequencer.phase is :blind_brake {
    speeds.push(@machine.rpm())
    @run(ms)
  }

  speeds
}

// The speed has to fall all the time, and at its share of 170 rpm a second over every 0.2 s.
fn expect_even_blind_braking(brake: Strength, setup: Setup) {
  var bench = Bench(Plan { rpm: 2000, hold_ticks: 0, brake }, setup)
  speeds = bench.blind_speeds()
  expect bench.drive.sequencer.outcome == :completed and speeds.size > 1000
  for at in 200..speeds.size {
    expect ((speeds[at - 200] - speeds[at]) / 0.2 - 1.7 * F64(brake)).abs() <= 15.0
  }

  for at in 1..speeds.size { expect speeds[at] <= speeds[at - 1] }
}

test "a soft blind braking doesn't lurch against a drag" {
  expect_even_blind_braking(20, Setup { drag_millinewton_meters: 40 })
}

// The load and the drag decide how far the rotor's rate is from the field's as it takes over.
test "a soft blind braking is even at each corner of a sound machine's conditions" {
  set_time_limit(120s)
  setup = Setup {
    load_grams: each(0, 300),
    drag_millinewton_meters: each(0, 40),
    winding_celsius: each(0, 100),
    supply_volts: each(44, 52),
  }

  expect_even_blind_braking(each(20, 55, 99), setup)
}

type Softness = Int where 20 <= it <= 99
type SoundDrag = Int where 0 <= it <= 40
type SlightImbalance = Int where 0 <= it <= 2

test "a soft blind braking is even in any sound machine, at any setting" (
  given: Conditions,
  brake: Softness,
  drag: SoundDrag,
  grams: SlightImbalance,
) {
  set_time_limit(120s)
  setup = Setup { ..given.setup(), drag_millinewton_meters: drag, imbalance_grams: grams }
  expect_even_blind_braking(brake, setup)
}

test "the softest brake has time to stop a full rotor from full speed" {
  set_time_limit(120s)
  cycle = spin(12_000, Setup { load_grams: 300, winding_celsius: 0 }, brake: 20)
  expect cycle.outcome == :completed and cycle.phases == Phase.all
  cycle.expect_gentle_stop(most_amps: 0.8)
}

// Under a soft brake, a jam slows a full rotor least at low speed. An imbalance that comes with it
// may bring on the full brake partway. The braking begins at 12.9 s.
test "a soft brake doesn't hide a jam" {
  set_time_limit(120s)
  brake = each(20, 40, 60)
  setup = Setup {
    load_grams: 300,
    imbalance_grams: each(0, 50),
    drag_millinewton_meters: 200,
    trouble_tick: (12_800 + 1100 * each(0..6)) * ms,
  }

  cycle = spin(2000, setup, brake: brake)
  expect cycle.dragged_ticks >= jam_ticks and cycle.outcome == :fault(:seized)
}

// A soft brake slows an empty rotor most at full speed, where a tube that bursts also adds its
// largest jolt. These bursts cover a turn, and the bearing is checked before they're found.
test "a sound machine's soft braking isn't taken for a seizure" {
  set_time_limit(120s)
  plan = Plan { rpm: 12_000, hold_ticks: 0, brake: each(20, 41) }
  sound = Setup { load_grams: 0, drag_millinewton_meters: 40, winding_celsius: 100 }
  var bench = Bench(plan, sound)
  bench.run_through(:hold)
  trouble_tick = bench.machine.ticks + 900 * ms + 25 * each(0..4)
  bench = Bench(plan, Setup { ..sound, imbalance_grams: 50, trouble_tick })
  bench.run_to(trouble_tick + 2000 * ms)
  expect bench.drive.sequencer.outcome == :unbalanced
}

// At these speeds, a soft brake gives back so little that most of the d current has to go.
test "a soft brake keeps its own rate through a cut, down to 1,500 rpm" {
  set_time_limit(120s)
  plan = Plan { rpm: 4000, hold_ticks: 0, brake: each(20, 35) }
  setup = Setup { load_grams: 0, winding_celsius: each(0, 100) }
  usual = braking_times(plan, setup)
  for at, ticks in braking_times(plan, Setup { ..setup, cut: Cut { off_tick: 15_000 * ms } }) {
    expect (ticks - usual[at]).abs() <= usual[at] / 50
  }
}

// At full speed, all of the d current takes more voltage than a sagging supply has. The cut comes
// just after that current has risen to 7 A.
test "a soft brake keeps to its share in a cut at full speed" {
  set_time_limit(120s)
  brake = each(20, 36)
  (winding_celsius, burnable_amps) = each((0, 1.0), (100, 1.4))
  setup = Setup { load_grams: 0, winding_celsius, cut: Cut { off_tick: 30_200 * ms } }
  var bench = Bench(Plan { rpm: 12_000, hold_ticks: ticks_per_second / 2, brake }, setup)
  bench.run_to(30_200 * ms)
  expect bench.drive.sequencer.phase == :brake and bench.machine.rpm() > 11_900.0
  while bench.machine.rpm() > 10_500.0 {
    share = 0.035 * F64(brake)
    expect min(share, burnable_amps) - 0.1 < bench.mean_braking() <= share
  }
}

// The softest braking from 2,000 rpm lasts until about 55 s, so the trouble and the cut are put off
// by up to 40 s.
table Lateness | seconds: Int {
  at_once      | 0
  early        | 12
  midway       | 25
  late         | 40
}

test "with any brake the limits hold, and the outcome fits the cause" (
  given: Conditions,
  brake: Strength,
  lateness: Lateness,
  outage: Outage?,
) {
  set_time_limit(120s)
  (early, delay) = (given.setup(), lateness.seconds * ticks_per_second)
  cut = outage.map(drawn => drawn.cut(delay))
  setup = Setup { ..early, trouble_tick: early.trouble_tick + delay, cut }
  spin(2000, setup, hold_seconds: 0, brake: brake).expect_outcome_to_fit(setup)
}

// The plain version of `run_to_end`, with no scout.
fn Bench.plain_readings(edit self, interval: Interval) -> List<Reading> {
  var readings = List<Reading>()
  readings.push(@reading(0))
  while not @drive.is_off() {
    phase = @drive.sequencer.phase
    @tick()
    now = @machine.ticks
    is_edge = @machine.setup.cut is some(cut) and (now == cut.off_tick or now == cut.back_tick)
    if now % interval == 0 or is_edge or @drive.sequencer.phase != phase {
      readings.push(@reading(@drive.controller.observer.speed))
    }
  }

  readings
}

// Every reading has to be the same, and so has the state at the end.
fn expect_plain_results(plan: Plan, setup: Setup, interval: Interval) {
  var plain = Bench(plan, setup), fast = Bench(plan, setup), readings = List<Reading>()
  fast.run_to_end<Reading>(
    interval,
    (edit list, reading) => list.push(reading),
    piece => readings.extend(piece),
  )
  expect readings == plain.plain_readings(interval)
  expect fast.drive == plain.drive and fast.extremes == plain.extremes
  expect fast.machine.halfway() == plain.machine.halfway()
}

test "following a scout gives the results of running tick by tick" {
  set_time_limit(120s)
  (rpm, setup, interval) = each<(Int, Setup, Int)>(
    (12_000, Setup { load_grams: 0, winding_celsius: 100, supply_volts: 44 }, 2000),
    (3000, Setup { imbalance_grams: 10, trouble_tick: 13 * ticks_per_second }, 7),
    (2000, Setup { drag_millinewton_meters: 200 }, block_ticks),
    (2000, Setup { open_lead: :b }, 1),
  )

  expect_plain_results(Plan { rpm, hold_ticks: 2 * ticks_per_second }, setup, interval)
}

test "following a scout changes nothing if the trouble begins at the edge of a block" {
  set_time_limit(120s)
  setup = Setup { drag_millinewton_meters: 500, trouble_tick: 2 * block_ticks + each(-1, 0, 1) }
  expect_plain_results(Plan { rpm: 2000, hold_ticks: 0 }, setup, 100)
}

// These onsets move that change to different places in a block.
test "following a scout changes nothing if a soft brake goes to full strength" {
  set_time_limit(120s)
  trouble_tick = 16 * ticks_per_second + 300 * each(0..4)
  setup = each(
    Setup { imbalance_grams: 10, trouble_tick },
    Setup { drag_millinewton_meters: 300, trouble_tick },
  )

  expect_plain_results(Plan { rpm: 3000, hold_ticks: 0, brake: 20 }, setup, 100)
}

// Blocks begin at multiples of their size until the first change of phase.
test "following a scout changes nothing if the mains fail or return at the edge of a block" {
  set_time_limit(120s)
  edge = 4 * block_ticks + each(-1, 0, 1)
  (off_tick, back_tick) = each((edge, edge + 50), (edge - 50, edge), (edge, edge + 1))
  setup = Setup { drag_millinewton_meters: 500, cut: Cut { off_tick, back_tick } }
  expect_plain_results(Plan { rpm: 2000, hold_ticks: 0 }, setup, 1000)
}

test "following a scout changes nothing in any conditions" (
  given: Conditions,
  hold_ticks: u16,
  interval: u16,
) {
  set_time_limit(120s)
  expect_plain_results(Plan { rpm: 2000, hold_ticks }, given.setup(), Int(interval) + 1)
}

test "following a scout changes nothing with any cut" (
  given: Conditions,
  outage: Outage,
  interval: u16,
) {
  set_time_limit(120s)
  setup = Setup { ..given.setup(), cut: outage.cut() }
  expect_plain_results(Plan { rpm: 2500, hold_ticks: 0 }, setup, Int(interval) + 1)
}

// While it's braked from this speed, the rotor holds the supply above the mains.
test "following a scout changes nothing with a cut that no sample shows" {
  set_time_limit(120s)
  setup = Setup { load_grams: 0, cut: cut_at(21_000, 1000) }
  expect_plain_results(Plan { rpm: 7500, hold_ticks: 0 }, setup, 100_000)
}

// A scout that's wrong only makes the program slow, so no other test would show it.
test "the scout is right in each phase" {
  set_time_limit(120s)
  var bench = Bench(Plan { rpm: 2000, hold_ticks: ticks_per_second }, Setup {})
  var block = Block.boxed(), verdicts = List<Verdict>()
  var readings = Readings(1000, bench.reading(0))
  bench.run(1)
  while not bench.drive.is_off() {
    var ahead = Scout.starting_from(bench.drive, bench.machine) else panic("it's switching")
    var noise = copy bench.machine.noise
    block.prepare(edit noise)
    ahead.run(edit block)
    verdict = bench.follow(block, edit readings)
    if verdict is :wrong { bench.run(block_ticks) }
    if verdict is :wrong or bench.machine.rpm() > 600.0 { verdicts.push(verdict) }
  }

  // Each of the eight changes of phase spoils one block.
  expect verdicts.count(verdict => verdict is :wrong) == 8
  expect verdicts.count(verdict => verdict is :drifted) < verdicts.size / 4
}
