// The soft brake: its current, its rate, and what it mustn't hide.
import ../board { ticks_per_second }
import ../firmware/strength { Strength }
import ../machine { Cut }

// The true current against the rotation in the next second, in amps.
fn Bench.mean_braking(edit self) -> F64 {
  var total = 0.0
  for _ in 0..ticks_per_second {
    @tick()
    total -= @machine.dq_amps().1
  }

  total / F64(ticks_per_second)
}

// The true braking current just after a hold at 12,000 rpm, and then from 2,000 rpm.
fn braking_currents(brake: Strength) -> (F64, F64) {
  var bench = Bench(Plan { rpm: 12_000, hold_ticks: 0, brake }, Setup { load_grams: 0 })
  bench.run_to(30_000 * ms)
  fast = bench.mean_braking()
  while bench.machine.rpm() > 2000.0 {
    expect bench.drive.sequencer.phase == :brake
    bench.run(200)
  }

  (fast, bench.mean_braking())
}

// The observer's small error turns up to 0.1 A of the d current against the braking.
test "a soft brake uses its share of 3.5 A, or all that the windings can burn if that's less" {
  set_time_limit(120s)
  brake = each(20, 33, 50)
  (fast, slow) = braking_currents(brake)
  (share, burnable) = (0.035 * F64(brake), braking_currents(100).0)
  expect share - 0.1 < slow <= share
  if share < burnable {
    expect share - 0.1 < fast <= share
  } else {
    expect (fast - burnable).abs() < 0.01
  }
}

test "an imbalance that's found during a soft braking is braked at full strength" {
  set_time_limit(120s)
  setup = Setup { imbalance_grams: 10, trouble_tick: 20_000 * ms }
  var bench = Bench(Plan { rpm: 3000, hold_ticks: 0, brake: 20 }, setup)
  bench.run_to(19_000 * ms)
  expect bench.mean_braking() < 0.7
  bench.run_to(21_000 * ms)
  expect bench.drive.sequencer.outcome == :unbalanced and bench.mean_braking() > 3.4
}

// Runs to the end of a phase, and returns how long it lasted.
fn Bench.seconds_in(edit self, phase: Phase) -> F64 {
  @run_to_start_of(phase)
  began = @machine.ticks
  @run_through(phase)
  F64(@machine.ticks - began) / F64(ticks_per_second)
}

test "at 20%, the braking takes 161 s and the blind braking 12 s, each to within 5%" {
  set_time_limit(120s)
  var bench = Bench(Plan { rpm: 12_000, hold_ticks: ticks_per_second, brake: 20 }, Setup {})
  expect (bench.seconds_in(:brake) / 161.0 - 1.0).abs() <= 0.05
  expect (bench.seconds_in(:blind_brake) / 12.0 - 1.0).abs() <= 0.05
}

// The true speed in each millisecond of the blind braking, after its first second.
fn Bench.blind_speeds(edit self) -> List<F64> {
  @run_through(:brake)
  @run(ticks_per_second)
  var speeds = List<F64>()
  while @drive.sequencer.phase is :blind_brake {
    speeds.push(@machine.rpm())
    @run(ms)
  }

  speeds
}

// The speed has to fall all the time, and at its share of 170 rpm a second over every 0.2 s.
fn expect_even_blind_braking(brake: Strength, setup: Setup) {
  var bench = Bench(Plan { rpm: 2000, hold_ticks: 0, brake }, setup)
  speeds = bench.blind_speeds()
  expect bench.drive.sequencer.outcome == :completed and speeds.size > 1000
  for at in 200..speeds.size {
    expect ((speeds[at - 200] - speeds[at]) / 0.2 - 1.7 * F64(brake)).abs() <= 15.0
  }

  for at in 1..speeds.size { expect speeds[at] <= speeds[at - 1] }
}

test "a soft blind braking doesn't lurch against a drag" {
  expect_even_blind_braking(20, Setup { drag_millinewton_meters: 40 })
}

// The load and the drag decide how far the rotor's rate is from the field's as it takes over.
test "a soft blind braking is even at each corner of a sound machine's conditions" {
  set_time_limit(120s)
  setup = Setup {
    load_grams: each(0, 300),
    drag_millinewton_meters: each(0, 40),
    winding_celsius: each(0, 100),
    supply_volts: each(44, 52),
  }

  expect_even_blind_braking(each(20, 55, 99), setup)
}

type Softness = Int where 20 <= it <= 99
type SoundDrag = Int where 0 <= it <= 40
type SlightImbalance = Int where 0 <= it <= 2

test "a soft blind braking is even in any sound machine, at any setting" (
  given: Conditions,
  brake: Softness,
  drag: SoundDrag,
  grams: SlightImbalance,
) {
  set_time_limit(120s)
  setup = Setup { ..given.setup(), drag_millinewton_meters: drag, imbalance_grams: grams }
  expect_even_blind_braking(brake, setup)
}

test "the softest brake has time to stop a full rotor from full speed" {
  set_time_limit(120s)
  cycle = spin(12_000, Setup { load_grams: 300, winding_celsius: 0 }, brake: 20)
  expect cycle.outcome == :completed and cycle.phases == Phase.all
  cycle.expect_gentle_stop(most_amps: 0.8)
}

// Under a soft brake, a jam slows a full rotor least at low speed. An imbalance that comes with it
// may bring on the full brake partway. The braking begins at 12.9 s.
test "a soft brake doesn't hide a jam" {
  set_time_limit(120s)
  brake = each(20, 40, 60)
  setup = Setup {
    load_grams: 300,
    imbalance_grams: each(0, 50),
    drag_millinewton_meters: 200,
    trouble_tick: (12_800 + 1100 * each(0..6)) * ms,
  }

  cycle = spin(2000, setup, brake: brake)
  expect cycle.dragged_ticks >= jam_ticks and cycle.outcome == :fault(:seized)
}

// A soft brake slows an empty rotor most at full speed, where a tube that bursts also adds its
// largest jolt. These bursts cover a turn, and the bearing is checked before they're found.
test "a sound machine's soft braking isn't taken for a seizure" {
  set_time_limit(120s)
  plan = Plan { rpm: 12_000, hold_ticks: 0, brake: each(20, 41) }
  sound = Setup { load_grams: 0, drag_millinewton_meters: 40, winding_celsius: 100 }
  var bench = Bench(plan, sound)
  bench.run_through(:hold)
  trouble_tick = bench.machine.ticks + 900 * ms + 25 * each(0..4)
  bench = Bench(plan, Setup { ..sound, imbalance_grams: 50, trouble_tick })
  bench.run_to(trouble_tick + 2000 * ms)
  expect bench.drive.sequencer.outcome == :unbalanced
}

// At these speeds, a soft brake gives back so little that most of the d current has to go.
test "a soft brake keeps its own rate through a cut, down to 1,500 rpm" {
  set_time_limit(120s)
  plan = Plan { rpm: 4000, hold_ticks: 0, brake: each(20, 35) }
  setup = Setup { load_grams: 0, winding_celsius: each(0, 100) }
  usual = braking_times(plan, setup)
  for at, ticks in braking_times(plan, Setup { ..setup, cut: Cut { off_tick: 15_000 * ms } }) {
    expect (ticks - usual[at]).abs() <= usual[at] / 50
  }
}

// At full speed, all of the d current takes more voltage than a sagging supply has. The cut comes
// just after that current has risen to 7 A.
test "a soft brake keeps to its share in a cut at full speed" {
  set_time_limit(120s)
  brake = each(20, 36)
  (winding_celsius, burnable_amps) = each((0, 1.0), (100, 1.4))
  setup = Setup { load_grams: 0, winding_celsius, cut: Cut { off_tick: 30_200 * ms } }
  var bench = Bench(Plan { rpm: 12_000, hold_ticks: ticks_per_second / 2, brake }, setup)
  bench.run_to(30_200 * ms)
  expect bench.drive.sequencer.phase == :brake and bench.machine.rpm() > 11_900.0
  while bench.machine.rpm() > 10_500.0 {
    share = 0.035 * F64(brake)
    expect min(share, burnable_amps) - 0.1 < bench.mean_braking() <= share
  }
}
