// The limits, and cycles that go well or meet any mix of trouble.
import math
import ../board { ticks_per_second }
import ../firmware/strength { Strength }

test "the bench notices each limit that's broken" {
  edge = Extremes { amps: 12.0, low_volts: 36.0, high_volts: 60.0, angle_error: 15.0 }
  expect edge.are_within_limits()
  expect not Extremes { ..edge, amps: 12.01 }.are_within_limits()
  expect not Extremes { ..edge, low_volts: 35.99 }.are_within_limits()
  expect not Extremes { ..edge, high_volts: 60.01 }.are_within_limits()
  expect not Extremes { ..edge, angle_error: 15.01 }.are_within_limits()
}

// Runs the firmware and the machine with no bench, and compares every tick's true values.
fn true_extremes(plan: Plan, setup: Setup) -> Extremes {
  var firmware = Drive(plan), motor = Machine(setup)
  var worst = Extremes { low_volts: motor.supply_volts, high_volts: motor.supply_volts }
  while not firmware.is_off() {
    gates = firmware.tick(motor.sample())
    if firmware.sequencer.phase is :spin_up | :hold | :brake {
      estimate = F64(firmware.controller.observer.angle) / 4_294_967_296.0
      apart = ((estimate - motor.electrical_turns()) * math.tau).cos().acos().to_degrees()
      worst.angle_error = max(worst.angle_error else 0.0, apart)
    }

    motor.step(gates)
    worst.amps = max(worst.amps, motor.amps())
    worst.low_volts = min(worst.low_volts, motor.supply_volts)
    worst.high_volts = max(worst.high_volts, motor.supply_volts)
  }

  worst
}

test "the extremes are those of every tick" {
  set_time_limit(120s)
  (rpm, setup) = each<(Int, Setup)>(
    (4000, Setup { load_grams: 0, winding_celsius: 0, supply_volts: 44 }),
    (2000, Setup { drag_millinewton_meters: 30_000, trouble_tick: 10 * ticks_per_second }),
  )

  plan = Plan { rpm, hold_ticks: 0 }
  var bench = Bench(plan, setup)
  bench.run_to_end<Reading>(1000, (edit _, _) => {}, _ => {})
  (found, expected) = (bench.extremes, true_extremes(plan, setup))
  expect expected.amps > 8.0 and expected.low_volts < F64(setup.supply_volts)
  if bench.drive.sequencer.outcome is :completed { expect expected.high_volts > 45.0 }
  expect found == Extremes { ..expected, angle_error: found.angle_error }
  expect found.angle_error is some(a) and expected.angle_error is some(b) and (a - b).abs() < 1e-6
}

test "a cycle goes from a blind start to full speed, and back to rest" {
  set_time_limit(120s)
  cycle = spin(12_000, Setup {})
  expect cycle.outcome == :completed and cycle.phases == Phase.all
  expect (cycle.top_rpm - 12_000.0).abs() < 40.0
  cycle.expect_gentle_stop()
}

type Imbalance = Int where 0 <= it <= 50

// The softest braking from 2,000 rpm lasts until about 55 s, so the trouble and the cut are put off
// by up to 40 s.
table Lateness | seconds: Int {
  at_once      | 0
  early        | 12
  midway       | 25
  late         | 40
}

// What may end a cycle, whatever its plan, and whenever its trouble and its cut begin.
fn Cycle.expect_outcome_to_fit(self, setup: Setup) {
  if @outcome is :unbalanced { expect setup.imbalance_grams > 0 }
  if not @phases.has(:spin_up) { expect @outcome is :fault(_) }
  if @outcome is :fault(:power_lost) {
    expect setup.cut is some(cut)
      and cut.back_tick is some(tick)
      and tick - cut.off_tick > 2 * ticks_per_second
  }

  // Only a cut brings a sound machine to a fault.
  if setup.drag_millinewton_meters <= 40 and @outcome is :fault(fault) {
    expect setup.cut is not none and fault is :power_lost | :undervoltage
  }
}

test "in any conditions the limits hold, and the outcome fits the cause" (given: Conditions) {
  set_time_limit(120s)
  cycle = spin(2000, given.setup(), hold_seconds: 5)
  cycle.expect_outcome_to_fit(given.setup())

  // This hold is long enough for the 8 g to be found.
  if given.is_unbalanced and given.drag <= 40 { expect cycle.outcome == :unbalanced }
  if not given.is_unbalanced { expect cycle.most_wobble <= most_balanced_wobble }
}

test "with trouble during the braking the limits hold, and the outcome fits the cause" (
  given: Conditions,
  grams: Imbalance,
) {
  set_time_limit(120s)

  // With no hold, the braking from 2,000 rpm begins within 13 s.
  early = given.setup()
  trouble_tick = early.trouble_tick + 13 * ticks_per_second
  setup = Setup { ..early, imbalance_grams: grams, trouble_tick }
  cycle = spin(2000, setup, hold_seconds: 0)
  cycle.expect_outcome_to_fit(setup)
  if given.drag >= 200 and cycle.dragged_ticks >= jam_ticks {
    expect cycle.outcome == :fault(:seized)
  }
}

test "with any cut the limits hold, and the outcome fits the cause" (
  given: Conditions,
  outage: Outage,
) {
  set_time_limit(120s)
  setup = Setup { ..given.setup(), cut: outage.cut() }
  cycle = spin(2500, setup, hold_seconds: 4)
  cycle.expect_outcome_to_fit(setup)

  // The trouble begins early enough that no cut can hide it.
  if cycle.outcome is :completed { expect not given.is_unbalanced and given.drag < 200 }
}

test "with any brake the limits hold, and the outcome fits the cause" (
  given: Conditions,
  brake: Strength,
  lateness: Lateness,
  outage: Outage?,
) {
  set_time_limit(120s)
  (early, delay) = (given.setup(), lateness.seconds * ticks_per_second)
  cut = outage.map(drawn => drawn.cut(delay))
  setup = Setup { ..early, trouble_tick: early.trouble_tick + delay, cut }
  spin(2000, setup, hold_seconds: 0, brake: brake).expect_outcome_to_fit(setup)
}
