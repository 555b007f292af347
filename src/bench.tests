// What the tests of whole cycles share. They're in rules/ and lookahead.tests, and judge a cycle by
// the machine's true values.
import ./board { ticks_per_second }
import ./firmware/sequencer { Outcome }
import ./firmware/strength { Strength }
import ./machine { Cut }

// A millisecond, in ticks.
const ms = ticks_per_second / 1000

// A jam has to be reported if it lasts this long in the brake phase.
const jam_ticks = 3 * ticks_per_second / 2

// A balanced rotor has to read well under the threshold, since noise can add 20 to any reading.
const most_balanced_wobble = 70

data Cycle {
  outcome: Outcome = :completed,
  phases: List<Phase> = [:park],
  top_rpm: F64 = 0.0,
  hardest_braking: F64 = 0.0,  // the largest current against the rotation, in amps
  most_wobble: Int = 0,        // the detector's highest reading, as a percentage
  troubled_ticks: Int = 0,     // spent above 1,700 rpm, once the imbalance and the drag had begun
  dragged_ticks: Int = 0,      // spent in the brake phase, once the drag had begun
  final_rpm: F64 = 0.0,
  seconds: Int = 0,
}

// Runs a cycle to its end, and checks what has to hold of every cycle.
fn spin(rpm: Int, setup: Setup, hold_seconds: Int = 1, brake: Strength = 100) -> Cycle {
  var bench = Bench(Plan { rpm, hold_ticks: hold_seconds * ticks_per_second, brake }, setup)
  var cycle = Cycle {}
  while not bench.drive.is_off() {
    (began, phase) = (bench.machine.ticks, bench.drive.sequencer.phase)
    bench.run(200)
    if phase is :brake and bench.machine.ticks > setup.trouble_tick {
      cycle.dragged_ticks += bench.machine.ticks - max(began, setup.trouble_tick)
    }

    if began >= setup.trouble_tick and bench.machine.rpm() > 1700.0 {
      cycle.troubled_ticks += bench.machine.ticks - began
    }

    // A cycle that was given up for a cut is never driven again, even if the mains return.
    if phase is :brake and bench.drive.sequencer.outcome == :fault(:power_lost) {
      expect bench.machine.dq_amps().1 < 0.1
    }

    cycle.phases.push_unique(bench.drive.sequencer.phase)
    cycle.top_rpm = max(cycle.top_rpm, bench.machine.rpm())
    cycle.most_wobble = max(cycle.most_wobble, bench.drive.balance.percent())
    if bench.machine.rpm() > 200.0 {
      cycle.hardest_braking = max(cycle.hardest_braking, -bench.machine.dq_amps().1)
    }
  }

  worst = bench.extremes
  expect worst.amps <= 12.0 and 36.0 <= worst.low_volts and worst.high_volts <= 60.0
  expect (worst.angle_error is not none) == cycle.phases.has(:spin_up)
  expect (worst.angle_error else 0.0) <= 15.0
  expect bench.machine.amps() == 0.0

  // A rotor that's jammed during the braking ends in a fault, and a sound one is never `seized`.
  (outcome, drag) = (bench.drive.sequencer.outcome, setup.drag_millinewton_meters)
  if drag >= 200 and cycle.dragged_ticks >= jam_ticks { expect outcome is :fault(_) }
  if drag <= 40 or cycle.dragged_ticks == 0 { expect outcome != :fault(:seized) }

  // Only a cut makes the supply give out, and never above 1,500 rpm.
  if outcome is :fault(:undervoltage) {
    expect setup.cut is not none and bench.machine.rpm() <= 1500.0
  }

  // Whenever the firmware says that it stopped the rotor, the rotor is at rest a moment later.
  if outcome is :completed | :unbalanced | :fault(:too_slow | :seized | :power_lost) {
    var coasting = copy bench.machine
    for _ in 0..ticks_per_second / 2 { coasting.step(:off) }
    expect coasting.rpm() == 0.0
  }

  Cycle {
    ..cycle,
    outcome,
    final_rpm: bench.machine.rpm(),
    seconds: bench.machine.ticks / ticks_per_second,
  }
}

fn Cycle.expect_gentle_stop(self, most_amps: F64 = 5.0) {
  expect @final_rpm.abs() < 2.0 and @hardest_braking < most_amps
}

fn Bench.run_to(edit self, end: Int) {
  @run_until(end, 1 << 40, _ => {})
}

fn Bench.run_to_start_of(edit self, phase: Phase) {
  while @drive.sequencer.phase != phase {
    expect not @drive.is_off()
    @run(1 << 40)
  }
}

fn Bench.run_through(edit self, phase: Phase) {
  @run_to_start_of(phase)
  @run(1 << 40)
}

// Runs a cycle down to 1,500 rpm, and returns how many ticks each 500 rpm of its braking took.
fn braking_times(plan: Plan, setup: Setup) -> List<Int> {
  var bench = Bench(plan, setup), times = List<Int>()
  for rpm in reverse 3..plan.rpm / 500 - 1 {
    began = bench.machine.ticks
    while bench.drive.sequencer.phase is not :brake or bench.machine.rpm() > F64(500 * rpm) {
      expect not bench.drive.is_off()
      bench.run(20)
    }

    times.push(bench.machine.ticks - began)
  }

  // The first of these includes all that came before the braking.
  copy times[1..]
}

fn cut_at(off_ms: Int, length_ms: Int) -> Cut {
  Cut { off_tick: off_ms * ms, back_tick: (off_ms + length_ms) * ms }
}

type Grams = Int where 0 <= it <= 300
type Celsius = Int where 0 <= it <= 100
type Volts = Int where 44 <= it <= 52
type Degrees = Int where 0 <= it < 360
type Drag = Int where 0 <= it <= 500
type Onset = Int where 0 <= it <= 12_000  // This falls in the start, the spin-up or the hold.

// A machine and its trouble, for tests to generate.
data Conditions {
  load: Grams,
  celsius: Celsius,
  volts: Volts,
  degrees: Degrees,
  seed: u16,
  is_unbalanced: Bool,
  drag: Drag,
  trouble_ms: Onset,
}

fn Conditions.setup(self) -> Setup {
  Setup {
    load_grams: @load,
    imbalance_grams: if @is_unbalanced { 8 } else { 0 },
    drag_millinewton_meters: @drag,
    trouble_tick: @trouble_ms * ms,
    winding_celsius: @celsius,
    supply_volts: @volts,
    rotor_degrees: @degrees,
    seed: @seed,
  }
}

// Generated numbers lean toward zero, so a cut's times are each counted from one of several marks.
// It begins at any time in a cycle to 2,500 rpm, and lasts up to 5 s or for good.
table Stage   | seconds: Int {
  parking     | 0
  starting    | 5
  spinning_up | 10
  holding     | 12
  braking     | 17
  stopping    | 22
}

table Length | seconds: Int? {
  short      | 0
  middling   | 1
  long       | 2
  longer     | 3
  for_good   | none
}

type Delay = Int where 0 <= it <= 6 * ticks_per_second
type Extra = Int where 1 <= it <= 2 * ticks_per_second
data Outage { stage: Stage, delay: Delay, length: Length, extra: Extra }

fn Outage.cut(self, later_by: Int = 0) -> Cut {
  off_tick = @stage.seconds * ticks_per_second + @delay + later_by
  Cut {
    off_tick,
    back_tick: @length.seconds.map(seconds => off_tick + seconds * ticks_per_second + @extra),
  }
}
