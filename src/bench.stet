// Wires the firmware to the machine, and watches the true values that the firmware can't see.
part lookahead, lemmas

// The rules of a whole cycle, by subject. The tests of each are beside its proofs.
part rules/runs, rules/cycle, rules/starts, rules/imbalance, rules/seizures, rules/cuts, rules/brake

import ./firmware/angles { Angle, Speed, turn }
import ./firmware/drive { Drive }
import ./firmware/sequencer { Phase, Plan }
import ./machine { Machine, Setup }

// How far the observer may be from the true angle while it's in charge, in electrical degrees.
pub const max_angle_error = 15.0

// The worst of every tick so far.
pub data Extremes { amps: F64 = 0.0, low_volts: F64, high_volts: F64, angle_error: F64? = none }

pub fn Extremes.are_within_limits(self) -> Bool {
  // These are the numbers in NOTES.md.
  claim result
    == (@amps <= 12.0
      and 36.0 <= @low_volts
      and @high_volts <= 60.0
      and if @angle_error is some(degrees) { degrees <= 15.0 })

  @amps <= machine.max_amps
    and @low_volts >= machine.min_volts
    and @high_volts <= machine.max_volts
    and (@angle_error else 0.0) <= max_angle_error
}

pub type Bench {
  pub readonly drive: Drive,
  pub readonly machine: Machine,
  pub readonly extremes: Extremes,
  pub readonly angle_error: F64? = none,  // in the last tick, if the observer was in charge
  most_amps_squared: F64 = 0.0,           // This saves a square root in most ticks.
}
  claim identical(@extremes.amps, @most_amps_squared.sqrt()) and not @most_amps_squared < 0.0

pub fn Bench.new(plan: Plan, setup: Setup) -> Bench {
  // The firmware is told nothing of the setup.
  claim result.drive == Drive(plan) and result.machine.ticks == 0

  volts = F64(setup.supply_volts)
  Bench {
    drive: Drive(plan),
    machine: Machine(setup),
    extremes: Extremes { low_volts: volts, high_volts: volts },
  }
}

pub type Interval = Size where it > 0

// What a row of the trace shows.
pub data Reading {
  ticks: Size,
  phase: Phase,
  rpm: F64,
  estimate: Speed?,
  angle_error: F64?,
  d_amps: F64,
  q_amps: F64,
  supply_volts: F64,
  wobble_percent: Int?,
}

fn Bench.reading(self, estimate: Speed) -> Reading {
  phase = @drive.sequencer.phase
  (d_amps, q_amps) = @machine.dq_amps()
  Reading {
    ticks: @machine.ticks,
    phase,
    rpm: @machine.rpm(),
    estimate: if phase.is_observed { estimate } else { none },
    angle_error: @angle_error,
    d_amps,
    q_amps,
    supply_volts: @machine.supply_volts,
    wobble_percent: if phase.is_observed { @drive.balance.percent() } else { none },
  }
}

// Whether `later` is, to the bit, where some number of plain ticks lead from here, with none of
// them after the drive has gone off.
pub spec fn Bench.leads_to(self, later: Bench) -> Bool {
  opaque

  ticks = later.machine.ticks - @machine.ticks
  ticks >= 0 and identical(later, @after(ticks))
}

spec fn Bench.after(self, ticks: Int) -> Bench {
  if ticks <= 0 { return self }

  before = @after(ticks - 1)
  if before.drive.is_off() or before.machine.ticks == max_ticks { before } else { before.ticked() }
}

// A count can't go higher. That's 100,000 years.
const max_ticks = 1 << 56

// `tick` on a copy, for claims to name.
fn Bench.ticked(self) -> Bench {
  require @machine.ticks < max_ticks
  claim result.machine.ticks == @machine.ticks + 1
  claim if result.extremes.are_within_limits() {
    @extremes.are_within_limits() and result.is_within_limits()
  }

  claim result.drive == @drive.ticked(@machine.next_sample()).0
  spec drawn = @machine.noise.drawn()
  spec answer = @drive.ticked(machine.to_sample(@machine.read(drawn.1)))
  claim identical(
    result,
    @with_parts(answer.0, drawn.0).finished(answer.0.controller.observer.angle, answer.1),
  )
  claim never panics
  claim terminates

  var after = self
  after.tick()
  after
}

// Runs until the phase changes, or for `ticks` if that's sooner.
pub fn Bench.run(edit self, ticks: Size) {
  claim never allocates
  claim if not (old @drive).is_off() { (old self).leads_to(self) }
  claim @machine.ticks >= old @machine.ticks + min(ticks, 1)

  phase = @drive.sequencer.phase
  for done in 0..ticks {
    invariant @machine.ticks == old @machine.ticks + done
    invariant @drive.sequencer.phase == phase

    spec before = self
    @tick()
    proof if not before.drive.is_off() { one_tick_leads_on(before, self) }
    if @drive.sequencer.phase != phase { return }
  }
}

// Runs tick by tick until the machine has done `end` of them, or the drive is off.
fn Bench.run_until(edit self, end: Size, interval: Interval, record: fn(Reading)) {
  claim (old self).leads_to(self)
  claim @machine.ticks >= end or @drive.is_off()
  claim terminates

  while @machine.ticks < end and not @drive.is_off() {
    decreases end - @machine.ticks

    phase = @drive.sequencer.phase
    due = @machine.ticks + @ticks_until_reading(interval)
    @run(min(due, end) - @machine.ticks)
    if @machine.ticks == due or @drive.sequencer.phase != phase {
      record(@reading(@drive.controller.observer.speed))
    }
  }
}

fn Bench.ticks_until_reading(self, interval: Interval) -> Interval {
  regular = interval - @machine.ticks % interval
  min(regular, @machine.ticks_until_mains_change() else regular)
}

// The limits in NOTES.md, for the last tick alone.
spec fn Bench.is_within_limits(self) -> Bool {
  @machine.amps() <= 12.0
    and 36.0 <= @machine.supply_volts <= 60.0
    and if @drive.sequencer.phase is :spin_up | :hold | :brake {
      @angle_error is some(degrees) and degrees.abs() <= 15.0
    }
}

fn Bench.tick(edit self) {
  // The limits only count as kept if this tick kept them, and so did those before it.
  claim if @extremes.are_within_limits() { (old @extremes).are_within_limits() }
  claim if @extremes.are_within_limits() { @is_within_limits() }

  gates = @drive.tick(@machine.sample())
  @note_angle(@drive.controller.observer.angle)
  @machine.step(gates)
  @note_levels()
}

inline fn Bench.note_angle(edit self, estimate: Angle) {
  if not @drive.sequencer.phase.is_observed {
    @angle_error = none
    return
  }

  turns = F64(estimate) / F64(turn) - @machine.electrical_turns()
  degrees = (turns - (turns + 0.5).floor()) * 360.0
  @angle_error = degrees
  if @extremes.angle_error is some(worst) and degrees.abs() <= worst { return }

  @extremes.angle_error = max(@extremes.angle_error else 0.0, degrees.abs())
}

inline fn Bench.note_levels(edit self) {
  claim if @extremes.amps <= 12.0 { old @extremes.amps <= 12.0 and @machine.amps() <= 12.0 } by {
    smaller_root(old @most_amps_squared, @most_amps_squared)
    smaller_root(@machine.amps_squared(), @most_amps_squared)
  }

  volts = @machine.supply_volts
  if @machine.amps_squared() <= @most_amps_squared
      and @extremes.low_volts <= volts <= @extremes.high_volts {
    return
  }

  @most_amps_squared = max(@most_amps_squared, @machine.amps_squared())
  @extremes.amps = @most_amps_squared.sqrt()
  @extremes.low_volts = min(@extremes.low_volts, volts)
  @extremes.high_volts = max(@extremes.high_volts, volts)
}

proof fn smaller_root(a: F64, b: F64) {
  claim if 0.0 <= a <= b and b.sqrt() <= 12.0 { a.sqrt() <= 12.0 }
}
