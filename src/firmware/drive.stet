// The whole firmware. Its only input after the plan is one sample in each tick.
must not panic

import ../board { Count, Gates, Sample }
import ./angles { Angle, Speed, advance, turn }
import ./back_emf { EmfMeter }
import ./balance { BalanceMonitor }
import ./current_loop { CurrentLoop }
import ./datasheet { rpm }
import ./field { Field }
import ./fixed { one }
import ./inverter { Current, Supply }
import ./observer { Observer }
import ./sequencer { Fault, Plan, Sequencer, Signs, handover_speed }
import ./torque { SpeedLoop }
import ./vectors { Vector }

// The drive switches off at these levels, which are inside the machine's limits.
const trip_amps = 10
const trip_supply = 58 * one

// Holding a still rotor takes under 4 V, even when it's hot.
const open_winding_volts = 8 * one

// The d current that holds the rotor blind. It also burns the energy from braking, so the current
// is already in place when the observer gives up.
const holding_amps = 7 * one

// During a blind start, the observer is left to find the rotor from this speed on.
const listening_speed = 300 * rpm

pub type Drive {
  pub readonly sequencer: Sequencer,
  pub readonly observer: Observer = Observer(),
  pub readonly current_loop: CurrentLoop = CurrentLoop(),
  pub readonly balance: BalanceMonitor = BalanceMonitor(),
  field: Field = Field(0, 0),
  meter: EmfMeter = EmfMeter(),
  speed_loop: SpeedLoop = SpeedLoop(),
}

pub fn Drive.new(plan: Plan) -> Drive { Drive { sequencer: Sequencer(plan) } }

pub fn Drive.is_off(self) -> Bool { @sequencer.phase is :off }

// The control interrupt.
pub fn Drive.tick(edit self, sample: Sample) -> Gates {
  // Nothing overflows, for any samples in any order.
  claim never panics
  claim never allocates
  claim terminates
  claim (result is :off) == @is_off()
  claim if (old self).is_off() {
    self == old self
  } else {
    @sequencer.ticks == old @sequencer.ticks + 1
  }

  // A start ends in time, and either hands over or leaves a fault to report.
  claim if @sequencer.phase.is_starting() { @sequencer.ticks <= 17 * 20_000 }
  claim if (old @sequencer.phase).is_starting() and not @sequencer.phase.is_starting() {
    @sequencer.phase is :spin_up or (result is :off and @sequencer.outcome is :fault(_))
  }

  // An imbalance that's been detected ends the driving in the same tick.
  claim if old @sequencer.phase is :spin_up | :hold and @balance.is_unbalanced() {
    @sequencer.phase is :brake | :off and @sequencer.outcome is not :completed
  }

  // No phase comes twice.
  claim Int(@sequencer.phase) >= Int(old @sequencer.phase)

  // A reading above 10 A or 58 V, or below 38 V, switches the drive off in the same tick.
  claim if not (old self).is_off() and not is_safe(sample) {
    result is :off and @sequencer.outcome is :fault(_)
  }

  // The brake asks for no braking current while the supply reads 55 V or more.
  claim if @sequencer.phase is :brake and sample.supply >= 55 * 64 { @current_loop.demand.y >= 0 }

  if @is_off() { return :off }

  (current, supply) = (inverter.current(sample), inverter.supply(sample))
  emf = @meter.measure(current, supply)
  @observer.update(emf)

  before = @sequencer.phase
  if not before.is_observed { @field.update(emf) }
  if before.is_driving() {
    @balance.update(@observer.error, @observer.step, @observer.speed)
  }

  @sequencer.advance(@signs(sample))
  if @is_off() { return :off }

  if @sequencer.phase != before { @begin_phase() }
  @steer(supply)
  @commutate(current, supply)
}

spec fn is_safe(sample: Sample) -> Bool {
  (sample.a - 2048).abs() <= 1280
    and (sample.b - 2048).abs() <= 1280
    and (sample.c - 2048).abs() <= 1280
    and 38 * 64 <= sample.supply <= 58 * 64
}

fn Drive.signs(self, sample: Sample) -> Signs {
  Signs {
    trip: @trip(sample),
    is_still: @field.is_rotor_still(),
    is_locked: @observer.is_locked(),
    is_unbalanced: @balance.is_unbalanced(),
    speed: @observer.speed,
    field_speed: @field.speed,
  }
}

fn Drive.trip(self, sample: Sample) -> Fault? {
  if is_too_high(sample.a) or is_too_high(sample.b) or is_too_high(sample.c) { return :overcurrent }
  if inverter.supply(sample) > trip_supply { return :overvoltage }
  if inverter.supply(sample) < inverter.min_supply { return :undervoltage }
  if @sequencer.phase is :park | :align and @current_loop.output.extent() > open_winding_volts {
    return :open_winding
  }

  none
}

fn is_too_high(phase_current: Count) -> Bool {
  (phase_current - board.zero_amps_count).abs() > trip_amps * board.counts_per_amp
}

fn Drive.begin_phase(edit self) {
  match @sequencer.phase {
    :blind_start => @meter.calibrate(@field.emf.d(), holding_amps)
    :spin_up => @current_loop.change_frame(advance(@observer.angle, -@field.angle()))
    :blind_brake => @field = Field(@observer.angle, @observer.speed)
    :park | :align | :hold | :brake | :settle | :off => {}
  }
}

// Sets the current to ask for, and moves the field if it's in use.
fn Drive.steer(edit self, supply: Supply) {
  match @sequencer.phase {
    :park | :settle => @hold_rotor(0)
    :align => @hold_rotor(turn / 4)
    :blind_start => {
      @field.ramp_to(handover_speed)
      if @field.speed < listening_speed { @observer.seed(@field.angle(), @field.speed) }
    }
    :spin_up | :hold => {
      amps = @speed_loop.regulate(@sequencer.plan.rpm * rpm, @observer.speed)
      @current_loop.aim(Vector { y: amps })
    }
    :brake => {
      @current_loop.aim(Vector { x: holding_amps, y: -torque.max_braking_amps })
      @current_loop.limit_braking(torque.braking_allowance(supply))
    }
    // The current stays as braking left it, so the rotor already leads it by about the right angle.
    // At these speeds the windings burn far more than the rotor gives back.
    :blind_brake => @field.ramp_to(0)
    :off => {}
  }
}

inline fn Drive.hold_rotor(edit self, heading: Int) {
  @field.hold(heading)
  @current_loop.aim(Vector { x: holding_amps })
}

// The angle and the speed of the frame that the current is regulated in.
fn Drive.frame(self) -> (Angle, Speed) {
  if @sequencer.phase.is_observed { return (@observer.angle, @observer.speed) }

  (@field.angle(), @field.speed)
}

fn Drive.commutate(edit self, current: Current, supply: Supply) -> Gates {
  (angle, speed) = @frame()
  @current_loop.regulate(current.into_frame(angle), supply)

  // These duties will run through the next tick, whose middle is a tick and a half away.
  voltage = @current_loop.output.out_of_frame(advance(angle, 3 * speed / 2))
  duties = inverter.modulate(voltage, supply)
  @meter.record(duties)
  :switching(duties)
}
