// The half of the firmware that drives the motor. It does what the phase calls for, and reports
// what it sees to the half that chooses the phase.
must not panic

part power_cut, proofs/controller

import ../board { Count, Duties, Sample }
import ./angles { Angle, Speed, advance, turn }
import ./back_emf { EmfMeter }
import ./current_loop { CurrentLoop }
import ./datasheet { rpm }
import ./field { Field }
import ./fixed { Fixed, one }
import ./inverter { Current, Supply, Volts }
import ./mains
import ./observer { Observer, Sighting }
import ./sequencer { Phase, Target, handover_speed }
import ./strength { Strength, full_strength }
import ./torque { SpeedLoop, max_braking_amps }
import ./vectors { Vector }

// Holding a still rotor takes under 4 V, even when it's hot.
const open_winding_volts = 8 * one

// The d current that holds the rotor blind. It also burns the energy from braking, so the current
// is already in place when the observer gives up.
const holding_amps = 7 * one

// During a blind start, the observer is left to find the rotor from this speed on.
const listening_speed = 300 * rpm

// What the controller has made of a tick's sample. The last three only apply while it runs blind.
pub data Report {
  rotor: Sighting,
  field_speed: Speed = 0,
  is_still: Bool = false,
  is_winding_open: Bool = false,
}

pub type Controller {
  pub readonly observer: Observer = Observer(),
  pub readonly current_loop: CurrentLoop = CurrentLoop(),
  field: Field = Field(0, 0),
  meter: EmfMeter = EmfMeter(),
  speed_loop: SpeedLoop = SpeedLoop(),
  feeding: Feeding = :idle,
}

pub fn Controller.new() -> Controller { Controller {} }

// The first part of a tick, before the phase is chosen.
pub inline fn Controller.sense(edit self, phase: Phase, sample: Sample) -> Report {
  emf = @meter.measure(inverter.current(sample), sample.supply)
  rotor = @observer.update(emf)
  if phase.is_observed { return Report { rotor } }

  @field.update(emf)
  Report {
    rotor,
    field_speed: @field.speed,
    is_still: @field.is_rotor_still(),
    is_winding_open: phase is :park | :align and @current_loop.output.extent() > open_winding_volts,
  }
}

pub fn Controller.begin_phase(edit self, phase: Phase) {
  match phase {
    :blind_start => @meter.calibrate(@field.emf_d.value(), holding_amps)
    :spin_up => @current_loop.change_frame(advance(@observer.angle, -@field.angle()))
    :blind_brake => @field = Field(@observer.angle, @observer.speed)
    :park | :align | :hold | :brake | :settle | :off => {}
  }
}

// The rest of the tick.
pub inline fn Controller.act(edit self, phase: Phase, target: Target, sample: Sample) -> Duties {
  require sample.supply >= inverter.min_supply

  supply = sample.supply
  @steer(phase, target, supply)
  @commutate(phase, inverter.current(sample), supply)
}

// Sets the current to ask for, and moves the field if it's in use.
inline fn Controller.steer(edit self, phase: Phase, target: Target, supply: Supply) {
  match phase {
    :park | :settle => @hold_rotor(0)
    :align => @hold_rotor(turn / 4)
    :blind_start => {
      @field.speed_up_to(handover_speed)
      if @field.speed < listening_speed { @observer.seed(@field.angle(), @field.speed) }
    }
    :spin_up | :hold => @keep_speed(target.rpm * rpm, supply)
    :brake => @brake(target.brake, supply)
    // The current stays as braking left it, so the rotor already leads it by about the right angle.
    // At these speeds the windings burn far more than the rotor gives back.
    :blind_brake => {
      @field.slow_down(target.brake)

      // The rotor arrives slowing at a rate of its own, which sets it swinging by more than a soft
      // brake's whole rate. The observer still sees the back-EMF's size, even as its angle drifts.
      if target.brake < full_strength { @field.damp(@observer.emf_q.value()) }
    }
    :off => {}
  }
}

inline fn Controller.keep_speed(edit self, speed: Speed, supply: Supply) {
  @feed_drive(supply)

  // The speed loop waits for the mains, so that it doesn't wind up.
  if mains.is_low(supply) { return }

  amps = @speed_loop.regulate(speed, @observer.speed)
  @current_loop.aim(Vector { y: amps })
}

// The demand slews toward the setting's current, and the supply may then overrule it at once. A
// high supply allows less braking. A low one, in power_cut.stet, calls for less burning and enough
// braking to feed it. The two never apply together, and neither goes beyond the setting.
inline fn Controller.brake(edit self, strength: Strength, supply: Supply) {
  amps = torque.braking_amps(strength)
  @current_loop.aim(Vector { x: holding_amps, y: -amps })
  @current_loop.limit_braking(min(amps, torque.braking_allowance(inverter.volts(supply))))
  @sustain_braking(strength, supply)
}

inline fn Controller.hold_rotor(edit self, heading: Int) {
  @field.hold(heading)
  @current_loop.aim(Vector { x: holding_amps })
}

// The angle and the speed of the frame that the current is regulated in.
inline fn Controller.frame(self, phase: Phase) -> (Angle, Speed) {
  if phase.is_observed { return (@observer.angle, @observer.speed) }

  (@field.angle(), @field.speed)
}

inline fn Controller.commutate(
  edit self,
  phase: Phase,
  current: Current,
  supply: Supply,
) -> Duties {
  (angle, speed) = @frame(phase)
  @current_loop.regulate(current.into_frame(angle), supply)

  // These duties will run through the next tick, whose middle is a tick and a half away.
  voltage = @current_loop.output.out_of_frame(advance(angle, 3 * speed / 2))
  duties = inverter.modulate(voltage, supply)
  @meter.record(duties)
  duties
}
