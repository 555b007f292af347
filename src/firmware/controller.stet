// The half of the firmware that drives the motor. It does what the phase calls for, and reports
// what it sees to the half that chooses the phase.
must not panic

part proofs/controller

import ../board { Count, Duties, Sample }
import ./angles { Angle, Speed, advance, turn }
import ./back_emf { EmfMeter }
import ./current_loop { CurrentLoop }
import ./datasheet { rpm }
import ./field { Field }
import ./fixed { Fixed, one }
import ./inverter { Current, Supply, Volts }
import ./mains
import ./observer { Observer, Sighting }
import ./sequencer { Phase, Target, handover_speed }
import ./strength { full_strength }
import ./torque { SpeedLoop }
import ./vectors { Vector }

// Holding a still rotor takes under 4 V, even when it's hot.
const open_winding_volts = 8 * one

// The d current that holds the rotor blind. It also burns the energy from braking, so the current
// is already in place when the observer gives up.
const holding_amps = 7 * one

// During a blind start, the observer is left to find the rotor from this speed on.
const listening_speed = 300 * rpm

// Below this speed a hot motor can't feed the drive, whatever it does. So the brake keeps its d
// current even without the mains, to have it in place if they return.
const feeding_speed = 1000 * rpm

// Above this speed, all of the d current takes up to 43.5 V. The full brake keeps the supply well
// above that, but a soft one lets it sag in a cut. The current loop would then run out of voltage,
// and brake harder than it was asked to. So there it begins to burn less at 44 V, and not at 42 V.
const voltage_hungry_speed = 11_000 * rpm
const headroom = 2 * one

// What the controller has made of a tick's sample. The last three only apply while it runs blind.
pub data Report {
  rotor: Sighting,
  field_speed: Speed = 0,
  is_still: Bool = false,
  is_winding_open: Bool = false,
}

pub type Controller {
  pub readonly observer: Observer = Observer(),
  pub readonly current_loop: CurrentLoop = CurrentLoop(),
  field: Field = Field(0, 0),
  meter: EmfMeter = EmfMeter(),
  speed_loop: SpeedLoop = SpeedLoop(),
  low_supply: Count? = none,  // the last tick's reading, if it was feeding the drive
}

pub fn Controller.new() -> Controller { Controller {} }

// The first part of a tick, before the phase is chosen.
pub inline fn Controller.sense(edit self, phase: Phase, sample: Sample) -> Report {
  emf = @meter.measure(inverter.current(sample), sample.supply)
  rotor = @observer.update(emf)
  if phase.is_observed { return Report { rotor } }

  @field.update(emf)
  Report {
    rotor,
    field_speed: @field.speed,
    is_still: @field.is_rotor_still(),
    is_winding_open: phase is :park | :align and @current_loop.output.extent() > open_winding_volts,
  }
}

pub fn Controller.begin_phase(edit self, phase: Phase) {
  match phase {
    :blind_start => @meter.calibrate(@field.emf_d.value(), holding_amps)
    :spin_up => @current_loop.change_frame(advance(@observer.angle, -@field.angle()))
    :blind_brake => @field = Field(@observer.angle, @observer.speed)
    :park | :align | :hold | :brake | :settle | :off => {}
  }
}

// The rest of the tick.
pub inline fn Controller.act(edit self, phase: Phase, target: Target, sample: Sample) -> Duties {
  require sample.supply >= inverter.min_supply

  supply = sample.supply
  @steer(phase, target, supply)
  @commutate(phase, inverter.current(sample), supply)
}

// Sets the current to ask for, and moves the field if it's in use.
inline fn Controller.steer(edit self, phase: Phase, target: Target, supply: Supply) {
  match phase {
    :park | :settle => @hold_rotor(0)
    :align => @hold_rotor(turn / 4)
    :blind_start => {
      @field.speed_up_to(handover_speed)
      if @field.speed < listening_speed { @observer.seed(@field.angle(), @field.speed) }
    }
    // The speed loop waits for the mains, so that it doesn't wind up.
    :spin_up | :hold if mains.is_low(supply) => @feed_drive(supply)
    :spin_up | :hold => {
      if @low_supply is not none { @stop_feeding() }
      amps = @speed_loop.regulate(target.rpm * rpm, @observer.speed)
      @current_loop.aim(Vector { y: amps })
    }
    :brake => {
      amps = torque.braking_amps(target.brake)
      @current_loop.aim(Vector { x: holding_amps, y: -amps })
      @current_loop.limit_braking(min(amps, torque.braking_allowance(inverter.volts(supply))))
      if mains.is_low(supply) { @brake_without_mains(inverter.volts(supply), amps) }
      if target.brake < full_strength and @observer.speed >= voltage_hungry_speed {
        @keep_headroom(inverter.volts(supply))
      }
    }
    // The current stays as braking left it, so the rotor already leads it by about the right angle.
    // At these speeds the windings burn far more than the rotor gives back.
    :blind_brake => {
      @field.slow_down(target.brake)

      // The rotor arrives slowing at a rate of its own, which sets it swinging by more than a soft
      // brake's whole rate. The observer still sees the back-EMF's size, even as its angle drifts.
      if target.brake < full_strength { @field.damp(@observer.emf_q.value()) }
    }
    :off => {}
  }
}

// Brakes just enough to keep the supply up. Weak mains take a few ticks to lift it when they
// return, so it's their leap that ends the braking.
inline fn Controller.feed_drive(edit self, supply: Supply) {
  is_back = @low_supply is some(earlier) and mains.is_leap(earlier, supply)
  amps = if is_back { 0 } else { torque.feeding_amps(inverter.volts(supply)) }
  @current_loop.jump_to(Vector { y: -amps })
  @low_supply = supply
}

// Strong mains lift the supply clear in one tick, and the slew would take 50 ms for each amp.
inline fn Controller.stop_feeding(edit self) {
  @current_loop.limit_braking(0)
  @low_supply = none
}

// The braking current carries on as it was, and the d current burns only what's left over. Even the
// softest brake can feed the drive above 1,500 rpm, so it never takes more than `most_amps`.
inline fn Controller.brake_without_mains(edit self, supply: Volts, most_amps: Fixed) {
  demand = @current_loop.demand
  can_feed = @observer.speed >= feeding_speed
  @current_loop.jump_to(Vector {
    x: if can_feed {
      min(demand.x, torque.burning_allowance(holding_amps, supply))
    } else {
      demand.x
    },
    y: min(demand.y, -min(torque.feeding_amps(supply), most_amps)),
  })
}

inline fn Controller.keep_headroom(edit self, supply: Volts) {
  demand = @current_loop.demand
  most_amps = torque.burning_allowance(holding_amps, max(supply - headroom, 0))
  if demand.x > most_amps { @current_loop.jump_to(Vector { x: most_amps, y: demand.y }) }
}

inline fn Controller.hold_rotor(edit self, heading: Int) {
  @field.hold(heading)
  @current_loop.aim(Vector { x: holding_amps })
}

// The angle and the speed of the frame that the current is regulated in.
inline fn Controller.frame(self, phase: Phase) -> (Angle, Speed) {
  if phase.is_observed { return (@observer.angle, @observer.speed) }

  (@field.angle(), @field.speed)
}

inline fn Controller.commutate(
  edit self,
  phase: Phase,
  current: Current,
  supply: Supply,
) -> Duties {
  (angle, speed) = @frame(phase)
  @current_loop.regulate(current.into_frame(angle), supply)

  // These duties will run through the next tick, whose middle is a tick and a half away.
  voltage = @current_loop.output.out_of_frame(advance(angle, 3 * speed / 2))
  duties = inverter.modulate(voltage, supply)
  @meter.record(duties)
  duties
}
