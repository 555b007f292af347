// The inner loop of field-oriented control: a PI regulator for each axis of a turning frame.
must not panic

import ./angles { Angle }
import ./datasheet
import ./fixed { Fixed, amplify, approach, one }
import ./inverter { Supply, Voltage }
import ./vectors { Vector }

// The most current that's ever asked for. It leaves room for noise and overshoot.
pub const max_amps = 8 * one

// A demand changes by 20 A a second at most, which keeps the torque smooth.
const slew = 65

// These cancel the winding's own lag, and give a bandwidth of a quarter radian a tick, or 800 Hz.
const proportional_gain = datasheet.inductance / 4
const integral_gain = datasheet.resistance / 4

pub type Demand = Vector where it.extent() <= max_amps
type Measured = Vector where it.extent() <= 44 * one
type Output = Vector where it.extent() <= 37 * one

pub type CurrentLoop {
  pub readonly demand: Demand = Vector {},
  pub readonly output: Output = Vector {},
  integral: Voltage = Vector {},
}
  // However the firmware uses this loop, it never asks for more than 8 A.
  claim @demand.x * @demand.x + @demand.y * @demand.y <= (8 * one) * (8 * one)

pub fn CurrentLoop.new() -> CurrentLoop { CurrentLoop {} }

// Moves the demand one step toward `target`.
pub inline fn CurrentLoop.aim(edit self, target: Vector) {
  y = approach(@demand.y, target.y, slew)

  // The d current is nearly always there already, and then its part of the work is a constant.
  if @demand.x == target.x {
    @demand = Vector { x: target.x, y }.limited(max_amps)
  } else {
    @demand = Vector { x: approach(@demand.x, target.x, slew), y }.limited(max_amps)
  }
}

// Cuts a negative q demand back to `amps` at once, for when that can't wait for the slew.
pub fn CurrentLoop.limit_braking(edit self, amps: Fixed) {
  require amps >= 0
  claim @demand == Vector { x: old @demand.x, y: max(old @demand.y, -amps) }

  @demand = Vector { x: @demand.x, y: max(@demand.y, -amps) }
}

// Sets the demand with no slew, for when the mains have failed. At full power, the supply would
// last less than two milliseconds.
pub fn CurrentLoop.jump_to(edit self, target: Demand) {
  claim min(target.y, 0) <= @demand.y <= max(target.y, 0)

  @demand = target.limited(max_amps)
}

// Works out the voltage that brings the measured current to the demand.
pub fn CurrentLoop.regulate(edit self, measured: Measured, supply: Supply) {
  claim @demand == old @demand

  error = Vector { x: @demand.x - measured.x, y: @demand.y - measured.y }
  limit = inverter.max_voltage(supply)

  // Limiting the integral too keeps it from winding up while the supply is short.
  @integral = add_scaled(@integral, error, integral_gain).limited(limit)
  @output = add_scaled(@integral, error, proportional_gain).limited(limit)
}

inline fn add_scaled(base: Vector, error: Vector, gain: Fixed) -> Vector {
  Vector { x: base.x + amplify(error.x, gain), y: base.y + amplify(error.y, gain) }
}

// Carries on in a frame that's `angle` ahead of the present one, with no step in the current.
pub fn CurrentLoop.change_frame(edit self, angle: Angle) {
  @demand = @demand.into_frame(angle).limited(max_amps)
  @integral = @output.into_frame(angle)
}
