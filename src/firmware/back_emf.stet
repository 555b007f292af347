// Finds the back-EMF, as the voltage that the winding's resistance and inductance don't explain.
must not panic

import ../board { Count, Duties }
import ./datasheet { inductance }
import ./fixed { Fixed, multiply, one, shift_down, smooth }
import ./inverter { Current, Spread }
import ./vectors { Vector }

pub type Emf = Vector where it.extent() <= 400 * one

// This is wider than any temperature can make a winding's resistance.
const min_ohms = datasheet.resistance / 2
const max_ohms = datasheet.resistance * 2
type Ohms = Int where min_ohms <= it <= max_ohms

pub type EmfMeter {
  resistance: Ohms = datasheet.resistance,
  last_current: Current = Vector {},
  // Duties take effect a tick after they're set, so those of the last two ticks are kept.
  running: Spread = Spread {},
  queued: Spread = Spread {},
}

pub fn EmfMeter.new() -> EmfMeter { EmfMeter {} }

// Returns the average over the tick that has just ended, in the stator's frame. It's noisy.
pub fn EmfMeter.measure(edit self, current: Current, supply: Count) -> Emf {
  applied = @running.voltage(supply)
  before = replace(edit @last_current, current)
  Vector {
    x: applied.x - winding_drop(before.x, current.x, @resistance),
    y: applied.y - winding_drop(before.y, current.y, @resistance),
  }
}

// The inductance is a whole number of volts for each amp, so its product needs no rounding.
claim inductance % one == 0

inline fn winding_drop(before: Fixed, after: Fixed, resistance: Ohms) -> Int {
  multiply((before + after) / 2, resistance) + (after - before) * (inductance / one)
}

// Call this once in each tick, after `measure`.
pub fn EmfMeter.record(edit self, duties: Duties) {
  @running = replace(edit @queued, inverter.spread(duties))
}

// A still rotor has no back-EMF, so any that seems to lie along the current is an error in the
// resistance. Left alone, a hot winding would put the observer tens of degrees out at low speed.
pub fn EmfMeter.calibrate(edit self, false_emf: Fixed, amps: Fixed) {
  require amps > 0

  @resistance = (@resistance + false_emf * one / amps).clamp(min_ohms, max_ohms)
}

// A low-pass filter for one axis of the back-EMF in a turning frame, with a time constant of 26 ms.
// It keeps extra bits of fraction, without which it would ignore any change of less than 4 mV.
const filter_bits = 9
const extra_bits = 5
pub const max_axis_emf = 800 * one
pub type AxisEmf = Int where -max_axis_emf <= it <= max_axis_emf
type Precise = Int where -max_axis_emf << extra_bits <= it <= max_axis_emf << extra_bits

pub type EmfFilter { precise: Precise = 0 }

pub fn EmfFilter.new() -> EmfFilter { EmfFilter {} }

pub fn EmfFilter.update(edit self, emf: AxisEmf) {
  @precise = smooth(@precise, emf << extra_bits, filter_bits)
}

pub fn EmfFilter.value(self) -> AxisEmf { shift_down(@precise, extra_bits) }
