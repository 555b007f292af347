// Converts between the board's counts and the firmware's amps and volts.
must not panic

import ../board { Duties, Duty, Sample, pwm_period }
import ./fixed { Fixed, multiply, one, shift_down }
import ./vectors { Vector }

const amps_per_count = one / board.counts_per_amp
const volts_per_count = one / board.counts_per_volt
const over_root_three = 37_837
const half_root_three = 56_756

pub type Volts = Int where 0 <= it <= 64 * one

// The firmware only switches the inverter while the supply is at least this high.
pub const min_supply = 38 * one
pub type Supply = Int where min_supply <= it <= 64 * one

pub type Current = Vector where it.extent() <= 22 * one
pub type Voltage = Vector where it.extent() <= 80 * one

pub fn supply(sample: Sample) -> Volts { sample.supply * volts_per_count }

// The Clarke transform, from three phases to a vector in the stator's frame.
pub fn current(sample: Sample) -> Current {
  Vector {
    x: (2 * sample.a - sample.b - sample.c) * amps_per_count / 3,
    y: multiply((sample.b - sample.c) * amps_per_count, over_root_three),
  }
}

// The longest voltage that the inverter can make in every direction.
pub fn max_voltage(volts: Supply) -> Fixed {
  claim 0 <= result <= 37 * one

  multiply(volts, over_root_three)
}

// Space-vector modulation: the three phases are centered between the rails.
pub fn modulate(voltage: Voltage, volts: Supply) -> Duties {
  across = multiply(voltage.y, half_root_three)
  (a, b, c) = (voltage.x, across - voltage.x / 2, -across - voltage.x / 2)
  middle = (max(a, max(b, c)) + min(a, min(b, c))) / 2
  scale = (pwm_period << 32) / volts
  Duties { a: duty(a - middle, scale), b: duty(b - middle, scale), c: duty(c - middle, scale) }
}

// A phase can't go beyond a rail, so the duty saturates.
fn duty(volts: Fixed, scale: Fixed) -> Duty {
  (pwm_period / 2 + shift_down(volts * scale, 32)).clamp(0, pwm_period)
}

// The voltage that these duties really make, after their rounding.
pub fn voltage(duties: Duties, volts: Volts) -> Voltage {
  Vector {
    x: (2 * duties.a - duties.b - duties.c) * volts / (3 * pwm_period),
    y: multiply((duties.b - duties.c) * volts / pwm_period, over_root_three),
  }
}
