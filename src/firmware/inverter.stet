// Converts between the board's counts and the firmware's amps and volts.
must not panic

import ../board { Count, Duties, Duty, Sample, max_count, pwm_period }
import ./fixed { Fixed, divide, multiply, one }
import ./vectors { Vector }

const amps_per_count = one / board.counts_per_amp
const volts_per_count = one / board.counts_per_volt
const over_root_three = 37_837
const half_root_three = 56_756

pub type Volts = Int where 0 <= it <= 64 * one

// The firmware only switches the inverter while the supply reads at least this much.
pub const min_supply = 38 * board.counts_per_volt
pub type Supply = Int where min_supply <= it <= max_count

pub type Current = Vector where it.extent() <= 22 * one
pub type Voltage = Vector where it.extent() <= 80 * one

pub fn volts(supply: Count) -> Volts { supply * volts_per_count }

// The Clarke transform, from three phases to a vector in the stator's frame.
pub inline fn current(sample: Sample) -> Current {
  Vector {
    x: divide((2 * sample.a - sample.b - sample.c) * amps_per_count, 3),
    y: multiply((sample.b - sample.c) * amps_per_count, over_root_three),
  }
}

// The longest voltage that the inverter can make in every direction.
pub fn max_voltage(supply: Supply) -> Fixed {
  claim 0 <= result <= 37 * one

  multiply(volts(supply), over_root_three)
}

// The timer's counts for each unit of voltage, with 32 bits of fraction, at each supply.
type Scale = u32 where it < 1 << 23
const scales: [Scale; max_count + 1 - min_supply] = scale_table()

fn scale_table() -> [Scale; max_count + 1 - min_supply] {
  var entries: [Scale; max_count + 1 - min_supply] = [0; max_count + 1 - min_supply]
  for supply in min_supply..=max_count {
    entries[supply - min_supply] = u32((pwm_period << 32) / volts(supply))
  }

  entries
}

// Space-vector modulation: the three phases are centered between the rails.
pub inline fn modulate(voltage: Vector, supply: Supply) -> Duties {
  across = multiply(voltage.y, half_root_three)
  half = voltage.x / 2
  highest = max(voltage.x, across.abs() - half)
  lowest = min(voltage.x, -across.abs() - half)

  // `base` is half of the period, with the rounding added in and the phases' middle taken out.
  scale = scales[supply - min_supply]
  base = ((pwm_period + 1) << 31) - (highest + lowest) / 2 * Int(scale)
  Duties {
    a: duty(voltage.x, scale, base),
    b: duty(across - half, scale, base),
    c: duty(-across - half, scale, base),
  }
}

type PhaseVolts = Int where -(1 << 32) <= it <= 1 << 32
type Base = Int where -(1 << 60) <= it <= 1 << 60

// A phase can't go beyond a rail, so the duty saturates.
fn duty(phase_volts: PhaseVolts, scale: Scale, base: Base) -> Duty {
  fixed.limit((base + phase_volts * Int(scale)) >> 32, 0, pwm_period)
}

// The differences between three duties, which are all that the motor feels of them.
type Difference = Int where -2 * pwm_period <= it <= 2 * pwm_period
pub data Spread { along: Difference = 0, across: Difference = 0 }

pub inline fn spread(duties: Duties) -> Spread {
  Spread { along: 2 * duties.a - duties.b - duties.c, across: duties.b - duties.c }
}

// The voltage that duties really make, after their rounding.
pub inline fn Spread.voltage(self, supply: Count) -> Voltage {
  counts_per_unit = pwm_period / volts_per_count
  Vector {
    x: divide(@along * supply, 3 * counts_per_unit),
    y: multiply(@across * supply / counts_per_unit, over_root_three),
  }
}
