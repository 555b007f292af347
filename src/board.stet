// All that passes between the firmware and the machine: four converter readings one way, and the
// setting of the inverter's gates the other way, once in each tick.
must not panic

pub const ticks_per_second = 20_000

// The converters have 12 bits. They cover -16 A to 16 A, and 0 V to 64 V.
pub const max_count = 4095
pub const zero_amps_count = 2048
pub const counts_per_amp = 128
pub const counts_per_volt = 64

pub type Count = Int where 0 <= it <= max_count

// The currents of phases A, B and C, and the supply voltage at the inverter.
pub data Sample { a: Count, b: Count, c: Count, supply: Count }

// How many of the timer's counts a phase spends connected to the positive rail.
pub const pwm_period = 4096
pub type Duty = Int where 0 <= it <= pwm_period
pub data Duties { a: Duty, b: Duty, c: Duty }

// The timer loads new duties at the start of the next tick. Switching off takes effect at once.
pub type Gates = off | switching(Duties)
