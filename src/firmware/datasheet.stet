// The motor as its data sheet describes it. The real one differs a little, and its resistance
// changes with temperature.
must not panic

import ../board { ticks_per_second }
import ./angles { Speed, turn }
import ./fixed { one, shift_down }

pub const pole_pairs = 2
pub const resistance = 400 * one / 1000

// 0.3 mH, as the volts that change the current by one amp in one tick.
pub const inductance = 300 * ticks_per_second * one / 1_000_000

// One rpm of the rotor, as a Speed.
pub const rpm = pole_pairs * turn / (60 * ticks_per_second)

// 8 mWb, as the back-EMF at a speed of one turn in each tick.
const magnet_flux = 8 * 6_283_185 * ticks_per_second * one / 1_000_000_000

pub inline fn back_emf(speed: Speed) -> Int { shift_down(speed * magnet_flux, 32) }

expect back_emf(12_000 * rpm) * 10 / one == 201
