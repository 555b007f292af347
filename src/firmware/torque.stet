// Chooses the current to ask for while the observer is in charge.
must not panic

import ./angles { Speed }
import ./current_loop { max_amps }
import ./datasheet { rpm }
import ./fixed { Fixed, limit, one, shift_down }
import ./inverter { Volts }
import ./strength { Strength, full_strength }

// The speed loop asks for an amp for each 20 rpm that's missing, and its integral adds as much
// again every 2^15 ticks, or 1.6 seconds. Its bandwidth is about half a hertz.
const speed_per_amp = 20 * rpm
const integral_bits = 15

// The integral has 8 more bits of fraction than a current does, or small errors would round to
// zero.
const extra_bits = 8
type Integral = Int where 0 <= it <= max_amps << extra_bits

pub type SpeedLoop { integral: Integral = 0 }

pub fn SpeedLoop.new() -> SpeedLoop { SpeedLoop {} }

// Returns the q current. If the rotor is too fast, it's left to coast.
pub fn SpeedLoop.regulate(edit self, target: Speed, speed: Speed) -> Fixed {
  // Only braking may send energy back, since only braking watches the supply.
  claim 0 <= result <= max_amps

  proportional = (target - speed) * one / speed_per_amp
  amps = proportional + (@integral >> extra_bits)

  // The integral waits while the current is at a limit, so that it doesn't wind up.
  if amps <= 0 { return 0 }
  if amps >= max_amps { return max_amps }

  change = shift_down(proportional, integral_bits - extra_bits)
  @integral = limit(@integral + change, 0, max_amps << extra_bits)
  amps
}

// Braking charges the supply's capacitor, and there's no resistor to empty it. So the firmware
// burns the energy in the windings, with a d current that makes no torque, and eases off the
// braking as the supply rises. The supply then settles where the two balance.
pub const max_braking_amps = 7 * one / 2
const full_braking_below = 53 * one
const no_braking_above = 55 * one

// The size of the largest braking current that a brake of this strength may use.
pub inline fn braking_amps(strength: Strength) -> Fixed {
  max_braking_amps * strength / full_strength
}

expect braking_amps(100) == max_braking_amps and braking_amps(20) == 7 * one / 10

// The size of the largest braking current that the supply has room for.
pub fn braking_allowance(supply: Volts) -> Fixed {
  claim 0 <= result <= max_braking_amps
  claim if supply >= 55 * one { result == 0 }
  claim if supply <= 53 * one { result == max_braking_amps }

  room = no_braking_above - supply.clamp(full_braking_below, no_braking_above)
  max_braking_amps * room / (no_braking_above - full_braking_below)
}

expect braking_allowance(54 * one) == max_braking_amps / 2

test "the speed loop reaches its target against a load, and barely overshoots" {
  var regulator = SpeedLoop(), speed = 600 * rpm, highest = 0
  for _ in 0..300_000 {
    // Each amp adds 57 rpm a second, and the load takes one amp.
    speed += (regulator.regulate(2000 * rpm, speed) - one) * 57 * rpm / one / 20_000
    highest = max(highest, speed)
  }

  expect (speed - 2000 * rpm).abs() < rpm and highest < 2020 * rpm
}
