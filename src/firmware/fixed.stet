// Fixed-point numbers. Amps, volts, ohms and plain ratios all have 16 bits of fraction. They're
// stored in 32 bits and multiplied in 64, as on a microcontroller with a long multiply.
must not panic

pub const fraction_bits = 16
pub const one = 1 << fraction_bits

pub type Fixed = Int where -(1 << 31) < it < 1 << 31
pub type Product = Int where -(1 << 62) <= it <= 1 << 62
type Shift = Int where 1 <= it <= 32

// Divides by 2^bits. It rounds to the nearest, since a plain shift would make integrators drift.
pub inline fn shift_down(value: Product, bits: Shift) -> Int { (value + (1 << (bits - 1))) >> bits }

pub inline fn multiply(a: Fixed, b: Fixed) -> Int { shift_down(a * b, fraction_bits) }

// One step of a low-pass filter whose time constant is 2^bits steps.
pub inline fn smooth(value: Fixed, input: Fixed, bits: Shift) -> Int {
  value + shift_down(input - value, bits)
}

// Moves a value toward its target, by no more than `step`.
pub fn approach(value: Fixed, target: Fixed, step: Fixed) -> Fixed {
  require step >= 0
  claim min(value, target) <= result <= max(value, target)
  claim (result - value).abs() == min(step, (target - value).abs())

  target.clamp(value - step, value + step)
}

expect multiply(-3 * one, one / 2) == -3 * one / 2
expect multiply(3, one / 4) == 1 and multiply(-3, one / 4) == -1

test approach {
  0, 10, 3  => 3
  0, -10, 3 => -3
  9, 10, 3  => 10
}

test "a filter covers 63% of a step in one time constant" {
  var value = 0
  for _ in 0..256 { value = smooth(value, 100 * one, 8) }
  expect value / one == 63
}
