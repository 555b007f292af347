// Fixed-point numbers. Amps, volts, ohms and plain ratios all have 16 bits of fraction. They're
// stored in 32 bits and multiplied in 64, as on a microcontroller with a long multiply.
must not panic

pub const fraction_bits = 16
pub const one = 1 << fraction_bits

pub type Fixed = Int where -(1 << 31) < it < 1 << 31
pub type Product = Int where -(1 << 62) <= it <= 1 << 62
type Shift = Int where 1 <= it <= 32

// Divides by 2^bits. It rounds to the nearest, since a plain shift would make integrators drift.
pub inline fn shift_down(value: Product, bits: Shift) -> Int { (value + (1 << (bits - 1))) >> bits }

pub inline fn multiply(a: Fixed, b: Fixed) -> Int { shift_down(a * b, fraction_bits) }

// The same, for a constant gain. Any zeros at its end are dropped, which can leave just a few adds.
pub inline fn amplify(value: Fixed, gain: Fixed) -> Int {
  zeros = min(gain.trailing_zeros(), fraction_bits - 1)
  shift_down(value * (gain >> zeros), fraction_bits - zeros)
}

type Dividend = Int where -(1 << 26) <= it <= 1 << 26
type Divisor = Int where 1 <= it <= 16

// Divides by a constant. A number this small needs only a short multiply.
pub inline fn divide(value: Dividend, divisor: Divisor) -> Int {
  claim result == value / divisor

  ((value * ((1 << 32) / divisor + 1)) >> 32) - (value >> 63)
}

// One step of a low-pass filter whose time constant is 2^bits steps.
pub inline fn smooth(value: Fixed, input: Fixed, bits: Shift) -> Int {
  claim min(value, input) <= result <= max(value, input)

  value + shift_down(input - value, bits)
}

// A clamp for a value that's nearly always in range. It costs one well-predicted branch.
pub inline fn limit(value: Int, low: Int, high: Int) -> Int {
  require low <= high
  claim result == value.clamp(low, high)

  if low <= value <= high { return value }

  if value < low { low } else { high }
}

// Moves a value toward its target, by no more than `step`.
pub fn approach(value: Fixed, target: Fixed, step: Fixed) -> Fixed {
  require step >= 0
  claim min(value, target) <= result <= max(value, target)
  claim (result - value).abs() == min(step, (target - value).abs())

  target.clamp(value - step, value + step)
}

expect multiply(-3 * one, one / 2) == -3 * one / 2
expect multiply(3, one / 4) == 1 and multiply(-3, one / 4) == -1

test "dividing rounds toward zero, as `/` does" (value: Dividend, divisor: Divisor) {
  expect divide(value, divisor) == value / divisor
}

test "amplifying is multiplying" (value: Fixed, gain: i16) {
  for zeros in 0..16 {
    expect amplify(value, Int(gain) << zeros) == multiply(value, Int(gain) << zeros)
  }
}

test approach {
  0, 10, 3  => 3
  0, -10, 3 => -3
  9, 10, 3  => 10
}

test "a filter covers 63% of a step in one time constant" {
  var value = 0
  for _ in 0..256 { value = smooth(value, 100 * one, 8) }
  expect value / one == 63
}
