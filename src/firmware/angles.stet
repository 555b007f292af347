// Angles, speeds and sines. They're electrical unless they say otherwise.
must not panic

import math { tau }
import ./fixed { one, shift_down }

pub const turn = 1 << 32
pub const radian = 683_565_276

pub type Angle = Int where 0 <= it < turn

// The angle covered in one tick. The limit is about three times the machine's full speed.
pub const max_speed = turn / 16
pub type Speed = Int where -max_speed <= it <= max_speed

type Offset = Int where -turn <= it <= turn
type Ratio = Int where -one <= it <= one

// This is the one place where a number starts again from zero, as an angle has to.
pub fn advance(angle: Angle, offset: Offset) -> Angle { (angle + offset).floor_mod(turn) }

const table_bits = 10
const table_size = 1 << table_bits
const between_bits = 32 - table_bits

// This is worked out when the program is built, so the firmware runs no floating point.
const sines: [Ratio; table_size + 1] = sine_table()

fn sine_table() -> [Ratio; table_size + 1] {
  var entries: [Ratio; table_size + 1] = [0; table_size + 1]
  for at in 0..=table_size {
    exact = (tau * F64(at) / F64(table_size)).sin() * F64(one)
    entries[at] = exact.round().to_int_clamped(-one, one)
  }

  entries
}

pub fn sine(angle: Angle) -> Ratio {
  at = angle >> between_bits
  between = angle % (1 << between_bits)
  sines[at] + shift_down((sines[at + 1] - sines[at]) * between, between_bits)
}

pub fn cosine(angle: Angle) -> Ratio { sine(advance(angle, turn / 4)) }

expect advance(turn - 1, 3) == 2
expect advance(2, -3) == turn - 1

test "sines and cosines are within 1.5 counts of the true ones, all the way around" {
  for angle in 0..turn by 99_991 {
    radians = tau * F64(angle) / F64(turn)
    expect (F64(sine(angle)) - radians.sin() * F64(one)).abs() < 1.5
    expect (F64(cosine(angle)) - radians.cos() * F64(one)).abs() < 1.5
  }
}
