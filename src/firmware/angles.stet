// Angles, speeds and sines. They're electrical unless they say otherwise.
must not panic

import math { tau }
import ./fixed { one, shift_down }

pub const turn = 1 << 32
pub const radian = 683_565_276

pub type Angle = Int where 0 <= it < turn

// The angle covered in one tick. The limit is about three times the machine's full speed.
pub const max_speed = turn / 16
pub type Speed = Int where -max_speed <= it <= max_speed

type Offset = Int where -turn <= it <= turn
type Ratio = Int where -one <= it <= one

// This is the one place where a number starts again from zero, as an angle has to.
pub fn advance(angle: Angle, offset: Offset) -> Angle { (angle + offset).floor_mod(turn) }

const table_bits = 10
const table_size = 1 << table_bits
const between_bits = 32 - table_bits

// The sine from one entry of the table to the next, with 22 more bits and its rounding added in.
data Segment { start: Int, slope: Int }
  where -one <= slope <= one
    and -one << between_bits <= start < (one + 1) << between_bits
    and -one << between_bits <= start + slope * (1 << between_bits) < (one + 1) << between_bits

// The table goes on for another quarter of a turn, so that it has the cosines too.
const segment_count = table_size + table_size / 4

// This is worked out when the program is built, so the firmware runs no floating point.
const segments: [Segment; segment_count] = sine_table()

fn sine_table() -> [Segment; segment_count] {
  var entries = [Segment { start: 0, slope: 0 }; segment_count]
  for at in 0..segment_count {
    (first, last) = (table_sine(at % table_size), table_sine(at % table_size + 1))
    entries[at] = Segment { start: (2 * first + 1) << (between_bits - 1), slope: last - first }
  }

  entries
}

fn table_sine(at: Int) -> Ratio {
  exact = (tau * F64(at) / F64(table_size)).sin() * F64(one)
  exact.round().to_int_clamped(-one, one)
}

pub inline fn sine(angle: Angle) -> Ratio { segments[angle >> between_bits].value_at(angle) }

pub inline fn cosine(angle: Angle) -> Ratio {
  segments[(angle >> between_bits) + table_size / 4].value_at(angle)
}

inline fn Segment.value_at(self, angle: Angle) -> Ratio {
  (@start + @slope * (angle % (1 << between_bits))) >> between_bits
}

expect advance(turn - 1, 3) == 2
expect advance(2, -3) == turn - 1

test "sines and cosines are within 1.5 counts of the true ones, all the way around" {
  for angle in 0..turn by 99_991 {
    radians = tau * F64(angle) / F64(turn)
    expect (F64(sine(angle)) - radians.sin() * F64(one)).abs() < 1.5
    expect (F64(cosine(angle)) - radians.cos() * F64(one)).abs() < 1.5
  }
}

test "a sine is the plain interpolation between two entries" {
  for angle in 0..turn by 99_991 {
    (at, between) = (angle >> between_bits, angle % (1 << between_bits))
    rise = fixed.shift_down((table_sine(at + 1) - table_sine(at)) * between, between_bits)
    expect sine(angle) == table_sine(at) + rise
    expect cosine(advance(angle, -turn / 4)) == sine(angle)
  }
}
