// Writes the rows of a trace. There can be millions, so their digits go straight into the output.
import ./bench { Reading }
import ./board { ticks_per_second }
import ./firmware/datasheet { rpm }
import ./firmware/sequencer { Phase }

pub const headings = "   time/s  phase             rpm  estimate error/deg"
  + "      id/A      iq/A  supply/V  wobble/%\n"

const time_width = 9
const phase_width = 11
const width = 10
const no_value = "         -"

pub type Places = Int where 0 <= it <= 5
const powers_of_ten = [1.0, 10.0, 100.0, 1000.0, 10_000.0, 100_000.0]

// A number with these digits fits in eight bytes, with its point and its sign.
const lowest_digits = -999_999
const highest_digits = 9_999_999
type Digits = Int where lowest_digits <= it <= highest_digits

// Each phase's column, with the gap before it.
const phase_columns: List<Text> = Phase.all.map(phase => "  {phase.title.pad_end(phase_width)}")

pub simd fn add(edit text: List<u8>, reading: Reading, time_places: Places) {
  add_decimal(edit text, seconds(reading.ticks), time_places, time_width)
  text.extend(phase_columns[Int(reading.phase)])
  add_decimal(edit text, reading.rpm, 0, width)
  add_whole(edit text, reading.estimate.map(speed => (speed + rpm / 2) / rpm))
  match reading.angle_error {
    some(degrees) => add_decimal(edit text, degrees, 2, width)
    none => text.extend(no_value)
  }

  add_decimal(edit text, reading.d_amps, 2, width)
  add_decimal(edit text, reading.q_amps, 2, width)
  add_decimal(edit text, reading.supply_volts, 2, width)
  add_whole(edit text, reading.wobble_percent)
  text.push('\n')
}

pub fn seconds(ticks: Size) -> F64 { F64(ticks) / F64(ticks_per_second) }

// Adding zero turns -0 into 0.
pub fn decimal(value: F64, places: Places) -> Text {
  (value.round_to(places) + 0.0).to_fixed(places)
}

inline fn add_whole(edit text: List<u8>, value: Int?) {
  number = value else return text.extend(no_value)
  digits = Digits.of(number) else return text.extend("{number}".pad_start(width))
  add_digits(edit text, digits, 0, width)
}

type Width = Int where 8 <= it <= width

inline fn add_decimal(edit text: List<u8>, value: F64, places: Places, columns: Width) {
  match (value * powers_of_ten[places]).round().to_int(lowest_digits, highest_digits) {
    some(digits) => add_digits(edit text, digits, places, columns)
    none => add_long_decimal(edit text, value, places, columns)
  }
}

fn add_long_decimal(edit text: List<u8>, value: F64, places: Places, columns: Width) {
  text.extend(decimal(value, places).pad_start(columns))
}

const each_byte: u64 = 0x0101_0101_0101_0101

// Writes eight characters at once, with a point before the last `places` digits. The first of them
// is in a word's lowest byte.
inline fn add_digits(edit text: List<u8>, digits: Digits, places: Places, columns: Width) {
  var word = one_digit_per_byte(u64(digits.abs())), units_at = 7
  var zeros = each_byte * '0'
  if places > 0 {
    fraction = word & ~first_bytes(8 - places)
    word = ((word ^ fraction) >> 8) | fraction
    zeros -= u64('0' - '.') << (8 * (7 - places))
    units_at = 6 - places
  }

  blanks = min(word.trailing_zeros() / 8, units_at)
  word += zeros - ((each_byte * ('0' - ' ')) & first_bytes(blanks))
  if digits < 0 { word += u64('-' - ' ') << (8 * (blanks - 1)) }

  text.extend("  "[..columns - 8])
  text.put_le64(word)
}

inline fn first_bytes(count: Int) -> u64 { (u64(1) << (8 * count)) - 1 }

// Splits a number into two halves of four digits, those into pairs, and the pairs into digits. Each
// multiply and shift divides all of the parts at once.
inline fn one_digit_per_byte(number: u64) -> u64 {
  halves = (number / 10_000) | ((number % 10_000) << 32)
  hundreds = ((halves * 10_486) >> 20) & 0x0000_007f_0000_007f
  pairs = hundreds | ((halves - 100 * hundreds) << 16)
  tens = ((pairs * 103) >> 10) & 0x000f_000f_000f_000f
  tens | ((pairs - 10 * tens) << 8)
}

test decimal {
  -0.004, 2   => "0.00"
  -0.006, 2   => "-0.01"
  11_999.6, 0 => "12000"
}
