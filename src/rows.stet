// Writes the rows of a trace. There can be millions, so their digits go straight into the output.
import ./bench { Reading }
import ./board { ticks_per_second }
import ./firmware/datasheet { rpm }

pub const headings = "   time/s  phase             rpm  estimate error/deg"
  + "      id/A      iq/A  supply/V  wobble/%\n"

const time_width = 9
const phase_width = 11
const width = 10
const no_value = "         -"

pub type Places = Int where 0 <= it <= 5
const powers_of_ten = [1.0, 10.0, 100.0, 1000.0, 10_000.0, 100_000.0]

// Below this, a float has room for all of a number's digits, so rounding it twice changes nothing.
const max_digits = 1 << 48
type Digits = Int where -max_digits <= it <= max_digits

pub fn add(edit text: List<u8>, reading: Reading, time_places: Places) {
  add_decimal(edit text, seconds(reading.ticks), time_places, time_width)
  text.extend("  ")
  text.extend(reading.phase.title)
  text.grow_by(phase_width - reading.phase.title.size, ' ')
  add_decimal(edit text, reading.rpm, 0, width)
  add_whole(edit text, reading.estimate.map(speed => (speed + rpm / 2) / rpm))
  match reading.angle_error {
    some(degrees) => add_decimal(edit text, degrees, 2, width)
    none => text.extend(no_value)
  }

  add_decimal(edit text, reading.d_amps, 2, width)
  add_decimal(edit text, reading.q_amps, 2, width)
  add_decimal(edit text, reading.supply_volts, 2, width)
  add_whole(edit text, reading.wobble_percent)
  text.push('\n')
}

pub fn seconds(ticks: Size) -> F64 { F64(ticks) / F64(ticks_per_second) }

// Adding zero turns -0 into 0.
pub fn decimal(value: F64, places: Places) -> Text {
  (value.round_to(places) + 0.0).to_fixed(places)
}

inline fn add_whole(edit text: List<u8>, value: Int?) {
  number = value else return text.extend(no_value)
  digits = Digits.of(number) else return add_padded(edit text, "{number}", width)
  add_digits(edit text, digits, 0, width)
}

inline fn add_decimal(edit text: List<u8>, value: F64, places: Places, columns: Size) {
  match (value * powers_of_ten[places]).round().to_int(-max_digits, max_digits) {
    some(digits) => add_digits(edit text, digits, places, columns)
    none => add_padded(edit text, decimal(value, places), columns)
  }
}

fn add_padded(edit text: List<u8>, value: Str, columns: Size) {
  text.extend(value.pad_start(columns))
}

// Writes from the right, with a point before the last `places` digits.
inline fn add_digits(edit text: List<u8>, digits: Digits, places: Places, columns: Size) {
  var rest = digits.abs()
  count = max(max(rest, 1).ilog10() + 1, places + 1)
  text.grow_by(max(count + Int(places > 0) + Int(digits < 0), columns), ' ')

  var at = text.size - 1
  for place in 0..count {
    if places > 0 and place == places {
      text[at] = '.'
      at -= 1
    }

    text[at] = '0' + u8(rest % 10)
    rest /= 10
    at -= 1
  }

  if digits < 0 { text[at] = '-' }
}

test decimal {
  -0.004, 2   => "0.00"
  -0.006, 2   => "-0.01"
  11_999.6, 0 => "12000"
}
