// Rows are compared with ones that are put together plainly, from the library's own formatting.

fn plain_columns(time: Str, phase: Str, values: [Text]) -> Text {
  "{time.pad_start(9)}  {phase.pad_end(11)}{values.map(value => value.pad_start(10)).join("")}\n"
}

fn plain_row(reading: Reading, time_places: Places) -> Text {
  plain_columns(decimal(F64(reading.ticks) / 20_000.0, time_places), reading.phase.title, [
    decimal(reading.rpm, 0),
    if reading.estimate is some(speed) { "{(speed + rpm / 2) / rpm}" } else { "-" },
    if reading.angle_error is some(degrees) { decimal(degrees, 2) } else { "-" },
    decimal(reading.d_amps, 2),
    decimal(reading.q_amps, 2),
    decimal(reading.supply_volts, 2),
    if reading.wobble_percent is some(percent) { "{percent}" } else { "-" },
  ])
}

expect headings == plain_columns("time/s", "phase", [
  "rpm", "estimate", "error/deg", "id/A", "iq/A", "supply/V", "wobble/%",
])

test "any reading is written as the plain version writes it" (reading: Reading, places: Places) {
  var text = List<u8>()
  add(edit text, reading, places)
  expect text.utf8_lossy() == plain_row(reading, places)
}

test "a number near zero, a tie, a power of ten or the quick way's end gets the plain digits" {
  places = each(0, 2, 3, 5)
  sign = each(1.0, -1.0)
  for center in [0.0, 1.0, 10.0, 100.0, 1000.0, 1e4, 1e5, 1e6, 1e7, 1e9, 1e15] {
    for step in -30..=30 {
      value = sign * (center + F64(step) / 10.0) / (10.0).powi(places)
      var text = List<u8>()
      add_decimal(edit text, value, places, 10)
      expect text.utf8_lossy() == decimal(value, places).pad_start(10)
    }
  }
}

test "any number that's written the quick way gets the plain digits" (
  digits: Digits,
  places: Places,
) {
  value = F64(digits) / (10.0).powi(places)
  var text = List<u8>()
  add_decimal(edit text, value, places, 9)
  expect text.utf8_lossy() == decimal(value, places).pad_start(9)
}

test "each group of four digits is split correctly" {
  for number in 0..10_000 {
    both = u64(number * 10_001)
    expect (one_digit_per_byte(both) + each_byte * '0').le_bytes()[..] == both.zero_pad(8).bytes
  }
}
