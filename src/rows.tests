// Rows are compared with ones that are put together plainly, from the library's own formatting.

fn plain_columns(time: Str, phase: Str, values: [Text]) -> Text {
  "{time.pad_start(9)}  {phase.pad_end(11)}{values.map(value => value.pad_start(10)).join("")}\n"
}

fn plain_row(reading: Reading, time_places: Places) -> Text {
  plain_columns(decimal(F64(reading.ticks) / 20_000.0, time_places), reading.phase.title, [
    decimal(reading.rpm, 0),
    if reading.estimate is some(speed) { "{(speed + rpm / 2) / rpm}" } else { "-" },
    if reading.angle_error is some(degrees) { decimal(degrees, 2) } else { "-" },
    decimal(reading.d_amps, 2),
    decimal(reading.q_amps, 2),
    decimal(reading.supply_volts, 2),
    if reading.wobble_percent is some(percent) { "{percent}" } else { "-" },
  ])
}

expect headings == plain_columns("time/s", "phase", [
  "rpm", "estimate", "error/deg", "id/A", "iq/A", "supply/V", "wobble/%",
])

test "any reading is written as the plain version writes it" (reading: Reading, places: Places) {
  var text = List<u8>()
  add(edit text, reading, places)
  expect text.utf8_lossy() == plain_row(reading, places)
}

test "so is a number near zero, a tie, a power of ten or the end of the quick way" {
  places = each(0, 2, 3, 5)
  sign = each(1.0, -1.0)
  for center in [0.0, 1.0, 10.0, 1000.0, 1e9, F64(max_digits)] {
    for step in -30..=30 {
      value = sign * (center + F64(step) / 10.0) / (10.0).powi(places)
      var text = List<u8>()
      add_decimal(edit text, value, places, 10)
      expect text.utf8_lossy() == decimal(value, places).pad_start(10)
    }
  }
}
