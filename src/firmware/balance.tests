import math { tau }

// Returns the reading after three seconds of an error that repeats `per_turn` times in each turn.
// It rides on the lag of full acceleration.
fn reading(speed: Int, per_turn: F64, milliradians: F64) -> Int {
  var monitor = BalanceMonitor()
  for tick in 0..60_000 {
    turns = F64(tick) * F64(speed) / 60.0 / 20_000.0
    error = (40.0 + milliradians * (tau * per_turn * turns + 1.0).sin()) / 1000.0 * F64(radian)
    monitor.update(error.to_int_clamped(), speed * rpm, speed * rpm)
  }

  expect monitor.is_unbalanced() == (monitor.percent() >= 100)
  monitor.percent()
}

test "a wobble once in each turn reads the same at any speed" {
  speed = each(1700, 5000, 12_000)
  expect (reading(speed, 1.0, 0.1) - 50).abs() <= 2
  expect (reading(speed, 1.0, 0.4) - 200).abs() <= 4
}

test "halfway through its fade, the detector needs four times the wobble" {
  expect (reading(1450, 1.0, 1.6) - 200).abs() <= 8
}

test "an error twice in each turn, as a sensor's offset would cause, is ignored" {
  expect reading(each(1700, 12_000), 2.0, 5.0) <= 2
}
