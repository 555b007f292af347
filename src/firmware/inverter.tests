import ./angles { Angle }

test "counts become amps and volts" {
  sample = Sample { a: 2048 + 256, b: 2048 - 128, c: 2048 - 128, supply: 3072 }
  expect current(sample) == Vector { x: 2 * one }
  expect supply(sample) == 48 * one
  expect current(Sample { ..sample, a: 2048, b: 2048 + 128 }) == Vector { y: 75_674 }  // 2/√3 A
}

type Percent = Int where 0 <= it <= 100

test "any voltage up to the longest is made to within a count of the timer" (
  volts: Supply,
  angle: Angle,
  percent: Percent,
) {
  wanted = Vector { x: max_voltage(volts) * percent / 100 }.out_of_frame(angle)
  made = voltage(modulate(wanted, volts), volts)
  expect (made.x - wanted.x).abs() <= volts / pwm_period
  expect (made.y - wanted.y).abs() <= volts / pwm_period
}
