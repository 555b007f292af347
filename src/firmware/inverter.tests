import ./angles { Angle }

test "counts become amps and volts" {
  sample = Sample { a: 2048 + 256, b: 2048 - 128, c: 2048 - 128, supply: 3072 }
  expect current(sample) == Vector { x: 2 * one }
  expect volts(sample.supply) == 48 * one
  expect current(Sample { ..sample, a: 2048, b: 2048 + 128 }) == Vector { y: 75_674 }  // 2/√3 A
}

type Percent = Int where 0 <= it <= 100

test "any voltage up to the longest is made to within a count of the timer" (
  supply: Supply,
  angle: Angle,
  percent: Percent,
) {
  wanted = Vector { x: max_voltage(supply) * percent / 100 }.out_of_frame(angle)
  made = spread(modulate(wanted, supply)).voltage(supply)
  expect (made.x - wanted.x).abs() <= volts(supply) / pwm_period
  expect (made.y - wanted.y).abs() <= volts(supply) / pwm_period
}

fn plain_modulate(voltage: Voltage, supply: Supply) -> Duties {
  across = multiply(voltage.y, half_root_three)
  (a, b, c) = (voltage.x, across - voltage.x / 2, -across - voltage.x / 2)
  middle = (max(a, max(b, c)) + min(a, min(b, c))) / 2
  scale = (pwm_period << 32) / volts(supply)
  Duties {
    a: plain_duty(a - middle, scale),
    b: plain_duty(b - middle, scale),
    c: plain_duty(c - middle, scale),
  }
}

fn plain_duty(phase_volts: Int, scale: Int) -> Duty {
  (pwm_period / 2 + fixed.shift_down(phase_volts * scale, 32)).clamp(0, pwm_period)
}

type Part = Int where -80 * one <= it <= 80 * one

test "any voltage, even too long a one, gets the plain duties" (x: Part, y: Part, supply: Supply) {
  for shift in 0..4 {
    voltage = Vector { x: x >> shift, y: y >> shift }
    expect modulate(voltage, supply) == plain_modulate(voltage, supply)
  }
}

test "any duties make the plain voltage" (duties: Duties, supply: Count) {
  expect spread(duties).voltage(supply) == Vector {
    x: (2 * duties.a - duties.b - duties.c) * volts(supply) / (3 * pwm_period),
    y: multiply((duties.b - duties.c) * volts(supply) / pwm_period, over_root_three),
  }
}
