import math { tau }
import ./vectors { Vector }

// A rotor on the field's spring, with no friction at all. It's in electrical radians.
data Pendulum { angle: F64, speed: F64 = 0.0 }

fn Pendulum.follow(edit self, edit field: Field) {
  volts = 0.008 * @speed * F64(one)
  field.update(Vector {
    x: (-volts * @angle.sin()).to_int_clamped(),
    y: (volts * @angle.cos()).to_int_clamped(),
  })

  @speed += 70.0 * @lag(field).sin() / 20_000.0
  @angle += @speed / 20_000.0
}

fn Pendulum.lag(self, field: Field) -> F64 {
  (F64(field.angle()) / F64(radian) - @angle + tau / 2.0).floor_mod(tau) - tau / 2.0
}

test "holding stops a swinging rotor within three seconds, and knows when it has" {
  var rotor = Pendulum { angle: each(-3.0, -1.5, 0.5, 2.0, 3.1) }, field = Field(0, 0)
  for tick in 0..60_000 {
    rotor.follow(edit field)
    field.hold(0)
    if tick >= 10_000 and field.is_rotor_still() { expect rotor.speed.abs() < 0.5 }
  }

  expect field.is_rotor_still() and rotor.lag(field).abs() < 0.01
}

test "the rotor keeps well within reach of a field that speeds up" {
  var rotor = Pendulum { angle: 0.0 }, field = Field(0, 0)
  for _ in 0..110_000 {
    rotor.follow(edit field)
    field.speed_up_to(600 * rpm)
    expect rotor.lag(field).abs() < tau / 7.0
  }

  expect field.speed == 600 * rpm and not field.is_rotor_still()
}

test "a field slows at its share of 170 rpm a second, to within 2%" {
  strength = each(20..=100)
  var field = Field(0, 400 * rpm)
  for _ in 0..20_000 { field.slow_down(strength) }
  (loss, share) = (400 * rpm - field.speed, 170 * rpm * strength / 100)
  expect share - share / 50 <= loss <= share
}
