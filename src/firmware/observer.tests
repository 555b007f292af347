import math { tau }
import ./datasheet { rpm }
import ./vectors { Vector }

// Feeds the observer an ideal rotor's back-EMF for a second, and returns its error in degrees and
// whether it ends up locked on.
fn Observer.watch(edit self, start_rpm: F64, rpm_per_second: F64) -> (F64, Bool) {
  var radians = 1.0, lock = LockDetector(), is_locked = false
  for tick in 0..20_000 {
    speed = (start_rpm + rpm_per_second * F64(tick) / 20_000.0) * tau / 30.0
    halfway = radians + speed / 40_000.0
    radians += speed / 20_000.0
    volts = 0.008 * speed * F64(one)
    sighting = @update(Vector {
      x: (-volts * halfway.sin()).to_int_clamped(),
      y: (volts * halfway.cos()).to_int_clamped(),
    })

    is_locked = lock.update(sighting)
  }

  turns = (radians / tau - F64(@angle) / F64(turn) + 0.5).floor_mod(1.0) - 0.5
  (turns * 360.0, is_locked)
}

test "the observer locks on to a steady rotor from a rough start" {
  speed = each(300, 2000, 12_000)
  var observer = Observer()
  observer.seed(0, (speed - 50) * rpm)
  (degrees, is_locked) = observer.watch(F64(speed), 0.0)
  expect degrees.abs() < 0.05
  expect (observer.speed - speed * rpm).abs() < rpm and is_locked
}

test "the observer trails a rotor at full acceleration by under three degrees" {
  var observer = Observer()
  observer.seed(0, 600 * rpm)
  (degrees, is_locked) = observer.watch(600.0, 600.0)
  expect 2.0 < degrees < 3.0
  expect is_locked
}

test "the observer doesn't lock on to a still rotor, whatever it was told" {
  var observer = Observer()
  observer.seed(0, each(0, 600) * rpm)
  (_, is_locked) = observer.watch(0.0, 0.0)
  expect not is_locked
}
