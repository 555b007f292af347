import ../machine { Machine, Setup }

// Drives a clamped motor with a square wave, and returns the average back-EMF that seems to lie
// along phase A, and the largest.
fn EmfMeter.watch(edit self, edit motor: Machine) -> (Int, Int) {
  var total = 0, largest = 0
  for tick in 0..2000 {
    sample = motor.sample()
    emf = @measure(inverter.current(sample), sample.supply)
    total += emf.x
    largest = max(largest, emf.x.abs())
    duties = Duties { a: if tick % 4 < 2 { 512 } else { 0 }, b: 0, c: 0 }
    @record(duties)
    motor.step(:switching(duties))
  }

  (total / 2000, largest)
}

test "a still motor shows no back-EMF, once its resistance has been measured" {
  var motor = Machine(Setup { winding_celsius: 100, drag_millinewton_meters: 500 })
  var meter = EmfMeter()
  _ = meter.watch(edit motor)

  // It carries 3.8 A, and its resistance is 0.126 ohms above the data sheet's.
  (false_emf, _) = meter.watch(edit motor)
  expect (false_emf * 1000 / one - 478).abs() < 5

  meter.calibrate(false_emf, 38 * one / 10)
  (average, largest) = meter.watch(edit motor)
  expect average.abs() < one / 200

  // Taking the duties from the wrong tick would show as 4 V.
  expect largest < one / 2
}

test "the filter follows a millivolt, with no noise to help it" {
  var up = EmfFilter(), down = EmfFilter()
  for _ in 0..5000 {
    up.update(66)
    down.update(-66)
  }

  expect 58 <= up.value() <= 66 and -66 <= down.value() <= -58
}
