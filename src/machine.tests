// The expected values here are worked out by hand, from the textbook equations.

const shorted = Gates.switching(Duties { a: 0, b: 0, c: 0 })

// This puts 1/24 of the supply, about 2 V, along phase A.
const along_a = Gates.switching(Duties { a: 256, b: 0, c: 0 })

fn Machine.run(edit self, gates: Gates, ticks: Int) {
  for _ in 0..ticks { @step(gates) }
}

fn spinning(setup: Setup, rpm: F64) -> Machine {
  Machine { ..Machine(setup), speed: rpm * tau / 60.0 }
}

test "a still motor is a resistor and an inductor, a tick late" {
  var machine = Machine(Setup { winding_celsius: 20, rotor_degrees: 0 })
  machine.step(along_a)
  expect machine.amps() == 0.0

  machine.run(along_a, 16)  // L/R is 16.2 ticks.
  expect (machine.amps() - 5.0 * 0.627).abs() < 0.02

  machine.run(along_a, 400)
  expect (machine.amps() - 4.99).abs() < 0.01
  expect machine.rpm() == 0.0

  sample = machine.sample()
  expect (sample.a - 2687).abs() <= 3 and (sample.b - 1729).abs() <= 3
  expect (sample.c - 1729).abs() <= 3 and (sample.supply - 3068).abs() <= 3

  machine.step(:off)
  expect machine.amps() == 0.0
}

test "a current pulls the magnet toward itself, unless drag holds it" {
  var free = Machine(Setup { rotor_degrees: 30 })
  var held = Machine(Setup { rotor_degrees: 30, drag_millinewton_meters: 200 })
  free.run(along_a, 1000)
  held.run(along_a, 1000)
  expect free.rpm() < -5.0 and held.rpm() == 0.0
}

test "a shorted motor carries its back-EMF over its impedance, and the rotor pays for the heat" {
  var machine = spinning(Setup { winding_celsius: 20 }, 1000.0)
  machine.run(shorted, 200)
  expect (machine.amps() - 1.625 / 0.4057).abs() < 0.02

  // It loses 9.6 W in the windings and 0.45 W to friction.
  before = machine.speed
  machine.run(shorted, 100)
  watts = 0.00396 / 2.0 * (before * before - machine.speed * machine.speed) / 0.005
  expect (watts - 10.05).abs() < 0.1
}

test "careless braking takes the supply over its limit" {
  var machine = spinning(Setup {}, 12_000.0)
  for _ in 0..1000 {
    // This is 30% of the supply, a quarter turn ahead of the magnet, which is less than its EMF.
    ahead = machine.electrical_turns() + 0.25 + 0.03
    duty = [0.0, 1.0, 2.0].map(n => 2048.0 + 1229.0 * (tau * (ahead - n / 3.0)).cos())
    [a, b, c] = duty.map(each => each.to_int_clamped(0, 4096)) else never
    machine.step(:switching(Duties { a, b, c }))
  }

  expect machine.supply_volts > max_volts
}

test "in a cut the controller drains the capacitor, until the mains return" {
  var machine = Machine(Setup { cut: Cut { off_tick: 1000, back_tick: 3200 } })
  machine.run(:off, 1000)
  expect (machine.supply_volts - 47.992).abs() < 1e-6

  // 40 mA takes a volt from 2.2 mF in 1,100 ticks.
  machine.run(:off, 2200)
  expect (machine.supply_volts - 45.992).abs() < 1e-6

  // The 2 V that are missing draw 10 A through the supply's 0.2 ohms.
  machine.step(:off)
  expect (machine.supply_volts - 45.992 - 0.2273).abs() < 1e-4
}

test "an open lead carries nothing" {
  var machine = Machine(Setup { open_lead: :b })
  machine.run(along_a, 400)
  expect machine.current.dot(axis(:b)).abs() < 1e-9 and machine.amps() > 3.0
}

test "an imbalance speeds the rotor up for half of each turn, and slows it for the other half" {
  var balanced = spinning(Setup { rotor_degrees: 0 }, 6000.0)
  var unbalanced = spinning(Setup { rotor_degrees: 0, imbalance_grams: 10 }, 6000.0)
  for gain in [0.2538, 0.0] {
    balanced.run(:off, 100)
    unbalanced.run(:off, 100)
    expect (unbalanced.speed - balanced.speed - gain).abs() < 0.001
  }
}

test "the forecast's axis is right to its last bit or two" {
  for step in -20_000..=20_000 {
    angle = F64(step) * 0.000_333_1
    q_axis = table_q_axis(angle)
    expect (q_axis.alpha + (2.0 * angle).sin()).abs() < 3e-16
    expect (q_axis.beta - (2.0 * angle).cos()).abs() < 3e-16
  }
}

// A wrong forecast would only make the program slow, so no trace would show it.
test "a forecast gives the machine's own samples and angles" {
  setup = each(
    Setup {},
    Setup { imbalance_grams: 50, drag_millinewton_meters: 30, winding_celsius: 100, seed: 7 },
    Setup { imbalance_grams: 50, drag_millinewton_meters: 30, trouble_tick: 5000, load_grams: 0 },
    Setup { cut: Cut { off_tick: 0 } },
  )

  var machine = spinning(setup, each(3000.0, 12_000.0, -3000.0))
  machine.step(shorted)
  (start, rates) = machine.forecast() else panic("it's switching")
  var forecast = copy start, noise = copy machine.noise
  for ticks in 0..1000 {
    // The voltage is near the back-EMF, and is first high enough to drive, and then low enough to
    // brake.
    ahead = machine.electrical_turns() + 0.25 + machine.rpm() / 400_000.0
    counts = machine.rpm() * if ticks < 500 { 0.145 } else { 0.13 }
    duty = [0.0, 1.0, 2.0].map(n => 2048.0 + counts * (tau * (ahead - n / 3.0)).cos())
    [a, b, c] = duty.map(each => each.to_int_clamped(0, 4096)) else never

    expect to_sample(forecast.read(noise.next())) == machine.sample()
    heading = forecast.heading()
    expect heading.halfway == machine.halfway()
    amps = forecast.drive_windings(heading, rates)
    forecast.turn_rotor(heading, amps, rates)
    forecast.load(Duties { a, b, c }, rates)
    machine.step(:switching(Duties { a, b, c }))
  }
}

test "there's no forecast for a motor that's off or has an open lead" {
  var machine = Machine(Setup { open_lead: :a })
  machine.step(along_a)
  expect machine.forecast() is none and Machine(Setup {}).forecast() is none
}
