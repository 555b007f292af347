import ../machine { Machine, Setup }
import ./angles { turn }

// Runs the loop in a frame that stands still, and returns the highest current on the way.
fn CurrentLoop.run(
  edit self,
  edit motor: Machine,
  frame: Angle,
  target: Vector,
  ticks: Int,
) -> F64 {
  var peak = 0.0
  for _ in 0..ticks {
    sample = motor.sample()
    supply = sample.supply
    @aim(target)
    @regulate(inverter.current(sample).into_frame(frame), supply)
    motor.step(:switching(inverter.modulate(@output.out_of_frame(frame), supply)))
    peak = max(peak, motor.amps())
  }

  peak
}

fn clamped_motor(celsius: Int) -> Machine {
  Machine(Setup { rotor_degrees: 0, drag_millinewton_meters: 500, winding_celsius: celsius })
}

test "the current follows the demand, in a cold motor or a hot one" {
  var motor = clamped_motor(each(0, 100)), regulator = CurrentLoop()
  peak = regulator.run(edit motor, 0, Vector { x: 3 * one, y: -4 * one }, 5000)
  (d, q) = motor.dq_amps()
  expect (d - 3.0).abs() < 0.03 and (q + 4.0).abs() < 0.03 and peak < 5.05
}

test "too large a target gets 8 A" {
  var motor = clamped_motor(20), regulator = CurrentLoop()
  peak = regulator.run(edit motor, 0, Vector { x: 5 * one, y: 100 * one }, 10_000)
  expect motor.amps() > 7.95 and peak < 8.05
}

test "a change of frame doesn't disturb the current" {
  var motor = clamped_motor(20), regulator = CurrentLoop()
  _ = regulator.run(edit motor, 0, Vector { x: 4 * one }, 5000)
  regulator.change_frame(turn / 4)
  for _ in 0..20 {
    _ = regulator.run(edit motor, turn / 4, Vector { y: -4 * one }, 1)
    (d, q) = motor.dq_amps()
    expect (d - 4.0).abs() < 0.05 and q.abs() < 0.05
  }
}
