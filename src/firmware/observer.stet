// Estimates the rotor's angle and speed, with a phase-locked loop that keeps the back-EMF on the
// q axis.
must not panic

import ./angles { Angle, Speed, advance, max_speed, turn }
import ./back_emf { AxisEmf, Emf, EmfFilter }
import ./datasheet
import ./fixed { limit, one, shift_down }

// These gains give a natural frequency of 55 rad/s and a damping ratio of 0.71. That's fast enough
// to follow the rotor's acceleration, and too slow to follow a wobble that comes once in each turn.
const angle_gain_bits = 8
const speed_gain_bits = 17

// Dividing by a smaller back-EMF than this would only magnify noise.
const min_emf = 3 * one / 10

pub const max_error = turn / 8
pub type AngleError = Int where -max_error <= it <= max_error

pub const max_estimate = max_speed / 2
type Estimate = Int where -max_estimate <= it <= max_estimate

pub type Observer {
  pub readonly angle: Angle = 0,
  pub readonly speed: Estimate = 0,
  step: Speed = 0,  // the speed plus the correction that the next tick applies
  pub readonly emf_q: EmfFilter = EmfFilter(),
}

// What the observer has made of a tick.
pub data Sighting {
  angle: Angle,
  speed: Estimate,
  error: AngleError,  // how far ahead the rotor seemed, with noise
  noisy_emf_d: AxisEmf,
  emf_q: AxisEmf,
}

pub fn Observer.new() -> Observer { Observer {} }

// Gives the loop a starting point, for while the back-EMF is too faint to lock on to.
pub fn Observer.seed(edit self, angle: Angle, speed: Speed) {
  @angle = angle
  @speed = speed.clamp(-max_estimate, max_estimate)
  @step = @speed
}

pub inline fn Observer.update(edit self, emf: Emf) -> Sighting {
  // The measurement is an average over the tick, so it belongs to the angle halfway through it.
  seen = emf.into_frame(advance(@angle, @step / 2))
  @angle = advance(@angle, @step)
  @emf_q.update(seen.y)

  // For a small error, the back-EMF's share on the d axis is the error in radians.
  emf_q = @emf_q.value()
  error = limit(-seen.x * angles.radian / max(emf_q, min_emf), -max_error, max_error)
  @speed = limit(@speed + shift_down(error, speed_gain_bits), -max_estimate, max_estimate)

  sighting = Sighting { angle: @angle, speed: @speed, error, noisy_emf_d: seen.x, emf_q }
  @step = sighting.step()
  sighting
}

pub inline fn Sighting.step(self) -> Speed { @speed + shift_down(@error, angle_gain_bits) }

// Tests whether the back-EMF has the size and the direction that the estimates call for. Noise or a
// current that turns around a still rotor can move the estimates, but can't pass this test.
pub type LockDetector { emf_d: EmfFilter = EmfFilter() }

pub fn LockDetector.new() -> LockDetector { LockDetector {} }

// Takes each tick's sighting, and returns whether the observer is locked on.
pub inline fn LockDetector.update(edit self, rotor: Sighting) -> Bool {
  @emf_d.update(rotor.noisy_emf_d)
  expected = datasheet.back_emf(rotor.speed)
  expected >= min_emf
    and (rotor.emf_q - expected).abs() <= expected / 4
    and @emf_d.value().abs() <= expected / 4
}
