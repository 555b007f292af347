// Estimates the rotor's angle and speed, with a phase-locked loop that keeps the back-EMF on the
// q axis.
must not panic

import ./angles { Angle, Speed, advance, max_speed, turn }
import ./back_emf { Emf, EmfFilter, Filtered }
import ./datasheet
import ./fixed { limit, one, shift_down }

// These gains give a natural frequency of 55 rad/s and a damping ratio of 0.71. That's fast enough
// to follow the rotor's acceleration, and too slow to follow a wobble that comes once in each turn.
const angle_gain_bits = 8
const speed_gain_bits = 17

// Dividing by a smaller back-EMF than this would only magnify noise.
const min_emf = 3 * one / 10

pub const max_error = turn / 8
pub type AngleError = Int where -max_error <= it <= max_error

pub const max_estimate = max_speed / 2
type Estimate = Int where -max_estimate <= it <= max_estimate

pub type Observer {
  pub readonly angle: Angle = 0,
  pub readonly speed: Estimate = 0,
  step: Speed = 0,        // the speed plus the correction that the next tick applies
  error: AngleError = 0,  // how far ahead the rotor seemed in this tick, with noise
  emf: EmfFilter = EmfFilter(),
}

pub fn Observer.new() -> Observer { Observer {} }

// Gives the loop a starting point, for while the back-EMF is too faint to lock on to.
pub fn Observer.seed(edit self, angle: Angle, speed: Speed) {
  @angle = angle
  @speed = speed.clamp(-max_estimate, max_estimate)
  @step = @speed
}

pub inline fn Observer.update(edit self, emf: Emf) {
  // The measurement is an average over the tick, so it belongs to the angle halfway through it.
  seen = emf.into_frame(advance(@angle, @step / 2))
  @angle = advance(@angle, @step)
  @emf.update(seen)

  // For a small error, the back-EMF's share on the d axis is the error in radians.
  @error = limit(-seen.x * angles.radian / max(@emf.q(), min_emf), -max_error, max_error)
  @speed = limit(@speed + shift_down(@error, speed_gain_bits), -max_estimate, max_estimate)
  @step = corrected(@speed, @error)
}

// What the observer has made of a tick.
pub data Sighting {
  angle: Angle,
  speed: Estimate,
  error: AngleError,
  emf_d: Filtered,
  emf_q: Filtered,
}

pub inline fn Observer.sighting(self) -> Sighting {
  Sighting { angle: @angle, speed: @speed, error: @error, emf_d: @emf.d(), emf_q: @emf.q() }
}

pub inline fn Sighting.step(self) -> Speed { corrected(@speed, @error) }

inline fn corrected(speed: Estimate, error: AngleError) -> Speed {
  speed + shift_down(error, angle_gain_bits)
}

// Whether the back-EMF has the size and the direction that the estimates call for. Noise or a
// current that turns around a still rotor can move the estimates, but can't pass this test.
pub inline fn Sighting.is_locked(self) -> Bool {
  expected = datasheet.back_emf(@speed)
  expected >= min_emf and (@emf_q - expected).abs() <= expected / 4 and @emf_d.abs() <= expected / 4
}
