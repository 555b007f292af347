// The blind frame. While the observer isn't in charge, the firmware holds a current along this
// frame, and the magnet follows it as if on a spring.
must not panic

import ../board { ticks_per_second }
import ./angles { Angle, Speed, advance, radian, turn }
import ./back_emf { AxisEmf, Emf, EmfFilter }
import ./datasheet { rpm }
import ./fixed { Fixed, approach, one }
import ./strength { Strength, full_strength }

// Changing speed at these rates takes under half of the field's pull, even with a full load.
const speeding_up = 120 * rpm / ticks_per_second
const slowing_down = 170 * rpm / ticks_per_second

// The rotor has almost no friction, and would swing on that spring for minutes. So the field can
// lean against the swing, by 16 radians for each volt of back-EMF.
const lean_per_emf = 16 * radian / one
const max_lean = turn / 6
const lean_step = 20 * radian / ticks_per_second

// The rotor counts as still after a quarter of a second under 3 mV, which is about 2 rpm.
const still_emf = 3 * one / 1000
const still_after = ticks_per_second / 4

type Lean = Int where -turn / 4 <= it <= turn / 4
type Offset = Int where -turn / 2 < it < turn / 2
type StillTicks = Int where 0 <= it <= still_after
type Hundredths = Int where 0 <= it < full_strength

pub type Field {
  base: Angle,
  offset: Offset = 0,
  pub readonly speed: Speed,
  pub readonly emf_d: EmfFilter = EmfFilter(),
  emf_q: EmfFilter = EmfFilter(),
  still_ticks: StillTicks = 0,
  carry: Hundredths = 0,  // what was rounded off the last step of slowing down
}

pub fn Field.new(angle: Angle, speed: Speed) -> Field { Field { base: angle, speed } }

pub fn Field.angle(self) -> Angle { advance(@base, @offset) }

pub fn Field.is_rotor_still(self) -> Bool { @still_ticks == still_after }

pub fn Field.update(edit self, emf: Emf) {
  @base = advance(@base, @speed)
  seen = emf.into_frame(@angle())
  @emf_d.update(seen.x)
  @emf_q.update(seen.y)

  // This only looks across the current, where an error in the resistance doesn't show.
  @still_ticks = if @emf_q.value().abs() < still_emf {
    min(@still_ticks + 1, still_after)
  } else {
    0
  }
}

// Brings the rotor to rest at `heading`, which counts from where the field stopped.
pub fn Field.hold(edit self, heading: Lean) { @lean_against(@emf_q.value(), heading) }

// Keeps the rotor from swinging about a field that turns. `rotor_emf` has to be measured in the
// rotor's own frame, since at speed the field's view of it changes with the lean.
pub fn Field.damp(edit self, rotor_emf: AxisEmf) {
  @lean_against(rotor_emf - datasheet.back_emf(@speed), 0)
}

// `slip` is the back-EMF of the rotor's speed over the field's.
fn Field.lean_against(edit self, slip: Fixed, heading: Lean) {
  lean = (-slip * lean_per_emf).clamp(-max_lean, max_lean)
  @offset = approach(@offset, heading + lean, lean_step)
}

pub fn Field.speed_up_to(edit self, target: Speed) {
  @speed = approach(@speed, target, speeding_up)
}

// A soft brake's step is as small as 12, so without the carry its rate could be 6% off.
pub fn Field.slow_down(edit self, strength: Strength) {
  step = slowing_down * strength + @carry
  @speed = approach(@speed, 0, step / full_strength)
  @carry = step % full_strength
}
