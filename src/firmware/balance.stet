// Detects an unbalanced load.
//
// The torque ripple grows with the square of the speed, and so does the inertia's resistance to it.
// So the rotor runs ahead and behind by the same small angle at any speed, once in each turn. That
// wobble is too quick for the observer to follow, and is left in its error, under noise that's a
// hundred times as large. A lock-in detector digs it out: multiplying by a sine and a cosine that
// turn with the rotor makes the wobble a constant, which survives a slow filter as nothing else
// does.
must not panic

import ../board { ticks_per_second }
import ./angles { Angle, Speed, advance, radian }
import ./datasheet { pole_pairs, rpm }
import ./fixed { smooth }
import ./observer { AngleError }
import ./vectors { Vector }

// At low speeds, a sudden change of load looks too much like a wobble, so the detector fades in
// between these two. Switching it on at once would make a step, which looks like a wobble too.
const deaf_speed = 1200 * rpm
const alert_speed = 1700 * rpm

// A wobble of 0.2 milliradians, which is 4 g in an empty rotor or 6 g in a full one. The detector
// sees half of a wobble's amplitude.
const alert_threshold = radian / 5000 / 2

// This one applies below `alert_speed`. The jolt of a bearing that seizes near that speed can read
// as much as 4 g does, but it takes 0.4 s to come through the filter, and by then the rotor is
// slower.
const slow_threshold = 2 * alert_threshold

// The filter has three stages of 4096 ticks. The last two take a step of 1/64 in every 64th tick,
// since the small signal would be lost in the rounding of smaller steps.
const stride = 64
type Countdown = Int where 0 <= it < stride
type Stage = Vector where it.extent() <= 1 << 30

// The current steps when the mains fail, and the supply does when they return. Either jolts the
// observer, so the filter pauses until that has died away, and fades back in as the pause ends.
const pause_ticks = 3 * ticks_per_second / 20
const fade_ticks = ticks_per_second / 10
type Pause = Int where 0 <= it <= pause_ticks

pub type BalanceMonitor {
  rotor_angle: Angle = 0,  // mechanical, from any starting point
  lag: AngleError = 0,     // the steady part of the observer's error, which acceleration causes
  is_alert: Bool = false,
  countdown: Countdown = 0,
  pause_left: Pause = 0,
  first: Stage = Vector {},
  second: Stage = Vector {},
  wobble: Stage = Vector {},
}

pub fn BalanceMonitor.new() -> BalanceMonitor { BalanceMonitor {} }

// Takes the observer's error in this tick, and the angle that it moves by.
pub inline fn BalanceMonitor.update(edit self, error: AngleError, step: Speed, speed: Speed) {
  @rotor_angle = advance(@rotor_angle, step / pole_pairs)
  @lag = smooth(@lag, error, 10)

  ripple = faded(error - @lag, speed)
  var mixed: Stage = Vector {
    x: fixed.multiply(ripple, angles.cosine(@rotor_angle)),
    y: fixed.multiply(ripple, angles.sine(@rotor_angle)),
  }

  if @pause_left > 0 {
    @pause_left -= 1
    if @pause_left >= fade_ticks { return }
    mixed = Vector {
      x: blend(mixed.x, @first.x, @pause_left),
      y: blend(mixed.y, @first.y, @pause_left),
    }
  }

  @first = smoothed(@first, mixed, 12)
  if @countdown > 0 {
    @countdown -= 1
    return
  }

  @countdown = stride - 1
  @second = smoothed(@second, @first, 6)
  @wobble = smoothed(@wobble, @second, 6)
  @is_alert = speed >= alert_speed
}

// Call this as the mains change, before that tick's `update`.
pub inline fn BalanceMonitor.pause(edit self) {
  // The first stage swings with any change of load. Stopped in mid-swing, it would show a wobble.
  @first = @second
  @pause_left = pause_ticks
}

type Fade = Int where 0 <= it <= fade_ticks

// This is `held` with all of the fade left, and `input` with none of it.
inline fn blend(input: Ripple, held: Ripple, left: Fade) -> Int {
  claim min(input, held) <= result <= max(input, held)

  input + (held - input) * left / fade_ticks
}

type Ripple = Int where -(1 << 30) <= it <= 1 << 30

inline fn faded(ripple: Ripple, speed: Speed) -> Int {
  claim -(1 << 30) <= result <= 1 << 30

  if speed >= alert_speed { return ripple }

  ripple * max(speed - deaf_speed, 0) / (alert_speed - deaf_speed)
}

inline fn smoothed(stage: Stage, input: Stage, bits: Int) -> Vector {
  claim result.extent() <= 1 << 30

  Vector { x: smooth(stage.x, input.x, bits), y: smooth(stage.y, input.y, bits) }
}

pub fn BalanceMonitor.is_unbalanced(self) -> Bool {
  @wobble_squared() >= @threshold() * @threshold()
}

// The wobble as a percentage of the threshold.
pub fn BalanceMonitor.percent(self) -> Int { @wobble_squared().isqrt() * 100 / @threshold() }

fn BalanceMonitor.threshold(self) -> Int {
  if @is_alert { alert_threshold } else { slow_threshold }
}

fn BalanceMonitor.wobble_squared(self) -> Int { @wobble.x * @wobble.x + @wobble.y * @wobble.y }
