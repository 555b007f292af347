// Detects a bearing that seizes during the braking, by how fast the observer's speed falls.
must not panic

import ../board { ticks_per_second }
import ./angles { Speed }
import ./datasheet { rpm }
import ./strength { Strength }

// The speed is checked this often. Any 1.5 s of braking has a whole interval in it that begins
// after the current has reversed and the observer has caught up.
const interval = ticks_per_second / 2

// The firmware doesn't know the load, so one limit serves for all. In an interval, an empty rotor
// with a drag of 40 mN m loses up to 213 rpm, and a full one with 200 mN m loses at least 249.
const full_max_loss = 230 * rpm

// With the brake at 60%, the jammed rotor loses at least 241 rpm, and 0.8 less for each percent
// below that. The sound one loses up to 186 there, and 153 at 20%.
inline fn max_loss(strength: Strength) -> Speed {
  full_max_loss - max(60 - strength, 0) * (4 * rpm / 5)
}

type Countdown = Int where 0 <= it < interval

pub type BearingMonitor {
  pub readonly is_seized: Bool = false,  // as of the last check
  checked_speed: Speed = 0,
  countdown: Countdown = 0,
}

pub fn BearingMonitor.new() -> BearingMonitor { BearingMonitor {} }

// Takes the observer's speed in each tick of the brake phase. The brake never gets softer, so its
// strength at the end of an interval covers all of it.
pub inline fn BearingMonitor.update(edit self, speed: Speed, strength: Strength) {
  if @countdown > 0 {
    @countdown -= 1
    return
  }

  @countdown = interval - 1
  @is_seized = @checked_speed - speed > max_loss(strength)
  @checked_speed = speed
}

test "a loss of more than 230 rpm in half a second is a seizure, and less under a soft brake" {
  (strength, most) = each((100, 230), (60, 230), (40, 214), (20, 198))
  (loss, is_seized) = each((-500, false), (0, false), (most, false), (most + 1, true))
  var monitor = BearingMonitor()
  for tick in 0..=30_000 {
    monitor.update((12_000 - loss * tick / 10_000) * rpm, strength)
    expect monitor.is_seized == (is_seized and tick >= 10_000)
  }
}
