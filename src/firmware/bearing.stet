// Detects a bearing that seizes during the braking, by how fast the observer's speed falls.
must not panic

import ../board { ticks_per_second }
import ./angles { Speed }
import ./datasheet { rpm }

// The speed is checked this often. Any 1.5 s of braking has a whole interval in it that begins
// after the current has reversed and the observer has caught up.
const interval = ticks_per_second / 2

// The firmware doesn't know the load, so one limit serves for all. In an interval, an empty rotor
// with a drag of 40 mN m loses up to 213 rpm, and a full one with 200 mN m loses at least 249.
const max_loss = 230 * rpm

type Countdown = Int where 0 <= it < interval

pub type BearingMonitor {
  pub readonly is_seized: Bool = false,  // as of the last check
  checked_speed: Speed = 0,
  countdown: Countdown = 0,
}

pub fn BearingMonitor.new() -> BearingMonitor { BearingMonitor {} }

// Takes the observer's speed in each tick of the brake phase.
pub inline fn BearingMonitor.update(edit self, speed: Speed) {
  if @countdown > 0 {
    @countdown -= 1
    return
  }

  @countdown = interval - 1
  @is_seized = @checked_speed - speed > max_loss
  @checked_speed = speed
}

test "a loss of more than 230 rpm in half a second is a seizure" {
  (loss, is_seized) = each((-500, false), (0, false), (230, false), (231, true))
  var monitor = BearingMonitor()
  for tick in 0..=30_000 {
    monitor.update((12_000 - loss * tick / 10_000) * rpm)
    expect monitor.is_seized == (is_seized and tick >= 10_000)
  }
}
