// Tells from the supply's voltage whether the mains have failed, and for how long.
must not panic

import ../board { Count, counts_per_volt, ticks_per_second }
import ./proofs/terms

// The weakest mains hold the supply above 42.6 V, even at full power.
pub const low_volts = 42

// They take it to 44 V when they return, since the motor is drawing nothing then.
const restored_supply = 43 * counts_per_volt

// Only their return raises it by more than this in a tick. Braking and noise make half as much.
const max_rise = counts_per_volt / 4

// The capacitor can hide the first 0.55 s of a cut. So one of 2 s never reads low for this long,
// and one of 3 s always does.
const max_low_ticks = 9 * ticks_per_second / 4

// The rotor has this long to regain its speed. It counts from the last low reading, since a motor
// at full power can hold the supply under `restored_supply` for good.
const recovery_ticks = 5 * ticks_per_second

pub inline fn is_low(supply: Count) -> Bool { supply < low_volts * counts_per_volt }

// Whether a reading shows the mains' return, given the one before it.
pub inline fn is_leap(earlier: Count, supply: Count) -> Bool { supply - earlier > max_rise }

pub type Mains =
  | steady
  | changing     // at a cut's first low reading, and as the supply leaps back up
  | interrupted  // through the rest of the cut, and the recovery from it
  | lost         // once the cut has gone on for too long

type LowTicks = Int where 0 <= it <= max_low_ticks
type Countdown = Int where 0 <= it <= recovery_ticks

pub type MainsMonitor {
  pub readonly low_ticks: LowTicks = 0,   // since the supply was last restored
  pub readonly countdown: Countdown = 0,  // to the end of the recovery
  pub readonly last_supply: Count = board.max_count,
}

// The count of low readings after one more reading.
pub spec fn counted(low_ticks: Int, supply: Count) -> Int {
  if terms.is_restored(supply) { return 0 }

  if terms.is_low(supply) { min(low_ticks + 1, terms.long_cut) } else { low_ticks }
}

// The same for what's left of the 5 s after a low reading.
pub spec fn counted_down(countdown: Int, supply: Count) -> Int {
  if terms.is_low(supply) { terms.recovery } else { max(countdown - 1, 0) }
}

// Whether the next reading, `supply`, is part of a cut or of the recovery from one.
pub spec fn MainsMonitor.is_disturbed(self, supply: Count) -> Bool {
  terms.is_low(supply) or @countdown > 0 or terms.is_leap(@last_supply, supply)
}

pub fn MainsMonitor.new() -> MainsMonitor { MainsMonitor {} }

// Takes the supply's reading in each tick.
pub inline fn MainsMonitor.update(edit self, supply: Count) -> Mains {
  claim @low_ticks == counted(old @low_ticks, supply)
  claim (result is :lost) == (terms.is_low(supply) and @low_ticks == terms.long_cut)
  claim @countdown == counted_down(old @countdown, supply) and @last_supply == supply
  claim (result is not :steady) == (old self).is_disturbed(supply)

  has_leapt = is_leap(@last_supply, supply)
  @last_supply = supply
  if is_low(supply) {
    @low_ticks = min(@low_ticks + 1, max_low_ticks)
    @countdown = recovery_ticks
    if @low_ticks == 1 { return :changing }
    if @low_ticks == max_low_ticks { return :lost }
  } else {
    if supply >= restored_supply { @low_ticks = 0 }
    if @countdown == 0 {
      return if has_leapt { :changing } else { :steady }
    }

    @countdown -= 1
  }

  if has_leapt { :changing } else { :interrupted }
}
