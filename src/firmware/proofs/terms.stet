// The claims' own words for the supply's readings and for time, in the numbers that README.md
// gives. This file imports nothing, and the firmware's code uses none of it, so a slip in one of
// the firmware's constants can't change the claims too.
must not panic

// A volt in a converter's counts, and a second in ticks.
pub const volt = 64
pub const second = 20_000

// After 2.25 s of low readings a cycle is given up, and 5 s without one end a cut's excuse.
pub const long_cut = 9 * second / 4
pub const recovery = 5 * second

pub spec fn is_low(supply: Int) -> Bool { supply < 42 * volt }

// Such a reading starts the count of low ones again.
pub spec fn is_restored(supply: Int) -> Bool { supply >= 43 * volt }

// A rise of more than a quarter of a volt from one reading to the next shows the mains' return.
pub spec fn is_leap(earlier: Int, supply: Int) -> Bool { supply - earlier > volt / 4 }
