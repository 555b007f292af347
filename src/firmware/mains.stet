// Tells from the supply's voltage whether the mains have failed.
must not panic

import ../board { Count, counts_per_volt }

// The weakest mains hold the supply above 42.6 V, even at full power.
pub const low_volts = 42

pub inline fn is_low(supply: Count) -> Bool { supply < low_volts * counts_per_volt }
