// How hard the rotor is braked, as a percentage of the full brake.
must not panic

pub const full_strength = 100

pub type Strength = Int where 20 <= it <= full_strength
