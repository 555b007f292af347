// A quick copy of the machine, with its equations regrouped and its sines taken from a table. Its
// currents are out in their last bits, which hardly ever changes what a converter reads, or how the
// rotor's speed is rounded. It's only a guess even so, and the machine has the last word.
part of machine

// This is for a stretch of ticks in which the inverter switches, and the rotor's load stays the
// same.
pub type Forecast {
  current: Phasor,
  angle: F64,
  speed: F64,
  supply_volts: F64,
  share: Phasor,
  // The rest are constant, and say what happens in one tick.
  current_kept: F64,
  amps_per_volt: F64,
  amps_per_speed: F64,
  speed_per_amp: F64,
  speed_lost_to_windage: F64,
  speed_lost_to_friction: F64,
  speed_from_imbalance: F64,
  source_volts: F64,
}

// Returns none if the inverter isn't switching yet, or a lead is open.
pub fn Machine.forecast(self) -> Forecast? {
  :switching(duties) = @loaded_gates else return none
  if @setup.open_lead is not none { return none }

  trouble = if @ticks >= @setup.trouble_tick { 1.0 } else { 0.0 }
  imbalance = trouble * F64(@setup.imbalance_grams) * (tube_radius / 1000.0) * imbalance_lever
  friction = bearing_friction + trouble * F64(@setup.drag_millinewton_meters) * 0.001
  Forecast {
    current: @current,
    angle: @angle,
    speed: @speed,
    supply_volts: @supply_volts,
    share: supply_share(duties),
    current_kept: @amps_per_volt.mul_add(-@resistance, 1.0),
    amps_per_volt: @amps_per_volt,
    amps_per_speed: -magnet_flux * pole_pairs * @amps_per_volt,
    speed_per_amp: 1.5 * pole_pairs * magnet_flux / 2.0 * @speed_per_torque,
    speed_lost_to_windage: windage * @speed_per_torque,
    speed_lost_to_friction: friction * @speed_per_torque,
    speed_from_imbalance: imbalance * @speed_per_torque,
    source_volts: F64(@setup.supply_volts),
  }
}

// What each converter would read in a tick, before its rounding, if its input were zero.
pub data Offsets { a: F64 = 0.0, b: F64 = 0.0, c: F64 = 0.0, supply: F64 = 0.0 }

// The converters' noise doesn't depend on anything else, so it can be worked out ahead of time.
pub type Noise { source: random.Rng }

pub fn Machine.coming_noise(self) -> Noise { Noise { source: @noise } }

pub inline fn Noise.next(edit self) -> Offsets {
  bits = @source.next()
  zero_amps = F64(board.zero_amps_count) + 0.5
  Offsets {
    a: zero_amps + noise_counts(u16.wrap(bits)),
    b: zero_amps + noise_counts(u16.wrap(bits >> 16)),
    c: zero_amps + noise_counts(u16.wrap(bits >> 32)),
    supply: 0.5 + noise_counts(u16.wrap(bits >> 48)),
  }
}

// Returns none if a reading is off the scale.
pub inline fn Forecast.sample(self, offsets: Offsets) -> Sample? {
  (alpha, beta, per_amp) = (@current.alpha, @current.beta, F64(board.counts_per_amp))
  across = per_amp * root_three / 2.0
  Sample {
    a: try count(alpha.mul_add(per_amp, offsets.a)),
    b: try count(beta.mul_add(across, alpha.mul_add(-per_amp / 2.0, offsets.b))),
    c: try count(beta.mul_add(-across, alpha.mul_add(-per_amp / 2.0, offsets.c))),
    supply: try count(@supply_volts.mul_add(F64(board.counts_per_volt), offsets.supply)),
  }
}

inline fn count(reading: F64) -> Count? { try reading.to_int(0, board.max_count) }

// Runs for one tick on the duties that were loaded last, and returns the angle halfway through it.
pub inline fn Forecast.step(edit self) -> F64 {
  halfway = @angle + @speed * (tick / 2.0)
  (cos, sin) = table_cos_sin(halfway)
  q_axis = Phasor { alpha: -2.0 * sin * cos, beta: (-2.0 * sin).mul_add(sin, 1.0) }

  before = @current
  @current = before.times(@current_kept)
    .fused_plus(@share, @supply_volts * @amps_per_volt)
    .fused_plus(q_axis, @speed * @amps_per_speed)
  both = Phasor { alpha: before.alpha + @current.alpha, beta: before.beta + @current.beta }

  rectifier_volts = if @supply_volts < @source_volts { @source_volts - @supply_volts } else { 0.0 }
  drawn = @share.fused_dot(both).mul_add(0.75, controller_amps)
  @supply_volts =
    rectifier_volts.mul_add(1.0 / supply_ohms, -drawn).mul_add(tick / capacitance, @supply_volts)

  load = (@speed * @speed_from_imbalance).mul_add(sin, -@speed_lost_to_windage * @speed.abs())
  change = both.fused_dot(q_axis).mul_add(@speed_per_amp, load * @speed)

  // From here on the steps are the machine's own, so that they round as it does.
  speed = after_friction(@speed + change, @speed_lost_to_friction)
  @angle = within_a_turn(@angle + (@speed + speed) * (tick / 2.0))
  @speed = speed
  halfway
}

pub inline fn Forecast.load(edit self, duties: Duties) { @share = supply_share(duties) }

inline fn Phasor.times(self, factor: F64) -> Phasor {
  Phasor { alpha: @alpha * factor, beta: @beta * factor }
}

inline fn Phasor.fused_plus(self, other: Phasor, factor: F64) -> Phasor {
  Phasor { alpha: other.alpha.mul_add(factor, @alpha), beta: other.beta.mul_add(factor, @beta) }
}

inline fn Phasor.fused_dot(self, other: Phasor) -> F64 {
  @alpha.mul_add(other.alpha, @beta * other.beta)
}

// The table goes 8 radians each way. Its step is a power of two, so that the distance from an entry
// is exact.
const steps_per_radian = 64.0
const table_size = 1024
const directions: [Phasor; table_size] = direction_table()

fn direction_table() -> [Phasor; table_size] {
  var entries = [Phasor {}; table_size]
  for at in 0..table_size {
    angle = F64(at - table_size / 2) / steps_per_radian
    entries[at] = Phasor { alpha: angle.cos(), beta: angle.sin() }
  }

  entries
}

// A sum with this has no bits below a step of the table, and its lowest bits are the entry's index.
const rounder = F64((3 << 51) + table_size / 2) / steps_per_radian

// Turns the nearest entry by the rest of the angle, which is small enough for a short series.
inline fn table_cos_sin(angle: F64) -> (F64, F64) {
  rounded = angle + rounder
  entry = directions[Int(rounded.bits() % table_size)]
  rest = angle - (rounded - rounder)
  square = rest * rest
  sin = (rest * square).mul_add(square.mul_add(1.0 / 120.0, -1.0 / 6.0), rest)
  cos_less_one = square * square.mul_add(square.mul_add(-1.0 / 720.0, 1.0 / 24.0), -0.5)
  (
    entry.alpha + entry.alpha.mul_add(cos_less_one, -entry.beta * sin),
    entry.beta + entry.beta.mul_add(cos_less_one, entry.alpha * sin),
  )
}
