// A quick copy of the machine, with its equations regrouped and its sines taken from a table. Its
// currents are out in their last bits, which hardly ever changes what a converter reads, or how the
// rotor's speed is rounded. It's only a guess even so, and the machine has the last word.
part of machine

pub type Forecast {
  current: Phasor,
  push: Phasor,  // the current that the loaded duties add in a tick, for each volt of the supply
  angle: F64,
  speed: F64,
  supply_volts: F64,
}

// What happens in one tick, as long as the inverter switches, and the rotor's load and the mains
// stay the same.
pub type Rates {
  current_kept: F64,
  amps_per_speed: F64,
  push_per_count: Phasor,
  volts_per_push: F64,
  volts_from_source: F64,
  speed_per_amp: F64,
  speed_from_windage: F64,
  speed_from_imbalance: F64,
  speed_lost_to_friction: F64,
  is_unbalanced: Bool,
}

const volts_per_amp = tick / capacitance
const volts_from_controller = -controller_amps * volts_per_amp

// Returns none if the inverter isn't switching yet, or a lead is open.
pub fn Machine.forecast(self) -> (Forecast, Rates)? {
  :switching(duties) = @loaded_gates else return none
  if @setup.open_lead is not none { return none }

  trouble = if @ticks >= @setup.trouble_tick { 1.0 } else { 0.0 }
  imbalance = trouble * @imbalance * imbalance_lever
  friction = bearing_friction + trouble * @drag
  rates = Rates {
    current_kept: @amps_per_volt.mul_add(-@resistance, 1.0),
    amps_per_speed: -magnet_flux * pole_pairs * @amps_per_volt,
    push_per_count: share_per_count.times(@amps_per_volt),
    volts_per_push: -0.75 * volts_per_amp / @amps_per_volt,
    volts_from_source: @mains_volts() * (volts_per_amp / supply_ohms) + volts_from_controller,
    speed_per_amp: 1.5 * pole_pairs * magnet_flux / 2.0 * @speed_per_torque,
    speed_from_windage: -windage * @speed_per_torque,
    speed_from_imbalance: imbalance * @speed_per_torque,
    speed_lost_to_friction: friction * @speed_per_torque,
    is_unbalanced: imbalance != 0.0,
  }

  push = spread(duties, rates.push_per_count)
  (
    Forecast { current: @current, push, angle: @angle, speed: @speed, supply_volts: @supply_volts },
    rates,
  )
}

// Reads the converters.
pub inline fn Forecast.read(self, offsets: Offsets) -> Counts {
  var exact = [0.0; 4]
  for k in 0..4 {
    with_supply = @supply_volts.mul_add(counts_per_volt[k], F64(offsets[k]))
    with_alpha = @current.alpha.mul_add(counts_per_alpha[k], with_supply)
    exact[k] = @current.beta.mul_add(counts_per_beta[k], with_alpha)
  }

  to_counts(exact)
}

// The rotor's angle halfway through a tick.
pub type Heading { pub readonly halfway: F64, q_axis: Phasor }

// A tick has three parts, which are called in this order. Each is a long chain of operations, so
// the caller can save time by doing other work between them.
pub inline fn Forecast.heading(self) -> Heading {
  halfway = @angle + @speed * (tick / 2.0)
  Heading { halfway, q_axis: table_q_axis(halfway) }
}

// Applies the duties that were loaded last, and returns twice the current that makes torque.
pub inline fn Forecast.drive_windings(edit self, heading: Heading, rates: Rates) -> F64 {
  before = @current
  @current = before.times(rates.current_kept)
    .fused_plus(@push, @supply_volts)
    .fused_plus(heading.q_axis, @speed * rates.amps_per_speed)
  both = Phasor { alpha: before.alpha + @current.alpha, beta: before.beta + @current.beta }

  // The rectifier only conducts one way.
  charge = @supply_volts.mul_add(-volts_per_amp / supply_ohms, rates.volts_from_source)
  rise = if charge > volts_from_controller { charge } else { volts_from_controller }
  @supply_volts += @push.fused_dot(both).mul_add(rates.volts_per_push, rise)
  both.fused_dot(heading.q_axis)
}

pub inline fn Forecast.turn_rotor(edit self, heading: Heading, amps: F64, rates: Rates) {
  var load = @speed.abs() * rates.speed_from_windage * @speed
  if rates.is_unbalanced {
    sin = -table_q_axis(heading.halfway / 2.0).alpha
    load = (@speed * @speed * rates.speed_from_imbalance).mul_add(sin, load)
  }

  // From here on the steps are the machine's own, so that they round as it does.
  unhindered = @speed + amps.mul_add(rates.speed_per_amp, load)
  speed = after_friction(unhindered, rates.speed_lost_to_friction)
  @angle = within_a_turn(@angle + (@speed + speed) * (tick / 2.0))
  @speed = speed
}

pub inline fn Forecast.load(edit self, duties: Duties, rates: Rates) {
  @push = spread(duties, rates.push_per_count)
}

inline fn Phasor.fused_plus(self, other: Phasor, factor: F64) -> Phasor {
  Phasor { alpha: other.alpha.mul_add(factor, @alpha), beta: other.beta.mul_add(factor, @beta) }
}

inline fn Phasor.fused_dot(self, other: Phasor) -> F64 {
  @alpha.mul_add(other.alpha, @beta * other.beta)
}

// The table goes 8 radians of the rotor each way. Its step is a power of two, so that the distance
// from an entry is exact.
const steps_per_radian = 128.0
const table_size = 2048
const q_axes: [Phasor; table_size] = q_axis_table()

fn q_axis_table() -> [Phasor; table_size] {
  var entries = [Phasor {}; table_size]
  for at in 0..table_size {
    electrical = pole_pairs * F64(at - table_size / 2) / steps_per_radian
    entries[at] = Phasor { alpha: -electrical.sin(), beta: electrical.cos() }
  }

  entries
}

// A sum with this has no bits below a step of the table, and its lowest bits are the entry's index.
const rounder = F64((3 << 51) + table_size / 2) / steps_per_radian

// Turns the nearest entry by twice the rest of the angle, which is small enough for a short series.
// The cosine's last term is a little under 2/3, to make up for the one that's left out.
inline fn table_q_axis(angle: F64) -> Phasor {
  rounded = angle + rounder
  entry = q_axes[Int(rounded.bits() % table_size)]
  rest = angle - (rounded - rounder)
  square = rest * rest
  sin = rest * square.mul_add(square.mul_add(4.0 / 15.0, -4.0 / 3.0), 2.0)
  cos = square.mul_add(square.mul_add(2.0 / 3.0 - 1.2e-6, -2.0), 1.0)
  Phasor {
    alpha: entry.alpha.mul_add(cos, -(entry.beta * sin)),
    beta: entry.beta.mul_add(cos, entry.alpha * sin),
  }
}
