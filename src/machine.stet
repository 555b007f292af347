// The simulated centrifuge: a rectified supply, an inverter, a permanent-magnet motor and a rotor.
// It works in floating point and SI units, and shares no arithmetic with the firmware.
part converters, forecast

import math { tau }
import ./board { Duties, Gates, Sample }

// The machine's limits.
pub const max_amps = 12.0
pub const min_volts = 36.0
pub const max_volts = 60.0

const tick = 1.0 / F64(board.ticks_per_second)
const root_three = (3.0).sqrt()

// The inductance is 8% above the data sheet's and the magnet 3% below, as on a real motor.
const pole_pairs = 2.0
const ohms_at_20_celsius = 0.4
const ohms_gained_per_degree = 0.00393 * ohms_at_20_celsius
const inductance = 0.000324
const magnet_flux = 0.00776

const empty_inertia = 0.003
const tube_radius = 0.08
const bearing_friction = 0.004
const windage = 2.5e-8  // This is multiplied by the square of the speed.

// An unbalanced mass pulls outward once in each turn, on a lever of this length.
const imbalance_lever = 0.001

// The supply comes through a diode, and there's no braking resistor. So energy that's braked out of
// the rotor has only the capacitor, the windings and the controller's own draw to go to.
const supply_ohms = 0.2
const capacitance = 0.0022
const controller_amps = 0.04

pub type Lead = a | b | c

// The mains are off from the first of these ticks until the second, if there is one.
pub data Cut { off_tick: Size, back_tick: Size? = none }

// What differs from one cycle to the next. The firmware is told none of it.
pub data Setup {
  load_grams: Int = 150,
  imbalance_grams: Int = 0,
  drag_millinewton_meters: Int = 0,
  trouble_tick: Int = 0,  // The imbalance and the drag begin at this tick.
  cut: Cut? = none,
  open_lead: Lead? = none,
  winding_celsius: Int = 40,
  supply_volts: Int = 48,
  rotor_degrees: Int = 70,
  seed: Int = 1,
}

// A current or a voltage in the stator's frame.
data Phasor { alpha: F64 = 0.0, beta: F64 = 0.0 }

fn Phasor.dot(self, other: Phasor) -> F64 { @alpha * other.alpha + @beta * other.beta }

fn Phasor.times(self, factor: F64) -> Phasor {
  Phasor { alpha: @alpha * factor, beta: @beta * factor }
}

// Returns `self + other * factor`.
fn Phasor.plus(self, other: Phasor, factor: F64) -> Phasor {
  Phasor { alpha: @alpha + other.alpha * factor, beta: @beta + other.beta * factor }
}

table axis(lead: Lead) -> Phasor {
  :a => Phasor { alpha: 1.0 }
  :b => Phasor { alpha: -0.5, beta: root_three / 2.0 }
  :c => Phasor { alpha: -0.5, beta: -root_three / 2.0 }
}

pub type Machine {
  pub readonly setup: Setup,
  resistance: F64,
  amps_per_volt: F64,     // How far a volt moves the current in one tick.
  speed_per_torque: F64,  // How far a newton meter moves the speed in one tick.
  source_volts: F64,
  imbalance: F64,  // in kilogram meters
  drag: F64,
  pub readonly noise: Noise,
  loaded_gates: Gates = :off,
  current: Phasor = Phasor {},
  angle: F64,        // mechanical, in radians
  speed: F64 = 0.0,  // mechanical, in radians a second
  pub readonly supply_volts: F64,
  pub readonly ticks: Size = 0,
}

pub fn Machine.new(setup: Setup) -> Machine {
  resistance = ohms_at_20_celsius + ohms_gained_per_degree * (F64(setup.winding_celsius) - 20.0)
  settling = 1.0 - (-resistance * tick / inductance).exp()
  inertia = empty_inertia + F64(setup.load_grams) / 1000.0 * tube_radius * tube_radius
  Machine {
    setup,
    resistance,
    amps_per_volt: settling / resistance,
    speed_per_torque: tick / inertia,
    source_volts: F64(setup.supply_volts),
    imbalance: F64(setup.imbalance_grams) * (tube_radius / 1000.0),
    drag: F64(setup.drag_millinewton_meters) * 0.001,
    noise: Noise { source: random.new(setup.seed) },
    angle: F64(setup.rotor_degrees).to_radians(),
    supply_volts: F64(setup.supply_volts),
  }
}

pub fn Machine.rpm(self) -> F64 { @speed * (60.0 / tau) }

pub fn Machine.electrical_turns(self) -> F64 { @angle * (pole_pairs / tau) }

// The length of the current's vector, which no phase's current exceeds.
pub fn Machine.amps(self) -> F64 { @amps_squared().sqrt() }

pub fn Machine.amps_squared(self) -> F64 { @current.dot(@current) }

// The current along the magnet, and the current that makes torque.
pub fn Machine.dq_amps(self) -> (F64, F64) {
  (cos, sin) = ((pole_pairs * @angle).cos(), (pole_pairs * @angle).sin())
  (@current.dot(Phasor { alpha: cos, beta: sin }), @current.dot(Phasor { alpha: -sin, beta: cos }))
}

// How long it is until the mains next fail or return, if they ever do.
pub fn Machine.ticks_until_mains_change(self) -> Int? {
  claim if result is some(ticks) { ticks > 0 }

  cut = try @setup.cut
  change = if @ticks < cut.off_tick { cut.off_tick } else { try cut.back_tick }
  if @ticks < change { change - @ticks } else { none }
}

// Reads the converters.
pub fn Machine.sample(edit self) -> Sample {
  offsets = @noise.next()
  to_sample(@read(offsets))
}

// The same, for a caller that has drawn the noise already.
pub inline fn Machine.read(self, offsets: Offsets) -> Counts {
  var exact = [0.0; 4]
  for k in 0..4 {
    signal = @current.alpha * counts_per_alpha[k]
      + @current.beta * counts_per_beta[k]
      + @supply_volts * counts_per_volt[k]
    noise = F64(offsets[k]) - (zero_counts[k] + 0.5)
    exact[k] = zero_counts[k] + signal + noise + 0.5
  }

  to_counts(exact)
}

// After such a caller has run its ticks, the machine carries on from where the noise got to.
pub fn Machine.resume_noise(edit self, noise: Noise) { @noise = noise }

// What `sample` would return.
pub spec fn Machine.next_sample(self) -> Sample { to_sample(@read(@noise.drawn().1)) }

// A sample tells nothing of the machine but its currents and its supply voltage.
pub proof fn a_sample_hides_the_rest(one: Machine, other: Machine) {
  require identical(one.current, other.current), identical(one.supply_volts, other.supply_volts)
  require one.noise == other.noise
  claim one.next_sample() == other.next_sample()
}

pub spec fn Machine.with_noise(self, noise: Noise) -> Machine { Machine { ..self, noise } }

// The rotor turns too far in a tick to be taken as still, so a tick uses its angle halfway through.
pub fn Machine.halfway(self) -> F64 { @angle + @speed * (tick / 2.0) }

// Runs for one tick, and then loads `gates` for the next.
pub fn Machine.step(edit self, gates: Gates) {
  claim never allocates

  halfway = @halfway()
  @step_with(gates, halfway.cos(), halfway.sin())
}

// The same, for a caller that already has the cosine and the sine of `halfway`.
pub inline fn Machine.step_with(edit self, gates: Gates, cos: F64, sin: F64) {
  // With two pole pairs, the electrical angle is double the mechanical one.
  q_axis = Phasor { alpha: -2.0 * sin * cos, beta: cos * cos - sin * sin }

  before = @current
  inverter_amps = if gates is not :off and @loaded_gates is :switching(duties) {
    @drive_windings(duties, q_axis)
  } else {
    @freewheel()
  }

  torque_amps = (before.dot(q_axis) + @current.dot(q_axis)) / 2.0
  @turn_rotor(1.5 * pole_pairs * magnet_flux * torque_amps, sin)
  @charge_capacitor(inverter_amps)
  @loaded_gates = gates
  @ticks += 1
}

// The voltage that duties make, as a share of the supply.
const share_per_count = Phasor {
  alpha: 1.0 / (3.0 * F64(board.pwm_period)),
  beta: 1.0 / (root_three * F64(board.pwm_period)),
}

inline fn spread(duties: Duties, per_count: Phasor) -> Phasor {
  Phasor {
    alpha: F64(2 * duties.a - duties.b - duties.c) * per_count.alpha,
    beta: F64(duties.b - duties.c) * per_count.beta,
  }
}

// Applies the tick's average voltage, and returns the current that the inverter draws.
fn Machine.drive_windings(edit self, duties: Duties, q_axis: Phasor) -> F64 {
  share = spread(duties, share_per_count)
  before = @current
  back_emf = magnet_flux * pole_pairs * @speed
  volts = share.times(@supply_volts).plus(q_axis, -back_emf).plus(before, -@resistance)
  @current = before.plus(volts, @amps_per_volt)
  if @setup.open_lead is some(lead) {
    @current = @current.plus(axis(lead), -@current.dot(axis(lead)))
  }

  1.5 * (share.dot(before) + share.dot(@current)) / 2.0
}

// With the gates off, the windings empty into the capacitor through the inverter's diodes. No more
// flows after that, since even at full speed the back-EMF is below the supply.
fn Machine.freewheel(edit self) -> F64 {
  joules = 0.75 * inductance * @current.dot(@current)
  @current = Phasor {}
  -joules / (@supply_volts * tick)
}

fn Machine.turn_rotor(edit self, motor_torque: F64, sin: F64) {
  var torque = motor_torque - windage * @speed * @speed.abs(), friction = bearing_friction
  if @ticks >= @setup.trouble_tick {
    outward_force = @imbalance * @speed * @speed
    torque += outward_force * imbalance_lever * sin
    friction += @drag
  }

  speed = after_friction(@speed + torque * @speed_per_torque, friction * @speed_per_torque)
  @angle = within_a_turn(@angle + (@speed + speed) * (tick / 2.0))
  @speed = speed
}

// Friction can stop the rotor and hold it, but can't turn it backward.
inline fn after_friction(speed: F64, loss: F64) -> F64 {
  if speed > loss { return speed - loss }

  speed - speed.clamp(-loss, loss)
}

inline fn within_a_turn(angle: F64) -> F64 {
  if angle.abs() < tau { return angle }

  angle - tau.copysign(angle)
}

// What the rectifier is given in this tick.
inline fn Machine.mains_volts(self) -> F64 {
  cut = @setup.cut else return @source_volts
  is_back = cut.back_tick is some(back_tick) and @ticks >= back_tick
  if @ticks < cut.off_tick or is_back { @source_volts } else { 0.0 }
}

fn Machine.charge_capacitor(edit self, inverter_amps: F64) {
  shortfall = @mains_volts() - @supply_volts
  rectifier_amps = (if shortfall > 0.0 { shortfall } else { 0.0 }) * (1.0 / supply_ohms)
  @supply_volts += (rectifier_amps - inverter_amps - controller_amps) * (tick / capacitance)
}
