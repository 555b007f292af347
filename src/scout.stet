// Runs a copy of the firmware's controller against a forecast of the machine, and logs each tick.
// It assumes that the phase and the target won't change. Nothing that it says counts until the
// bench has checked it.
import ./board { Duties, Sample }
import ./firmware/angles { max_speed }
import ./firmware/back_emf { max_axis_emf }
import ./firmware/controller { Controller, Report, Step }
import ./firmware/drive { Drive }
import ./firmware/inverter
import ./firmware/observer { Sighting, max_error, max_estimate }
import ./firmware/sequencer { Phase, Target }
import ./machine { Forecast, Machine, Noise, Offsets, Rates, Counts, to_sample }

pub const block_ticks = 1024

// These are the firmware's own types, in as few bytes as will hold them.
type ShortDuty = u16 where it <= board.pwm_period
type ShortSpeed = i32 where -max_speed <= it <= max_speed
type ShortEstimate = i32 where -max_estimate <= it <= max_estimate
type ShortError = i32 where -max_error <= it <= max_error
type ShortEmf = i32 where -max_axis_emf <= it <= max_axis_emf

// A tick's sample, report and duties.
pub type Entry {
  pub readonly counts: Counts = [0; 4],
  duties: [ShortDuty; 3] = [0; 3],
  is_still: Bool = false,
  is_winding_open: Bool = false,
  field_speed: ShortSpeed = 0,
  angle: u32 = 0,
  speed: ShortEstimate = 0,
  error: ShortError = 0,
  noisy_emf_d: ShortEmf = 0,
  emf_q: ShortEmf = 0,
}

inline fn Entry.put_report(edit self, phase: Phase, report: Report) {
  claim @report(phase) == if phase.is_observed { Report { rotor: report.rotor } } else { report }

  @angle = u32(report.rotor.angle)
  @speed = i32(report.rotor.speed)
  @error = i32(report.rotor.error)
  @noisy_emf_d = i32(report.rotor.noisy_emf_d)
  @emf_q = i32(report.rotor.emf_q)
  if phase.is_observed { return }

  @field_speed = i32(report.field_speed)
  @is_still = report.is_still
  @is_winding_open = report.is_winding_open
}

pub inline fn Entry.report(self, phase: Phase) -> Report {
  rotor = Sighting {
    angle: @angle,
    speed: @speed,
    error: @error,
    noisy_emf_d: @noisy_emf_d,
    emf_q: @emf_q,
  }

  if phase.is_observed { return Report { rotor } }

  Report {
    rotor,
    field_speed: @field_speed,
    is_still: @is_still,
    is_winding_open: @is_winding_open,
  }
}

inline fn Entry.put_duties(edit self, duties: Duties) {
  @duties = [u16(duties.a), u16(duties.b), u16(duties.c)]
}

pub inline fn Entry.new_duties(self) -> Duties {
  Duties { a: @duties[0], b: @duties[1], c: @duties[2] }
}

// Whether this is just what the controller `before` makes of the entry's sample.
pub spec fn Entry.is_step(
  self,
  before: Controller,
  after: Controller,
  phase: Phase,
  target: Target,
) -> Bool {
  opaque

  sample = to_sample(@counts)
  sample.supply >= inverter.min_supply
    and before.step(phase, target, sample)
      == Step { after, report: @report(phase), duties: @new_duties() }
}

pub type Block {
  pub readonly offsets: [Offsets; block_ticks] = [[0.0; 4]; block_ticks],
  pub readonly noise_after: Noise? = none,
  pub readonly halfways: [F64; block_ticks] = [0.0; block_ticks],
  pub readonly entries: [Entry; block_ticks] = [Entry {}; block_ticks],
  pub readonly controller: Controller? = none,  // after the last tick, if the scout got that far
  pub readonly history: ProofOnly<List<Controller>> = proof_only([]),  // before and after each tick
}

// Whether the block has the noise that a machine would draw, starting from `first`.
pub spec fn Block.has_noise(self, first: Noise) -> Bool {
  @noise_after == first.after(block_ticks)
    and every at in 0..block_ticks { identical(@offsets[at], first.after(at).drawn().1) }
}

// Whether a finished log is what the controller `first` makes of its samples, and nothing else.
pub spec fn Block.has_log(self, first: Controller, phase: Phase, target: Target) -> Bool {
  if @controller is some(last) {
    @history.size == block_ticks + 1
      and @history[0] == first
      and @history[block_ticks] == last
      and every at in 0..block_ticks {
        @entries[at].is_step(@history[at], @history[at + 1], phase, target)
      }
  } else {
    true
  }
}

// It's built in its box, since a copy on the stack would stay in memory too.
pub fn Block.boxed() -> Box<Block> { Box.of(Block {}) }

// Puts in the noise for the next block of ticks.
pub simd fn Block.prepare(edit self, edit noise: Noise) {
  claim never allocates
  claim @has_noise(old noise) and @noise_after == noise

  var source = noise
  for edit offsets in @offsets { offsets = source.next() }

  (noise, @noise_after) = (source, source)
}

pub type Scout {
  pub readonly controller: Controller,
  forecast: Forecast,
  rates: Rates,
  pub readonly phase: Phase,
  pub readonly target: Target,
}

pub fn Scout.starting_from(drive: Drive, motor: Machine) -> Scout? {
  (forecast, rates) = try motor.forecast()
  Scout {
    controller: drive.controller,
    forecast,
    rates,
    phase: drive.sequencer.phase,
    target: drive.sequencer.target(),
  }
}

// Fills a block that has been prepared.
pub fn Scout.run(edit self, edit block: Block) {
  claim never allocates
  claim @phase == old @phase and @target == old @target
  claim identical(block.offsets, old block.offsets) and block.noise_after == old block.noise_after

  // The forecast only chooses the samples. Nothing else of it reaches the controller or its log.
  claim block.has_log(old @controller, @phase, @target)
  claim if block.controller is some(last) { @controller == last }

  match @phase {
    :spin_up => @run_spinning_up(edit block)
    :hold => @run_holding(edit block)
    :brake => @run_braking(edit block)
    :park | :align | :blind_start | :blind_brake | :settle => @run_blind(edit block)
    :off => block.controller = none
  }
}

// The long phases each get a loop that has only their own code in it.
simd fn Scout.run_spinning_up(edit self, edit block: Block) { @run_in(:spin_up, edit block) }

simd fn Scout.run_holding(edit self, edit block: Block) { @run_in(:hold, edit block) }

simd fn Scout.run_braking(edit self, edit block: Block) { @run_in(:brake, edit block) }

simd fn Scout.run_blind(edit self, edit block: Block) { @run_in(@phase, edit block) }

inline fn Scout.run_in(edit self, phase: Phase, edit block: Block) {
  claim block.has_log(old @controller, phase, @target)
  claim if block.controller is some(last) { @controller == last }

  block.controller = none

  // These copies keep the loop away from cache lines that the other core writes to.
  var control = @controller, forecast = @forecast
  rates = copy @rates
  target = @target
  var counts = forecast.read(block.offsets[0])
  spec var history: List<Controller> = [control]
  for at in 0..block_ticks {
    invariant history.size == at + 1
    invariant history[at] == control

    // Each entry so far takes one controller in the history to the next.
    invariant every done in 0..at {
      block.entries[done].is_step(history[done], history[done + 1], phase, target)
    }

    edit entry = block.entries[at]
    entry.counts = counts
    sample = to_sample(entry.counts)
    if sample.supply < inverter.min_supply { return }

    // Duties take effect a tick late, so the forecast and the controller can take turns, and one
    // has work to do while the other waits for a result. This order was the quickest of those
    // tried.
    heading = forecast.heading()
    block.halfways[at] = heading.halfway
    spec before = control
    report = control.sense(phase, sample)
    spec between = control
    prove (between, report) == before.sensed(phase, sample)
    entry.put_report(phase, report)

    amps = forecast.drive_windings(heading, rates)
    counts = forecast.read(block.offsets[(at + 1) % block_ticks])  // The last of these isn't used.
    forecast.turn_rotor(heading, amps, rates)

    duties = control.act(phase, target, sample)
    entry.put_duties(duties)
    forecast.load(duties, rates)
    prove (control, duties) == between.acted(phase, target, sample)
    spec history += [control]
  }

  (@controller, @forecast) = (control, forecast)
  block.controller = control
  block.history = proof_only(history)
}
