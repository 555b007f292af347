// The whole firmware. Its only input after the plan is one sample in each tick.
must not panic

part proofs/tick

import ../board { Count, Gates, Sample }
import ./balance { BalanceMonitor }
import ./bearing { BearingMonitor }
import ./controller { Controller, Report }
import ./datasheet
import ./inverter
import ./mains { MainsMonitor }
import ./observer { LockDetector }
import ./proofs/terms
import ./sequencer { Fault, Phase, Plan, Sequencer, Signs }

// The drive switches off at these levels, which are inside the machine's limits.
const trip_amps = 10
const trip_supply = 58 * board.counts_per_volt

pub type Drive {
  pub readonly sequencer: Sequencer,
  pub readonly balance: BalanceMonitor = BalanceMonitor(),
  pub readonly bearing: BearingMonitor = BearingMonitor(),
  pub readonly mains: MainsMonitor = MainsMonitor(),
  lock: LockDetector = LockDetector(),
  pub readonly controller: Controller = Controller(),
}

pub fn Drive.new(plan: Plan) -> Drive { Drive { sequencer: Sequencer(plan) } }

pub fn Drive.is_off(self) -> Bool { @sequencer.phase is :off }

// The control interrupt.
pub fn Drive.tick(edit self, sample: Sample) -> Gates {
  // Nothing overflows, for any samples in any order.
  claim never panics
  claim never allocates
  claim terminates
  claim (result is :off) == @is_off()
  claim @sequencer.plan == old @sequencer.plan
  claim if (old self).is_off() {
    self == old self
  } else {
    @sequencer.ticks == old @sequencer.ticks + 1
  }

  // A start ends in time, and either hands over or leaves a fault to report.
  claim if @sequencer.phase.is_starting() { @sequencer.ticks <= 17 * terms.second }
  claim if (old @sequencer.phase).is_starting() and not @sequencer.phase.is_starting() {
    @sequencer.phase is :spin_up or (result is :off and @sequencer.outcome is :fault(_))
  }

  // An imbalance that's been detected ends the driving in the same tick.
  claim if old @sequencer.phase is :spin_up | :hold and @balance.is_unbalanced() {
    @sequencer.phase is :brake | :off and @sequencer.outcome is not :completed
  }

  // One that's detected during the braking is reported too.
  claim if old @sequencer.phase is :brake and @balance.is_unbalanced() {
    @sequencer.outcome is not :completed
  }

  // A seizure that's detected during the braking is a fault, and nothing else is reported as one.
  claim if old @sequencer.phase is :brake and @bearing.is_seized { @sequencer.outcome is :fault(_) }
  claim if @sequencer.outcome is :fault(:seized) and old @sequencer.outcome is not :fault(:seized) {
    old @sequencer.phase is :brake and @bearing.is_seized
  }

  // No phase comes twice, and bad news is never taken back.
  claim Int(@sequencer.phase) >= Int(old @sequencer.phase)
  claim if old @sequencer.outcome is not :completed { @sequencer.outcome is not :completed }
  claim if old @sequencer.outcome is :fault(_) { @sequencer.outcome is :fault(_) }

  // A reading above 10 A or 58 V, or below 38 V, switches the drive off in the same tick.
  claim if not (old self).is_off() and not is_safe(sample) {
    result is :off and @sequencer.outcome is :fault(_)
  }

  // The brake asks for no braking current while the supply reads 55 V or more.
  claim if @sequencer.phase is :brake and sample.supply >= 55 * terms.volt {
    @controller.current_loop.demand.y >= 0
  }

  // While the supply reads under 42 V the motor isn't driven, and once the braking has taken the
  // driving current away, it never comes back.
  claim if @sequencer.phase.is_observed and terms.is_low(sample.supply) { not @is_driving_motor() }
  claim if Int(old @sequencer.phase) >= Int(Phase.brake) and not (old self).is_driving_motor() {
    not @is_driving_motor()
  }

  // 2.25 s of low readings end the driving, and nothing else is reported as `power_lost`.
  claim if not (old self).is_off() {
    @mains.low_ticks == mains.counted(old @mains.low_ticks, sample.supply)
  }

  claim if (old @sequencer.phase).is_driving() and @finds_power_lost(sample) {
    @sequencer.phase is :brake | :off
      and (@sequencer.outcome is :fault(_) or @sequencer.outcome is :unbalanced)
  }

  claim if @sequencer.outcome is :fault(:power_lost)
      and old @sequencer.outcome is not :fault(:power_lost) {
    @finds_power_lost(sample) and @sequencer.phase is :brake
  }

  // Only a cut, and the 5 s after it, excuse a hold that's 200 rpm short.
  claim if not (old self).is_off() {
    @mains.countdown == mains.counted_down(old @mains.countdown, sample.supply)
      and @mains.last_supply == sample.supply
  }

  claim if old @sequencer.phase is :hold
      and @is_short_by(200)
      and not (old @mains).is_disturbed(sample.supply) {
    @has_abandoned_the_cycle()
  }

  // Nothing excuses one that's 1,000 rpm short, or down to 1,500 rpm.
  claim if old @sequencer.phase is :hold and @is_far_too_slow() { @has_abandoned_the_cycle() }

  // A cycle that's going well is never asked to brake harder than its setting, even in a cut.
  claim if (old self).brakes_within_its_setting() { @brakes_within_its_setting() }

  claim if not (old self).is_off() { comes_in_steps(old self, sample, self, result) }

  if @is_off() { return :off }

  before = @sequencer.phase
  report = @controller.sense(before, sample)
  prove (@controller, report) == (old @controller).sensed(before, sample)
  proof supervision_ignores_the_controller(old self, @controller, sample, report)

  // With `supervise` inlined here, the bench's proofs couldn't show that a tick returns.
  self = @supervised(sample, report)
  if @is_off() { return :off }

  phase = @sequencer.phase
  spec sensed = @controller
  if phase != before { @controller.begin_phase(phase) }
  spec ready = @controller
  prove ready == if phase == before { sensed } else { sensed.begun(phase) }
  duties = @controller.act(phase, @sequencer.target(), sample)
  prove (@controller, duties) == ready.acted(phase, @sequencer.target(), sample)
  :switching(duties)
}

pub spec fn is_safe(sample: Sample) -> Bool {
  (sample.a - 2048).abs() <= 1280
    and (sample.b - 2048).abs() <= 1280
    and (sample.c - 2048).abs() <= 1280
    and 38 * terms.volt <= sample.supply <= 58 * terms.volt
}

// Whether the current loop is asked for a forward torque.
pub spec fn Drive.is_driving_motor(self) -> Bool { @controller.current_loop.demand.y > 0 }

pub spec fn Drive.is_braking_motor(self) -> Bool { @controller.current_loop.demand.y < 0 }

// Once the braking has begun, the setting is the share of 3.5 A that the current loop may be asked
// for.
pub spec fn Drive.brakes_within_its_setting(self) -> Bool {
  if @sequencer.phase is :brake | :blind_brake | :settle and @sequencer.outcome is :completed {
    -@controller.current_loop.demand.y * 1000 <= 35 * @sequencer.plan.brake * 65_536
  } else {
    true
  }
}

// Whether the observer's estimate is more than `missing` rpm under the plan's speed.
pub spec fn Drive.is_short_by(self, missing: Int) -> Bool {
  @controller.observer.speed < (@sequencer.plan.rpm - missing) * datasheet.rpm
}

pub spec fn Drive.is_far_too_slow(self) -> Bool {
  @is_short_by(1000) or @controller.observer.speed <= 1500 * datasheet.rpm
}

pub spec fn Drive.has_abandoned_the_cycle(self) -> Bool {
  @sequencer.phase is :brake | :off and @sequencer.outcome is not :completed
}

// Whether `sample`, which this drive has just taken, completes 2.25 s of low readings.
spec fn Drive.finds_power_lost(self, sample: Sample) -> Bool {
  terms.is_low(sample.supply) and @mains.low_ticks == terms.long_cut
}

// Watches for trouble, and chooses the phase and the target. As long as those stay the same, the
// controller doesn't depend on this. So a copy of it can run ahead, if its reports are brought here
// in their order.
pub inline fn Drive.supervise(edit self, sample: Sample, report: Report) {
  (phase, rotor) = (@sequencer.phase, report.rotor)
  power = @mains.update(sample.supply)
  if power is :changing { @balance.pause() }
  if phase.is_observed { @balance.update(rotor.error, rotor.step(), rotor.speed) }
  if phase is :brake { @bearing.update(rotor.speed, @sequencer.brake) }

  is_locked = @lock.update(rotor)
  signs = Signs {
    trip: trip(sample, report),
    is_still: report.is_still,
    is_locked,
    is_unbalanced: @balance.is_unbalanced(),
    is_seized: @bearing.is_seized,
    mains: power,
    speed: rotor.speed,
    field_speed: report.field_speed,
  }

  // This test can't fail. It reminds the compiler which phase the bench's loop is built for.
  if @sequencer.phase == phase { @sequencer.advance(signs) }
}

// Takes back the copy that ran ahead, once all of its reports have been supervised.
pub fn Drive.catch_up(edit self, ahead: Controller) { @controller = ahead }

pub fn Drive.supervised(self, sample: Sample, report: Report) -> Drive {
  claim never panics
  claim terminates

  var after = self
  after.supervise(sample, report)
  after
}

// Whether the reading `supply`, after the reading `earlier`, leaves no need to feed the drive.
pub spec fn needs_no_feeding(earlier: Count, supply: Count) -> Bool {
  supply >= 41 * terms.volt or terms.is_leap(earlier, supply)
}

// In two ticks of a spin-up or a hold, the braking that feeds the drive stops, and stays stopped.
pub proof fn the_feeding_stops(drive: Drive, earlier: Sample, sample: Sample) {
  spec before = drive.ticked(earlier).0
  spec next = before.ticked(sample).0

  require before.sequencer.phase.is_driving(), next.sequencer.phase.is_driving()
  require terms.is_low(earlier.supply) or not before.is_braking_motor()
  require needs_no_feeding(earlier.supply, sample.supply)

  claim not next.is_braking_motor()
}

// Whether the two are the same but for the operator's setting of the brake.
pub spec fn Drive.is_like(self, other: Drive) -> Bool {
  @sequencer.is_like(other.sequencer) and self == Drive { ..other, sequencer: @sequencer }
}

// The setting makes no difference to a tick, unless the cycle is being braked and going well.
pub proof fn the_setting_only_softens(drive: Drive, other: Drive, sample: Sample) {
  spec next = drive.ticked(sample)

  require drive.is_like(other)
  require not drive.sequencer.is_braking_normally(), not next.0.sequencer.is_braking_normally()

  claim next.0.is_like(other.ticked(sample).0) and next.1 == other.ticked(sample).1

  (sensed, report) = drive.controller.sensed(drive.sequencer.phase, sample)
  supervision_ignores_the_setting(drive, other, sample, report)
  (behind, beside) = (drive.supervised(sample, report), other.supervised(sample, report))
  prove not behind.sequencer.is_braking_normally()
  prove behind.is_like(beside)
  if not drive.is_off() and not behind.is_off() {
    phase = behind.sequencer.phase
    ready = if phase == drive.sequencer.phase { sensed } else { sensed.begun(phase) }
    controller.only_braking_uses_the_strength(
      ready,
      phase,
      behind.sequencer.target(),
      beside.sequencer.target(),
      sample,
    )
  }
}

proof fn supervision_ignores_the_setting(
  drive: Drive,
  other: Drive,
  sample: Sample,
  report: Report,
) {
  require drive.is_like(other), not drive.sequencer.is_braking_normally()
  claim drive.supervised(sample, report).is_like(other.supervised(sample, report))
}

inline fn trip(sample: Sample, report: Report) -> Fault? {
  if is_too_high(sample.a) or is_too_high(sample.b) or is_too_high(sample.c) { return :overcurrent }
  if sample.supply > trip_supply { return :overvoltage }
  if sample.supply < inverter.min_supply { return :undervoltage }
  if report.is_winding_open { return :open_winding }

  none
}

inline fn is_too_high(phase_current: Count) -> Bool {
  counts = trip_amps * board.counts_per_amp
  not (board.zero_amps_count - counts <= phase_current <= board.zero_amps_count + counts)
}
