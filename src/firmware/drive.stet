// The whole firmware. Its only input after the plan is one sample in each tick.
must not panic

// What's proved of a tick, by subject.
part proofs/tick, proofs/cycle, proofs/starts, proofs/imbalance, proofs/seizures
part proofs/cuts, proofs/brake

import ../board { Count, Gates, Sample }
import ./balance { BalanceMonitor }
import ./bearing { BearingMonitor }
import ./controller { Controller, Report }
import ./inverter
import ./mains { MainsMonitor }
import ./observer { LockDetector }
import ./sequencer { Fault, Plan, Sequencer, Signs }

// The drive switches off at these levels, which are inside the machine's limits.
const trip_amps = 10
const trip_supply = 58 * board.counts_per_volt

pub type Drive {
  pub readonly sequencer: Sequencer,
  pub readonly balance: BalanceMonitor = BalanceMonitor(),
  pub readonly bearing: BearingMonitor = BearingMonitor(),
  pub readonly mains: MainsMonitor = MainsMonitor(),
  lock: LockDetector = LockDetector(),
  pub readonly controller: Controller = Controller(),
}

pub fn Drive.new(plan: Plan) -> Drive { Drive { sequencer: Sequencer(plan) } }

pub fn Drive.is_off(self) -> Bool { @sequencer.phase is :off }

// The control interrupt. The controller senses the rotor, the supervision chooses the phase, and
// the controller acts on that.
//
// The `prove` and `spec` lines are never built. They have to stay here, since they match the state
// at those lines with the steps of `comes_in_steps`.
pub fn Drive.tick(edit self, sample: Sample) -> Gates {
  // Nothing overflows, for any samples in any order.
  claim never panics
  claim never allocates
  claim terminates

  // The rules in proofs/ all follow from this.
  claim comes_in_steps(old self, sample, self, result)

  if @is_off() { return :off }

  before = @sequencer.phase
  report = @controller.sense(before, sample)
  prove (@controller, report) == (old @controller).sensed(before, sample)
  self = @supervised(sample, report)
  if @is_off() { return :off }

  phase = @sequencer.phase
  if phase != before { @controller.begin_phase(phase) }
  spec ready = @controller
  duties = @controller.act(phase, @sequencer.target(), sample)
  prove (@controller, duties) == ready.acted(phase, @sequencer.target(), sample)
  :switching(duties)
}

// `supervise` on a copy. If `tick` had it inlined instead, the bench's proofs couldn't show that a
// tick returns.
pub fn Drive.supervised(self, sample: Sample, report: Report) -> Drive {
  claim never panics
  claim terminates

  var after = self
  after.supervise(sample, report)
  after
}

// Watches for trouble, and chooses the phase and the target. As long as those stay the same, the
// controller doesn't depend on this. So a copy of it can run ahead, if its reports are brought here
// in their order.
pub inline fn Drive.supervise(edit self, sample: Sample, report: Report) {
  (phase, rotor) = (@sequencer.phase, report.rotor)
  power = @mains.update(sample.supply)
  if power is :changing { @balance.pause() }
  if phase.is_observed { @balance.update(rotor.error, rotor.step(), rotor.speed) }
  if phase is :brake { @bearing.update(rotor.speed, @sequencer.brake) }

  is_locked = @lock.update(rotor)
  signs = Signs {
    trip: trip(sample, report),
    is_still: report.is_still,
    is_locked,
    is_unbalanced: @balance.is_unbalanced(),
    is_seized: @bearing.is_seized,
    mains: power,
    speed: rotor.speed,
    field_speed: report.field_speed,
  }

  // This test can't fail. It reminds the compiler which phase the bench's loop is built for.
  if @sequencer.phase == phase { @sequencer.advance(signs) }
}

inline fn trip(sample: Sample, report: Report) -> Fault? {
  if is_too_high(sample.a) or is_too_high(sample.b) or is_too_high(sample.c) { return :overcurrent }
  if sample.supply > trip_supply { return :overvoltage }
  if sample.supply < inverter.min_supply { return :undervoltage }
  if report.is_winding_open { return :open_winding }

  none
}

inline fn is_too_high(phase_current: Count) -> Bool {
  counts = trip_amps * board.counts_per_amp
  not (board.zero_amps_count - counts <= phase_current <= board.zero_amps_count + counts)
}

// Takes back the copy that ran ahead, once all of its reports have been supervised.
pub fn Drive.catch_up(edit self, ahead: Controller) { @controller = ahead }
