// A tick as claims see it, and why its controller may run ahead of its supervision.
part of drive

import ../sequencer { Phase }
import ./terms

// `tick` on a copy, so that claims can name its result.
pub fn Drive.ticked(self, sample: Sample) -> (Drive, Gates) {
  claim comes_in_steps(self, sample, result.0, result.1)
  claim never panics
  claim terminates

  var after = self
  gates = after.tick(sample)
  (after, gates)
}

// Whether `after` and `gates` are just what the steps of a tick make of `before` and `sample`.
spec fn comes_in_steps(before: Drive, sample: Sample, after: Drive, gates: Gates) -> Bool {
  if before.is_off() { return after == before and gates is :off }

  (sensed, report) = before.controller.sensed(before.sequencer.phase, sample)
  behind = before.supervised(sample, report)
  if behind.is_off() {
    return after == behind.with_controller(sensed) and gates is :off
  }

  if sample.supply < inverter.min_supply { return false }

  phase = behind.sequencer.phase
  ready = if phase == before.sequencer.phase { sensed } else { sensed.begun(phase) }
  (acted, duties) = ready.acted(phase, behind.sequencer.target(), sample)
  after == behind.with_controller(acted) and gates == :switching(duties)
}

pub spec fn Drive.with_controller(self, controller: Controller) -> Drive {
  Drive { ..self, controller }
}

// Whether the controller has the same job in both.
pub spec fn Drive.has_the_orders_of(self, other: Drive) -> Bool {
  @sequencer.phase == other.sequencer.phase and @sequencer.target() == other.sequencer.target()
}

// If that job stays the same, a step of the controller and its supervision make up a whole tick,
// whatever controller was left behind in the drive.
pub proof fn running_ahead_changes_nothing(drive: Drive, ahead: Controller, sample: Sample) {
  require not drive.is_off(), sample.supply >= inverter.min_supply

  spec step = ahead.step(drive.sequencer.phase, drive.sequencer.target(), sample)
  spec behind = drive.supervised(sample, step.report)
  claim if behind.has_the_orders_of(drive) {
    drive.with_controller(ahead).ticked(sample)
      == (behind.with_controller(step.after), :switching(step.duties))
  }

  // The tick supervises with `ahead` in the drive, and `behind` without it.
  supervision_ignores_the_controller(drive, ahead, sample, step.report)
}

proof fn supervision_ignores_the_controller(
  drive: Drive,
  other: Controller,
  sample: Sample,
  report: Report,
) {
  claim drive.with_controller(other).supervised(sample, report)
    == drive.supervised(sample, report).with_controller(other)
}
