// A claim can't call a method that edits its value. So these do the controller's work on a copy,
// for claims to name. The command never runs them.
part of controller

pub fn Controller.sensed(self, phase: Phase, sample: Sample) -> (Controller, Report) {
  claim result.1.rotor.angle == result.0.observer.angle
  claim result.1.rotor.speed == result.0.observer.speed
  claim if phase.is_observed { result.1 == Report { rotor: result.1.rotor } }
  claim never panics
  claim terminates

  var after = self
  report = after.sense(phase, sample)
  (after, report)
}

pub fn Controller.begun(self, phase: Phase) -> Controller {
  claim never panics
  claim terminates

  var after = self
  after.begin_phase(phase)
  after
}

pub fn Controller.acted(
  self,
  phase: Phase,
  target: Target,
  sample: Sample,
) -> (Controller, Duties) {
  require sample.supply >= inverter.min_supply
  claim if phase.is_observed { result.0.observer == @observer }
  claim if phase is :brake {
    -result.0.current_loop.demand.y <= torque.braking_amps(target.brake)
  }

  claim never panics
  claim terminates

  var after = self
  duties = after.act(phase, target, sample)
  (after, duties)
}

// All that a controller does in a tick that doesn't change the phase.
pub data Step { after: Controller, report: Report, duties: Duties }

pub fn Controller.step(self, phase: Phase, target: Target, sample: Sample) -> Step {
  require sample.supply >= inverter.min_supply
  claim never panics
  claim terminates
  claim result.report == @sensed(phase, sample).1
  claim (result.after, result.duties) == @sensed(phase, sample).0.acted(phase, target, sample)
  claim if phase.is_observed {
    result.report == Report { rotor: result.report.rotor }
      and result.report.rotor.angle == result.after.observer.angle
      and result.report.rotor.speed == result.after.observer.speed
  }

  (between, report) = @sensed(phase, sample)
  (after, duties) = between.acted(phase, target, sample)
  Step { after, report, duties }
}

pub proof fn only_braking_uses_the_strength(
  controller: Controller,
  phase: Phase,
  target: Target,
  other: Target,
  sample: Sample,
) {
  require sample.supply >= inverter.min_supply, target.rpm == other.rpm
  require target.brake == other.brake or phase is not :brake | :blind_brake
  claim controller.acted(phase, target, sample) == controller.acted(phase, other, sample)
}
