// What holds of every tick, and the readings that switch the drive off.
part of drive

// Whether no current reads above 10 A, and the supply reads from 38 V to 58 V.
pub spec fn is_safe(sample: Sample) -> Bool {
  (sample.a - 2048).abs() <= 1280
    and (sample.b - 2048).abs() <= 1280
    and (sample.c - 2048).abs() <= 1280
    and 38 * terms.volt <= sample.supply <= 58 * terms.volt
}

// Whether the current loop is asked for a forward torque.
pub spec fn Drive.is_driving_motor(self) -> Bool { @controller.current_loop.demand.y > 0 }

pub spec fn Drive.is_braking_motor(self) -> Bool { @controller.current_loop.demand.y < 0 }

pub spec fn Drive.has_abandoned_the_cycle(self) -> Bool {
  @sequencer.phase is :brake | :off and @sequencer.outcome is not :completed
}

pub proof fn a_cycle_only_goes_forward(drive: Drive, sample: Sample) {
  spec next = drive.ticked(sample).0
  spec gates = drive.ticked(sample).1
  spec (was, now) = (drive.sequencer, next.sequencer)

  claim now.plan == was.plan
  claim (gates is :off) == next.is_off()
  claim if drive.is_off() { next == drive } else { now.ticks == was.ticks + 1 }

  // No phase comes twice, and bad news is never taken back.
  claim Int(now.phase) >= Int(was.phase)
  claim if was.outcome is not :completed { now.outcome is not :completed }
  claim if was.outcome is :fault(_) { now.outcome is :fault(_) }

  // Once the braking has taken the driving current away, it never comes back.
  claim if Int(was.phase) >= Int(Phase.brake) and not drive.is_driving_motor() {
    not next.is_driving_motor()
  }
}

pub proof fn a_bad_reading_switches_off(drive: Drive, sample: Sample) {
  require not drive.is_off(), not is_safe(sample)

  spec next = drive.ticked(sample).0
  spec gates = drive.ticked(sample).1
  claim gates is :off and next.sequencer.outcome is :fault(_)
}
