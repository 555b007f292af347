// What a tick does in a start.
part of drive

pub proof fn a_start_ends_in_time(drive: Drive, sample: Sample) {
  spec next = drive.ticked(sample).0
  spec gates = drive.ticked(sample).1
  spec now = next.sequencer

  claim if now.phase.is_starting() { now.ticks <= 17 * terms.second }

  // It either hands over or leaves a fault to report.
  claim if drive.sequencer.phase.is_starting() and not now.phase.is_starting() {
    now.phase is :spin_up or (gates is :off and now.outcome is :fault(_))
  }
}
