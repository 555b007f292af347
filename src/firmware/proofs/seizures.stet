// What a tick does when the bearing's monitor signals a seizure.
part of drive

pub proof fn a_seizure_is_a_fault(drive: Drive, sample: Sample) {
  spec next = drive.ticked(sample).0
  spec (was, now) = (drive.sequencer, next.sequencer)

  claim if was.phase is :brake and next.bearing.is_seized { now.outcome is :fault(_) }

  // Nothing else is reported as one.
  claim if now.outcome is :fault(:seized) and was.outcome is not :fault(:seized) {
    was.phase is :brake and next.bearing.is_seized
  }
}
