// What a tick does when the detector signals an imbalance.
part of drive

pub proof fn an_imbalance_is_answered_at_once(drive: Drive, sample: Sample) {
  spec next = drive.ticked(sample).0

  require next.balance.is_unbalanced()

  claim if drive.sequencer.phase is :spin_up | :hold { next.has_abandoned_the_cycle() }
  claim if drive.sequencer.phase is :brake { next.sequencer.outcome is not :completed }
}
