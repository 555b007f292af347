// The rules of an unbalanced load.
part of bench

pub proof fn an_imbalance_is_answered(first: Bench, last: Bench, at: Int) {
  spec next = first.after(at + 1).drive

  require has_tick(first, last, at), first.after(at).drive.sequencer.phase is :spin_up | :hold
  require next.balance.is_unbalanced()

  claim next.sequencer.phase is :brake | :off
  claim last.drive.sequencer.phase is :brake | :blind_brake | :settle | :off
  claim last.drive.sequencer.outcome is not :completed

  find_tick(first, last, at)
  what_a_run_keeps(first.after(at + 1), last)
}

pub proof fn an_imbalance_while_braking_is_reported(first: Bench, last: Bench, at: Int) {
  require has_tick(first, last, at), first.after(at).drive.sequencer.phase is :brake
  require first.after(at + 1).drive.balance.is_unbalanced()
  claim last.drive.sequencer.outcome is not :completed

  find_tick(first, last, at)
  what_a_run_keeps(first.after(at + 1), last)
}
