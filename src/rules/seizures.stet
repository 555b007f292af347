// The rules of a bearing that seizes during the braking.
part of bench

// Whether the tick `at` from here is in the brake phase, and its monitor signals.
spec fn Bench.signals_a_seizure(self, at: Int) -> Bool {
  @after(at).drive.sequencer.phase is :brake and @after(at + 1).drive.bearing.is_seized
}

pub proof fn a_seizure_ends_in_a_fault(first: Bench, last: Bench, at: Int) {
  require has_tick(first, last, at), first.signals_a_seizure(at)
  claim last.drive.sequencer.outcome is :fault(_)

  find_tick(first, last, at)
  what_a_run_keeps(first.after(at + 1), last)
}

pub proof fn nothing_else_is_reported_as_seized(first: Bench, ticks: Int) {
  require first.drive.sequencer.outcome is :completed
  require every at in 0..ticks { not first.signals_a_seizure(at) }
  claim first.after(ticks).drive.sequencer.outcome is not :fault(:seized)

  if ticks > 0 { nothing_else_is_reported_as_seized(first, ticks - 1) }
}
