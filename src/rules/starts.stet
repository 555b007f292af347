// The rule of a start.
part of bench

pub proof fn a_start_hands_over_or_fails(first: Bench, last: Bench, at: Int) {
  require has_tick(first, last, at), first.after(at).drive.sequencer.phase.is_starting()

  spec next = first.after(at + 1).drive.sequencer.phase
  claim first.drive.sequencer.ticks + at <= 17 * terms.second
  claim next.is_starting()
    or next is :spin_up
    or (last.drive.is_off() and last.drive.sequencer.outcome is :fault(_))

  find_tick(first, last, at)
  what_a_run_keeps(first, first.after(at))
  what_a_run_keeps(first.after(at + 1), last)
}
