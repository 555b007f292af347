// What the rules in this folder share. Each is about a whole run, from `first` to `last`, and
// `run_to_end` claims to make such a run. They build on the tick's rules in firmware/proofs/.
part of bench

import ../firmware/proofs/terms

// Whether the run has a tick that takes it from `first.after(at)` to `first.after(at + 1)`.
spec fn has_tick(first: Bench, last: Bench, at: Int) -> Bool {
  first.leads_to(last) and 0 <= at < last.machine.ticks - first.machine.ticks
}

// What the firmware is given in the tick `at` from here.
spec fn Bench.sample_at(self, at: Int) -> Sample { @after(at).machine.next_sample() }

// What's true of any two points in a run.
spec fn Bench.may_become(self, later: Bench) -> Bool {
  (now, then) = (@drive.sequencer, later.drive.sequencer)
  then.plan == now.plan
    and then.ticks - now.ticks == later.machine.ticks - @machine.ticks
    and Int(then.phase) >= Int(now.phase)
    and (now.outcome is :completed or then.outcome is not :completed)
    and (now.outcome is not :fault(_) or then.outcome is :fault(_))
    and (Int(now.phase) < Int(Phase.brake)
      or @drive.is_driving_motor()
      or not later.drive.is_driving_motor())
    and (now.phase is not :off or identical(later, self))
    and (@extremes.are_within_limits() or not later.extremes.are_within_limits())
}

proof fn no_ticks_lead_here(bench: Bench) { claim bench.leads_to(bench) }

proof fn one_tick_leads_on(bench: Bench, next: Bench) {
  require not bench.drive.is_off(), bench.machine.ticks < max_ticks
  require identical(next, bench.ticked())
  claim bench.leads_to(next)
}

proof fn runs_join(first: Bench, middle: Bench, last: Bench) {
  about first.leads_to(middle), middle.leads_to(last)
  claim if first.leads_to(middle) and middle.leads_to(last) { first.leads_to(last) }

  if first.leads_to(middle) and middle.leads_to(last) {
    ticks_add_up(
      first,
      middle.machine.ticks - first.machine.ticks,
      last.machine.ticks - middle.machine.ticks,
    )
  }
}

proof fn ticks_add_up(bench: Bench, some_ticks: Int, more: Int) {
  require some_ticks >= 0, more >= 0
  claim identical(bench.after(some_ticks).after(more), bench.after(some_ticks + more))

  if more > 0 { ticks_add_up(bench, some_ticks, more - 1) }
}

// Names the states on either side of the tick `at`, and joins them to the run's two ends.
proof fn find_tick(first: Bench, last: Bench, at: Int) {
  require has_tick(first, last, at)

  spec before = first.after(at)
  spec next = first.after(at + 1)
  claim not before.drive.is_off() and before.machine.ticks < max_ticks
  claim identical(next, before.ticked())
  claim before.machine.ticks == first.machine.ticks + at
  claim first.leads_to(before) and next.leads_to(last)

  total = last.machine.ticks - first.machine.ticks
  prove identical(last, first.after(total))
  ticks_add_up(first, at + 1, total - at - 1)
  no_more_ticks_than_asked(first, at)
}

proof fn no_more_ticks_than_asked(bench: Bench, ticks: Int) {
  require ticks >= 0
  claim bench.after(ticks).machine.ticks <= bench.machine.ticks + ticks

  if ticks > 0 { no_more_ticks_than_asked(bench, ticks - 1) }
}

proof fn what_a_run_keeps(first: Bench, last: Bench) {
  require first.leads_to(last)
  claim first.may_become(last)

  what_ticks_keep(first, last.machine.ticks - first.machine.ticks)
}

proof fn what_ticks_keep(bench: Bench, ticks: Int) {
  claim bench.may_become(bench.after(ticks))

  if ticks > 0 {
    what_ticks_keep(bench, ticks - 1)
    drive.a_cycle_only_goes_forward(bench.after(ticks - 1).drive, bench.sample_at(ticks - 1))
  }
}
