// The rules of every cycle: what the firmware is told, how long it may take, and its limits.
part of bench

pub proof fn the_firmware_is_given_only_samples(first: Bench, last: Bench, at: Int) {
  require has_tick(first, last, at)

  spec before = first.after(at)
  claim first.after(at + 1).drive == before.drive.ticked(before.machine.next_sample()).0

  find_tick(first, last, at)
}

pub proof fn a_bad_reading_ends_the_run(first: Bench, last: Bench, at: Int) {
  require has_tick(first, last, at), not drive.is_safe(first.after(at).machine.next_sample())
  claim last.machine.ticks == first.machine.ticks + at + 1
  claim last.drive.is_off() and last.drive.sequencer.outcome is :fault(_)

  find_tick(first, last, at)
  what_a_run_keeps(first.after(at + 1), last)
}

pub proof fn a_cycle_keeps_its_deadline(plan: Plan, setup: Setup, last: Bench) {
  require Bench(plan, setup).leads_to(last)
  claim last.machine.ticks <= plan.hold_ticks + 400 * terms.second

  what_a_run_keeps(Bench(plan, setup), last)
}

// A run is only reported to have kept the limits if each of its ticks did.
pub proof fn no_broken_limit_is_missed(first: Bench, last: Bench, at: Int) {
  require has_tick(first, last, at), last.extremes.are_within_limits()
  claim first.after(at + 1).is_within_limits()

  find_tick(first, last, at)
  what_a_run_keeps(first.after(at + 1), last)
}
