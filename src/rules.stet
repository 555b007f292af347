// The rules of a whole run, from `first` to `last`. `run_to_end` claims to make such a run.
part of bench

// Whether the run has a tick that takes it from `first.after(at)` to `first.after(at + 1)`.
spec fn has_tick(first: Bench, last: Bench, at: Int) -> Bool {
  first.leads_to(last) and 0 <= at < last.machine.ticks - first.machine.ticks
}

pub proof fn the_firmware_is_given_only_samples(first: Bench, last: Bench, at: Int) {
  require has_tick(first, last, at)

  spec before = first.after(at)
  claim first.after(at + 1).drive == before.drive.ticked(before.machine.next_sample()).0

  find_tick(first, last, at)
}

pub proof fn a_bad_reading_ends_the_run(first: Bench, last: Bench, at: Int) {
  require has_tick(first, last, at), not drive.is_safe(first.after(at).machine.next_sample())
  claim last.machine.ticks == first.machine.ticks + at + 1
  claim last.drive.is_off() and last.drive.sequencer.outcome is :fault(_)

  find_tick(first, last, at)
  what_a_run_keeps(first.after(at + 1), last)
}

pub proof fn a_start_hands_over_or_fails(first: Bench, last: Bench, at: Int) {
  require has_tick(first, last, at), first.after(at).drive.sequencer.phase.is_starting()

  spec next = first.after(at + 1).drive.sequencer.phase
  claim first.drive.sequencer.ticks + at <= 17 * terms.second
  claim next.is_starting()
    or next is :spin_up
    or (last.drive.is_off() and last.drive.sequencer.outcome is :fault(_))

  find_tick(first, last, at)
  what_a_run_keeps(first, first.after(at))
  what_a_run_keeps(first.after(at + 1), last)
}

pub proof fn an_imbalance_is_answered(first: Bench, last: Bench, at: Int) {
  spec next = first.after(at + 1).drive

  require has_tick(first, last, at), first.after(at).drive.sequencer.phase is :spin_up | :hold
  require next.balance.is_unbalanced()

  claim next.sequencer.phase is :brake | :off
  claim last.drive.sequencer.phase is :brake | :blind_brake | :settle | :off
  claim last.drive.sequencer.outcome is not :completed

  find_tick(first, last, at)
  what_a_run_keeps(first.after(at + 1), last)
}

pub proof fn an_imbalance_while_braking_is_reported(first: Bench, last: Bench, at: Int) {
  require has_tick(first, last, at), first.after(at).drive.sequencer.phase is :brake
  require first.after(at + 1).drive.balance.is_unbalanced()
  claim last.drive.sequencer.outcome is not :completed

  find_tick(first, last, at)
  what_a_run_keeps(first.after(at + 1), last)
}

pub proof fn a_seizure_ends_in_a_fault(first: Bench, last: Bench, at: Int) {
  require has_tick(first, last, at), first.signals_a_seizure(at)
  claim last.drive.sequencer.outcome is :fault(_)

  find_tick(first, last, at)
  what_a_run_keeps(first.after(at + 1), last)
}

pub proof fn nothing_else_is_reported_as_seized(first: Bench, ticks: Int) {
  require first.drive.sequencer.outcome is :completed
  require every at in 0..ticks { not first.signals_a_seizure(at) }
  claim first.after(ticks).drive.sequencer.outcome is not :fault(:seized)

  if ticks > 0 { nothing_else_is_reported_as_seized(first, ticks - 1) }
}

// Whether the tick `at` from here is in the brake phase, and its monitor signals.
spec fn Bench.signals_a_seizure(self, at: Int) -> Bool {
  @after(at).drive.sequencer.phase is :brake and @after(at + 1).drive.bearing.is_seized
}

// The supply's reading in the tick `at` from here.
spec fn Bench.supply_at(self, at: Int) -> Int { @after(at).machine.next_sample().supply }

// Whether there are `count` readings up to the tick `at`, and all of them are low.
spec fn Bench.reads_only_low(self, at: Int, count: Int) -> Bool {
  count <= at + 1 and every tick in at - count + 1..=at { terms.is_low(@supply_at(tick)) }
}

// The same, but none of them is low.
spec fn Bench.never_reads_low(self, at: Int, count: Int) -> Bool {
  count <= at + 1 and every tick in at - count + 1..=at { not terms.is_low(@supply_at(tick)) }
}

// The tick `at` is in the spin-up or the hold, and it's the last of 2.25 s of low readings.
pub proof fn a_long_cut_ends_the_driving(first: Bench, last: Bench, at: Int) {
  require has_tick(first, last, at), first.after(at).drive.sequencer.phase.is_driving()
  require first.reads_only_low(at, terms.long_cut)
  claim first.after(at + 1).drive.sequencer.phase is :brake | :off
  claim last.drive.sequencer.outcome is not :completed

  low_readings_are_counted(first, last, at, terms.long_cut)
  find_tick(first, last, at)
  what_a_run_keeps(first.after(at + 1), last)
}

// The tick `at` gives the cycle up for a cut.
spec fn Bench.gives_up(self, at: Int) -> Bool {
  @after(at).drive.sequencer.outcome is not :fault(:power_lost)
    and @after(at + 1).drive.sequencer.outcome is :fault(:power_lost)
}

// A supply that has read 43 V in the last 2.25 s is never given up on.
pub proof fn a_short_cut_is_not_given_up_for(first: Bench, last: Bench, at: Int, restored: Int) {
  require has_tick(first, last, at), 0 <= restored <= at, at - restored < terms.long_cut
  require terms.is_restored(first.supply_at(restored))
  claim not first.gives_up(at)

  a_restored_supply_starts_the_count_again(first, last, at, restored)
  find_tick(first, last, at)
}

// `last` may be any later point of the run.
pub proof fn a_cycle_that_is_given_up_is_never_driven_again(first: Bench, last: Bench, at: Int) {
  require has_tick(first, last, at), first.gives_up(at)
  claim not last.drive.is_driving_motor()
  claim last.drive.sequencer.phase is :brake | :blind_brake | :settle | :off
  claim last.drive.sequencer.outcome is :fault(_)

  find_tick(first, last, at)
  what_a_run_keeps(first.after(at + 1), last)
}

// The tick `low` reads under 42 V. It and the later tick `at` are in the spin-up or the hold.
pub proof fn the_braking_ends_with_the_cut(first: Bench, last: Bench, low: Int, at: Int) {
  require has_tick(first, last, at), 0 <= low < at, terms.is_low(first.supply_at(low))
  require first.after(low + 1).drive.sequencer.phase.is_driving()
  require first.after(at + 1).drive.sequencer.phase.is_driving()
  require drive.needs_no_feeding(first.supply_at(at - 1), first.supply_at(at))

  claim not first.after(at + 1).drive.is_braking_motor()

  find_tick(first, last, at - 1)
  find_tick(first, last, at)

  // So are the ticks between them, since no phase comes twice.
  ticks_add_up(first, low + 1, at - low - 1)
  what_ticks_keep(first.after(low + 1), at - low - 1)
  if not terms.is_low(first.supply_at(at - 1)) {
    the_braking_ends_with_the_cut(first, last, low, at - 1)
  }

  (earlier, before) = (first.after(at - 1), first.after(at))
  drive.the_feeding_stops(
    earlier.drive,
    earlier.machine.next_sample(),
    before.machine.next_sample(),
  )
}

// No reading has been under 42 V for 5 s, and this one isn't the leap of the mains' return.
pub proof fn a_slow_hold_ends(first: Bench, last: Bench, at: Int) {
  spec next = first.after(at + 1).drive

  require has_tick(first, last, at), first.after(at).drive.sequencer.phase is :hold
  require next.is_short_by(200)
  require first.never_reads_low(at, terms.recovery + 1)
  require not terms.is_leap(first.supply_at(at - 1), first.supply_at(at))

  claim next.has_abandoned_the_cycle() and last.drive.sequencer.outcome is not :completed

  good_readings_use_up_the_recovery(first, last, at - 1, terms.recovery)
  find_tick(first, last, at - 1)
  find_tick(first, last, at)
  (earlier, before) = (first.after(at - 1), first.after(at))
  drive.the_mains_are_watched(earlier.drive, earlier.machine.next_sample())
  drive.only_a_cut_excuses_a_slow_hold(before.drive, before.machine.next_sample())
  what_a_run_keeps(first.after(at + 1), last)
}

pub proof fn no_cut_excuses_a_very_slow_hold(first: Bench, last: Bench, at: Int) {
  spec next = first.after(at + 1).drive

  require has_tick(first, last, at), first.after(at).drive.sequencer.phase is :hold
  require next.is_far_too_slow()

  claim next.has_abandoned_the_cycle() and last.drive.sequencer.outcome is not :completed

  find_tick(first, last, at)
  what_a_run_keeps(first.after(at + 1), last)
}

// `ticks` may be any point of the cycle.
pub proof fn a_good_cycle_brakes_within_its_setting(plan: Plan, setup: Setup, ticks: Int) {
  claim Bench(plan, setup).after(ticks).drive.brakes_within_its_setting()
  claim Bench(plan, setup).after(ticks).drive.sequencer.plan == plan

  if ticks > 0 {
    a_good_cycle_brakes_within_its_setting(plan, setup, ticks - 1)
    before = Bench(plan, setup).after(ticks - 1)
    drive.a_cycle_only_goes_forward(before.drive, before.machine.next_sample())
    drive.the_braking_stays_within_its_setting(before.drive, before.machine.next_sample())
  }
}

// Whether the two are the same, to the bit, but for the operator's setting of the brake.
spec fn Bench.is_like(self, other: Bench) -> Bool {
  @drive.is_like(other.drive) and identical(self, Bench { ..other, drive: @drive })
}

pub proof fn a_cycle_starts_alike_at_any_setting(plan: Plan, setup: Setup) {
  claim Bench(plan, setup).is_like(Bench(Plan { ..plan, brake: 100 }, setup))
}

// The setting changes nothing before the braking, nor in braking that begins for bad news.
pub proof fn only_normal_braking_is_softened(first: Bench, other: Bench, ticks: Int) {
  require first.is_like(other), ticks >= 0
  require every at in 0..=ticks { not first.after(at).drive.sequencer.is_braking_normally() }
  claim first.after(ticks).is_like(other.after(ticks))

  if ticks > 0 {
    only_normal_braking_is_softened(first, other, ticks - 1)
    before = first.after(ticks - 1)
    if not before.drive.is_off() and before.machine.ticks < max_ticks {
      a_tick_ignores_the_setting(before, other.after(ticks - 1))
    }
  }
}

// Once an imbalance or a fault has been found, the rotor does just what it would with the full
// brake.
pub proof fn bad_news_ends_the_soft_braking(first: Bench, full: Bench, ticks: Int) {
  require first.drive.sequencer.outcome is not :completed, ticks >= 0
  require first.is_like(full), full.drive.sequencer.plan.brake == 100
  claim first.after(ticks).is_like(full.after(ticks))

  // Bad news is never taken back.
  prove every at in 0..=ticks { first.after(at).drive.sequencer.outcome is not :completed }

  only_normal_braking_is_softened(first, full, ticks)
}

// A run is only reported to have kept the limits if each of its ticks did.
pub proof fn no_broken_limit_is_missed(first: Bench, last: Bench, at: Int) {
  require has_tick(first, last, at), last.extremes.are_within_limits()
  claim first.after(at + 1).is_within_limits()

  find_tick(first, last, at)
  what_a_run_keeps(first.after(at + 1), last)
}

pub proof fn a_cycle_keeps_its_deadline(plan: Plan, setup: Setup, last: Bench) {
  require Bench(plan, setup).leads_to(last)
  claim last.machine.ticks <= plan.hold_ticks + 400 * terms.second

  what_a_run_keeps(Bench(plan, setup), last)
}
