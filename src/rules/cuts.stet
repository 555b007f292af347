// The rules of a power cut, and of the slow hold that one may excuse.
part of bench

spec fn Bench.supply_at(self, at: Int) -> Int { @sample_at(at).supply }

// Whether there are `count` readings up to the tick `at`, and all of them are low.
spec fn Bench.reads_only_low(self, at: Int, count: Int) -> Bool {
  count <= at + 1 and every tick in at - count + 1..=at { terms.is_low(@supply_at(tick)) }
}

// The same, but none of them is low.
spec fn Bench.never_reads_low(self, at: Int, count: Int) -> Bool {
  count <= at + 1 and every tick in at - count + 1..=at { not terms.is_low(@supply_at(tick)) }
}

// The tick `at` gives the cycle up for a cut.
spec fn Bench.gives_up(self, at: Int) -> Bool {
  @after(at).drive.sequencer.outcome is not :fault(:power_lost)
    and @after(at + 1).drive.sequencer.outcome is :fault(:power_lost)
}

// The tick `low` reads under 42 V. It and the later tick `at` are in the spin-up or the hold.
pub proof fn the_braking_ends_with_the_cut(first: Bench, last: Bench, low: Int, at: Int) {
  require has_tick(first, last, at), 0 <= low < at, terms.is_low(first.supply_at(low))
  require first.after(low + 1).drive.sequencer.phase.is_driving()
  require first.after(at + 1).drive.sequencer.phase.is_driving()
  require drive.needs_no_feeding(first.supply_at(at - 1), first.supply_at(at))

  claim not first.after(at + 1).drive.is_braking_motor()

  find_tick(first, last, at - 1)
  find_tick(first, last, at)

  // So are the ticks between them, since no phase comes twice.
  ticks_add_up(first, low + 1, at - low - 1)
  what_ticks_keep(first.after(low + 1), at - low - 1)
  drive.a_cycle_only_goes_forward(first.after(at).drive, first.sample_at(at))
  if not terms.is_low(first.supply_at(at - 1)) {
    the_braking_ends_with_the_cut(first, last, low, at - 1)
  }

  drive.the_feeding_stops(first.after(at - 1).drive, first.sample_at(at - 1), first.sample_at(at))
}

// The tick `at` is in the spin-up or the hold, and it's the last of 2.25 s of low readings.
pub proof fn a_long_cut_ends_the_driving(first: Bench, last: Bench, at: Int) {
  require has_tick(first, last, at), first.after(at).drive.sequencer.phase.is_driving()
  require first.reads_only_low(at, terms.long_cut)
  claim first.after(at + 1).drive.sequencer.phase is :brake | :off
  claim last.drive.sequencer.outcome is not :completed

  low_readings_are_counted(first, last, at, terms.long_cut)
  find_tick(first, last, at)
  what_a_run_keeps(first.after(at + 1), last)
}

// A supply that has read 43 V in the last 2.25 s is never given up on.
pub proof fn a_short_cut_is_not_given_up_for(first: Bench, last: Bench, at: Int, restored: Int) {
  require has_tick(first, last, at), 0 <= restored <= at, at - restored < terms.long_cut
  require terms.is_restored(first.supply_at(restored))
  claim not first.gives_up(at)

  a_restored_supply_starts_the_count_again(first, last, at, restored)
  find_tick(first, last, at)
}

// `last` may be any later point of the run.
pub proof fn a_cycle_that_is_given_up_is_never_driven_again(first: Bench, last: Bench, at: Int) {
  require has_tick(first, last, at), first.gives_up(at)
  claim not last.drive.is_driving_motor()
  claim last.drive.sequencer.phase is :brake | :blind_brake | :settle | :off
  claim last.drive.sequencer.outcome is :fault(_)

  find_tick(first, last, at)
  drive.a_long_cut_is_power_lost(first.after(at).drive, first.sample_at(at))
  drive.a_low_reading_stops_the_driving(first.after(at).drive, first.sample_at(at))
  what_a_run_keeps(first.after(at + 1), last)
}

// No reading has been under 42 V for 5 s, and this one isn't the leap of the mains' return.
pub proof fn a_slow_hold_ends(first: Bench, last: Bench, at: Int) {
  spec next = first.after(at + 1).drive

  require has_tick(first, last, at), first.after(at).drive.sequencer.phase is :hold
  require next.is_short_by(200)
  require first.never_reads_low(at, terms.recovery + 1)
  require not terms.is_leap(first.supply_at(at - 1), first.supply_at(at))

  claim next.has_abandoned_the_cycle() and last.drive.sequencer.outcome is not :completed

  good_readings_use_up_the_recovery(first, last, at - 1, terms.recovery)
  find_tick(first, last, at - 1)
  drive.the_mains_are_watched(first.after(at - 1).drive, first.sample_at(at - 1))
  drive.only_a_cut_excuses_a_slow_hold(first.after(at).drive, first.sample_at(at))
  what_a_run_keeps(first.after(at + 1), last)
}

pub proof fn no_cut_excuses_a_very_slow_hold(first: Bench, last: Bench, at: Int) {
  spec next = first.after(at + 1).drive

  require has_tick(first, last, at), first.after(at).drive.sequencer.phase is :hold
  require next.is_far_too_slow()

  claim next.has_abandoned_the_cycle() and last.drive.sequencer.outcome is not :completed

  find_tick(first, last, at)
  drive.only_a_cut_excuses_a_slow_hold(first.after(at).drive, first.sample_at(at))
  what_a_run_keeps(first.after(at + 1), last)
}

// These last three lemmas tie the monitor's counts to the readings.
proof fn low_readings_are_counted(first: Bench, last: Bench, at: Int, count: Int) {
  require has_tick(first, last, at), 1 <= count <= terms.long_cut
  require first.reads_only_low(at, count)
  claim first.after(at + 1).drive.mains.low_ticks >= count

  find_tick(first, last, at)
  drive.the_mains_are_watched(first.after(at).drive, first.sample_at(at))
  if count > 1 { low_readings_are_counted(first, last, at - 1, count - 1) }
}

proof fn a_restored_supply_starts_the_count_again(
  first: Bench,
  last: Bench,
  at: Int,
  restored: Int,
) {
  require has_tick(first, last, at),
    0 <= restored <= at,
    terms.is_restored(first.supply_at(restored))
  claim first.after(at + 1).drive.mains.low_ticks <= at - restored

  find_tick(first, last, at)
  if at > restored {
    a_restored_supply_starts_the_count_again(first, last, at - 1, restored)
  }
}

proof fn good_readings_use_up_the_recovery(first: Bench, last: Bench, at: Int, count: Int) {
  require has_tick(first, last, at), 1 <= count <= terms.recovery
  require first.never_reads_low(at, count)
  claim first.after(at + 1).drive.mains.countdown <= terms.recovery - count

  find_tick(first, last, at)
  if count > 1 {
    good_readings_use_up_the_recovery(first, last, at - 1, count - 1)
  }
}
