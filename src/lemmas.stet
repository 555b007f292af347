// Why running ahead gives the results of plain ticks.
part of bench

import ./board { Gates, Sample }
import ./firmware/controller { Controller }
import ./machine { Noise }

spec fn Bench.with_parts(self, firmware: Drive, noise: Noise) -> Bench {
  Bench { ..self, drive: firmware, machine: @machine.with_noise(noise) }
}

// While a block is followed, the bench's controller and noise stay as they were at its start. This
// is the bench with those two brought up to the tick `at`.
spec fn Bench.as_of(self, block: Block, at: Int) -> Bench {
  require 0 <= at < block.history.size

  @with_parts(@drive.with_controller(block.history[at]), @machine.noise.after(at))
}

// Whether the block's scout started from this bench.
spec fn Bench.can_follow(self, block: Block) -> Bool {
  not @drive.is_off()
    and block.has_noise(@machine.noise)
    and block.has_log(@drive.controller, @drive.sequencer.phase, @drive.sequencer.target())
}

spec fn Bench.has_the_start_of(self, other: Bench) -> Bool {
  @drive.controller == other.drive.controller
    and @machine.noise == other.machine.noise
    and @drive.has_the_orders_of(other.drive)
    and @drive.sequencer.plan == other.drive.sequencer.plan
}

// Whether this is `before`, once it has followed the block from the tick `from` up to `to`.
spec fn Bench.has_followed(self, before: Bench, block: Block, from: Int, to: Int) -> Bool {
  @has_the_start_of(before)
    and @machine.ticks == before.machine.ticks + (to - from)
    and 0 <= from <= to < block.history.size
    and before.as_of(block, from).leads_to(@as_of(block, to))
}

// The part of a tick that comes after the firmware's, on a copy.
fn Bench.finished(self, estimate: Angle, gates: Gates) -> Bench {
  require @machine.ticks < max_ticks
  claim never panics
  claim terminates

  var after = self
  after.note_angle(estimate)
  after.machine.step(gates)
  after.note_levels()
  after
}

proof fn finishing_needs_only_the_phase(
  bench: Bench,
  other: Drive,
  noise: Noise,
  estimate: Angle,
  gates: Gates,
) {
  require bench.machine.ticks < max_ticks, other.sequencer.phase == bench.drive.sequencer.phase
  claim identical(
    bench.with_parts(other, noise).finished(estimate, gates),
    bench.finished(estimate, gates).with_parts(other, noise),
  )
}

proof fn tick_in_parts(
  bench: Bench,
  sample: Sample,
  firmware: Drive,
  gates: Gates,
  estimate: Angle,
) {
  spec drawn = bench.machine.noise.drawn()

  require bench.machine.ticks < max_ticks, sample == machine.to_sample(bench.machine.read(drawn.1))
  require bench.drive.ticked(sample) == (firmware, gates)
  require firmware.controller.observer.angle == estimate or not firmware.sequencer.phase.is_observed

  claim identical(bench.ticked(), bench.with_parts(firmware, drawn.0).finished(estimate, gates))
}

// `after` is `before`, with one entry of the log supervised and its duties applied.
proof fn following_is_ticking(before: Bench, after: Bench, block: Block, at: Tick) {
  spec entry = block.entries[at]
  spec report = entry.report(before.drive.sequencer.phase)
  spec sample = machine.to_sample(entry.counts)
  spec supervised = before.drive.supervised(sample, report)

  require before.can_follow(block), block.controller is not none, before.machine.ticks < max_ticks
  require before.machine.read(block.offsets[at]) == entry.counts
  require supervised.has_the_orders_of(before.drive)
  require identical(
    after,
    Bench { ..before, drive: supervised }.finished(
      report.rotor.angle,
      :switching(entry.new_duties()),
    ),
  )
  require after.has_the_start_of(before), after.drive == supervised

  claim after.has_followed(before, block, at, at + 1)

  whole = before.as_of(block, at)
  (noise, offsets) = whole.machine.noise.drawn()
  prove identical(offsets, block.offsets[at]) and noise == before.machine.noise.after(at + 1)
  prove whole.machine.read(offsets) == entry.counts

  prove entry.is_step(
    block.history[at],
    block.history[at + 1],
    before.drive.sequencer.phase,
    before.drive.sequencer.target(),
  )
  drive.running_ahead_changes_nothing(before.drive, block.history[at], sample)
  ticked = supervised.with_controller(block.history[at + 1])
  gates = Gates.switching(entry.new_duties())
  tick_in_parts(whole, sample, ticked, gates, report.rotor.angle)
  finishing_needs_only_the_phase(
    Bench { ..before, drive: supervised },
    ticked,
    noise,
    report.rotor.angle,
    gates,
  )
  one_tick_leads_on(whole, after.as_of(block, at + 1))
}

proof fn no_ticks_lead_here(bench: Bench) { claim bench.leads_to(bench) }

proof fn one_tick_leads_on(bench: Bench, next: Bench) {
  require not bench.drive.is_off(), bench.machine.ticks < max_ticks
  require identical(next, bench.ticked())
  claim bench.leads_to(next)
}

proof fn runs_join(first: Bench, middle: Bench, last: Bench) {
  about first.leads_to(middle), middle.leads_to(last)
  claim if first.leads_to(middle) and middle.leads_to(last) { first.leads_to(last) }

  if first.leads_to(middle) and middle.leads_to(last) {
    ticks_add_up(
      first,
      middle.machine.ticks - first.machine.ticks,
      last.machine.ticks - middle.machine.ticks,
    )
  }
}

proof fn ticks_add_up(bench: Bench, some_ticks: Int, more: Int) {
  require some_ticks >= 0, more >= 0
  claim identical(bench.after(some_ticks).after(more), bench.after(some_ticks + more))

  if more > 0 { ticks_add_up(bench, some_ticks, more - 1) }
}

proof fn find_tick(first: Bench, last: Bench, at: Int) {
  require has_tick(first, last, at)

  spec before = first.after(at)
  spec next = first.after(at + 1)
  claim not before.drive.is_off() and before.machine.ticks < max_ticks
  claim identical(next, before.ticked())
  claim before.machine.ticks == first.machine.ticks + at
  claim first.leads_to(before) and next.leads_to(last)

  total = last.machine.ticks - first.machine.ticks
  prove identical(last, first.after(total))
  ticks_add_up(first, at + 1, total - at - 1)
  no_more_ticks_than_asked(first, at)
}

proof fn no_more_ticks_than_asked(bench: Bench, ticks: Int) {
  require ticks >= 0
  claim bench.after(ticks).machine.ticks <= bench.machine.ticks + ticks

  if ticks > 0 { no_more_ticks_than_asked(bench, ticks - 1) }
}

// What's true of any two points in a run.
spec fn Bench.may_become(self, later: Bench) -> Bool {
  (now, then) = (@drive.sequencer, later.drive.sequencer)
  then.plan == now.plan
    and then.ticks - now.ticks == later.machine.ticks - @machine.ticks
    and Int(then.phase) >= Int(now.phase)
    and (now.outcome is :completed or then.outcome is not :completed)
    and (now.outcome is not :fault(_) or then.outcome is :fault(_))
    and (Int(now.phase) < Int(Phase.brake)
      or @drive.is_driving_motor()
      or not later.drive.is_driving_motor())
    and (now.phase is not :off or identical(later, self))
    and (@extremes.are_within_limits() or not later.extremes.are_within_limits())
}

proof fn what_a_run_keeps(first: Bench, last: Bench) {
  require first.leads_to(last)
  claim first.may_become(last)

  what_ticks_keep(first, last.machine.ticks - first.machine.ticks)
}

proof fn what_ticks_keep(bench: Bench, ticks: Int) {
  claim bench.may_become(bench.after(ticks))

  if ticks > 0 {
    what_ticks_keep(bench, ticks - 1)
    before = bench.after(ticks - 1)
    drive.a_cycle_only_goes_forward(before.drive, before.machine.next_sample())
  }
}

proof fn low_readings_are_counted(first: Bench, last: Bench, at: Int, count: Int) {
  require has_tick(first, last, at), 1 <= count <= terms.long_cut
  require first.reads_only_low(at, count)
  claim first.after(at + 1).drive.mains.low_ticks >= count

  find_tick(first, last, at)
  if count > 1 { low_readings_are_counted(first, last, at - 1, count - 1) }
}

proof fn a_restored_supply_starts_the_count_again(
  first: Bench,
  last: Bench,
  at: Int,
  restored: Int,
) {
  require has_tick(first, last, at),
    0 <= restored <= at,
    terms.is_restored(first.supply_at(restored))
  claim first.after(at + 1).drive.mains.low_ticks <= at - restored

  find_tick(first, last, at)
  if at > restored {
    a_restored_supply_starts_the_count_again(first, last, at - 1, restored)
  }
}

proof fn good_readings_use_up_the_recovery(first: Bench, last: Bench, at: Int, count: Int) {
  require has_tick(first, last, at), 1 <= count <= terms.recovery
  require first.never_reads_low(at, count)
  claim first.after(at + 1).drive.mains.countdown <= terms.recovery - count

  find_tick(first, last, at)
  if count > 1 {
    good_readings_use_up_the_recovery(first, last, at - 1, count - 1)
  }
}

proof fn a_tick_ignores_the_setting(bench: Bench, other: Bench) {
  require bench.is_like(other), bench.machine.ticks < max_ticks
  require not bench.drive.sequencer.is_braking_normally()
  require not bench.ticked().drive.sequencer.is_braking_normally()
  claim bench.ticked().is_like(other.ticked())

  sample = bench.machine.next_sample()
  drive.the_setting_only_softens(bench.drive, other.drive, sample)
  (firmware, gates) = bench.drive.ticked(sample)
  noise = bench.machine.noise.drawn().0
  finishing_needs_only_the_phase(
    bench.with_parts(firmware, noise),
    other.drive.ticked(sample).0,
    noise,
    firmware.controller.observer.angle,
    gates,
  )
}
