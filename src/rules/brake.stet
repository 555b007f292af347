// The rules of the brake's setting.
part of bench

// Whether the two are the same, to the bit, but for the operator's setting of the brake.
spec fn Bench.is_like(self, other: Bench) -> Bool {
  @drive.is_like(other.drive) and identical(self, Bench { ..other, drive: @drive })
}

// `ticks` may be any point of the cycle.
pub proof fn a_good_cycle_brakes_within_its_setting(plan: Plan, setup: Setup, ticks: Int) {
  claim Bench(plan, setup).after(ticks).drive.brakes_within_its_setting()
  claim Bench(plan, setup).after(ticks).drive.sequencer.plan == plan

  if ticks > 0 {
    a_good_cycle_brakes_within_its_setting(plan, setup, ticks - 1)
    before = Bench(plan, setup).after(ticks - 1)
    drive.the_braking_stays_within_its_setting(before.drive, before.machine.next_sample())
  }
}

pub proof fn a_cycle_starts_alike_at_any_setting(plan: Plan, setup: Setup) {
  claim Bench(plan, setup).is_like(Bench(Plan { ..plan, brake: 100 }, setup))
}

// The setting changes nothing before the braking, nor in braking that begins for bad news.
pub proof fn only_normal_braking_is_softened(first: Bench, other: Bench, ticks: Int) {
  require first.is_like(other), ticks >= 0
  require every at in 0..=ticks { not first.after(at).drive.sequencer.is_braking_normally() }
  claim first.after(ticks).is_like(other.after(ticks))

  if ticks > 0 {
    only_normal_braking_is_softened(first, other, ticks - 1)
    before = first.after(ticks - 1)
    if not before.drive.is_off() and before.machine.ticks < max_ticks {
      a_tick_ignores_the_setting(before, other.after(ticks - 1))
    }
  }
}

// Once an imbalance or a fault has been found, the rotor does just what it would with the full
// brake.
pub proof fn bad_news_ends_the_soft_braking(first: Bench, full: Bench, ticks: Int) {
  require first.drive.sequencer.outcome is not :completed, ticks >= 0
  require first.is_like(full), full.drive.sequencer.plan.brake == 100
  claim first.after(ticks).is_like(full.after(ticks))

  // Bad news is never taken back.
  prove every at in 0..=ticks { first.after(at).drive.sequencer.outcome is not :completed }

  only_normal_braking_is_softened(first, full, ticks)
}

proof fn a_tick_ignores_the_setting(bench: Bench, other: Bench) {
  require bench.is_like(other), bench.machine.ticks < max_ticks
  require not bench.drive.sequencer.is_braking_normally()
  require not bench.ticked().drive.sequencer.is_braking_normally()
  claim bench.ticked().is_like(other.ticked())

  sample = bench.machine.next_sample()
  drive.the_setting_only_softens(bench.drive, other.drive, sample)
  (firmware, gates) = bench.drive.ticked(sample)
  noise = bench.machine.noise.drawn().0
  finishing_needs_only_the_phase(
    bench.with_parts(firmware, noise),
    other.drive.ticked(sample).0,
    noise,
    firmware.controller.observer.angle,
    gates,
  )
}
