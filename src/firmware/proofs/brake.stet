// How hard a tick may brake, and what the brake's setting may change.
part of drive

// Once the braking has begun, the setting is the share of 3.5 A that the current loop may be asked
// for.
pub spec fn Drive.brakes_within_its_setting(self) -> Bool {
  if @sequencer.phase is :brake | :blind_brake | :settle and @sequencer.outcome is :completed {
    -@controller.current_loop.demand.y * 1000 <= 35 * @sequencer.plan.brake * 65_536
  } else {
    true
  }
}

// Whether the two are the same but for the operator's setting of the brake.
pub spec fn Drive.is_like(self, other: Drive) -> Bool {
  @sequencer.is_like(other.sequencer) and self == Drive { ..other, sequencer: @sequencer }
}

pub proof fn a_full_supply_stops_the_braking(drive: Drive, sample: Sample) {
  spec next = drive.ticked(sample).0

  require next.sequencer.phase is :brake, sample.supply >= 55 * terms.volt

  claim not next.is_braking_motor()
}

// A cycle that's going well is never asked to brake harder than its setting, even in a cut.
pub proof fn the_braking_stays_within_its_setting(drive: Drive, sample: Sample) {
  require drive.brakes_within_its_setting()
  claim drive.ticked(sample).0.brakes_within_its_setting()

  // The blind phases keep the current that the brake phase left, and can't be reached without it.
  now = drive.ticked(sample).0.sequencer
  prove if Int(drive.sequencer.phase) < Int(Phase.brake) { now.phase is not :blind_brake | :settle }
  prove if now.outcome is :completed { now.target().brake == now.plan.brake }
}

// The setting makes no difference to a tick, unless the cycle is being braked and going well.
pub proof fn the_setting_only_softens(drive: Drive, other: Drive, sample: Sample) {
  spec next = drive.ticked(sample)

  require drive.is_like(other)
  require not drive.sequencer.is_braking_normally(), not next.0.sequencer.is_braking_normally()

  claim next.0.is_like(other.ticked(sample).0) and next.1 == other.ticked(sample).1

  (sensed, report) = drive.controller.sensed(drive.sequencer.phase, sample)
  supervision_ignores_the_setting(drive, other, sample, report)
  (behind, beside) = (drive.supervised(sample, report), other.supervised(sample, report))
  prove not behind.sequencer.is_braking_normally()
  prove behind.is_like(beside)
  if not drive.is_off() and not behind.is_off() {
    phase = behind.sequencer.phase
    ready = if phase == drive.sequencer.phase { sensed } else { sensed.begun(phase) }
    controller.only_braking_uses_the_strength(
      ready,
      phase,
      behind.sequencer.target(),
      beside.sequencer.target(),
      sample,
    )
  }
}

proof fn supervision_ignores_the_setting(
  drive: Drive,
  other: Drive,
  sample: Sample,
  report: Report,
) {
  require drive.is_like(other), not drive.sequencer.is_braking_normally()
  claim drive.supervised(sample, report).is_like(other.supervised(sample, report))
}
