// What a tick does in a power cut, and how far a cut excuses a slow hold.
part of drive

import ../datasheet

// Whether `sample`, which this drive has just taken, completes 2.25 s of low readings.
spec fn Drive.finds_power_lost(self, sample: Sample) -> Bool {
  terms.is_low(sample.supply) and @mains.low_ticks == terms.long_cut
}

// Whether the reading `supply`, after the reading `earlier`, leaves no need to feed the drive.
pub spec fn needs_no_feeding(earlier: Count, supply: Count) -> Bool {
  supply >= 41 * terms.volt or terms.is_leap(earlier, supply)
}

// Whether the observer's estimate is more than `missing` rpm under the plan's speed.
pub spec fn Drive.is_short_by(self, missing: Int) -> Bool {
  @controller.observer.speed < (@sequencer.plan.rpm - missing) * datasheet.rpm
}

pub spec fn Drive.is_far_too_slow(self) -> Bool {
  @is_short_by(1000) or @controller.observer.speed <= 1500 * datasheet.rpm
}

pub proof fn the_mains_are_watched(drive: Drive, sample: Sample) {
  require not drive.is_off()

  spec (was, now) = (drive.mains, drive.ticked(sample).0.mains)
  claim now.low_ticks == mains.counted(was.low_ticks, sample.supply)
  claim now.countdown == mains.counted_down(was.countdown, sample.supply)
    and now.last_supply == sample.supply
}

pub proof fn a_low_reading_stops_the_driving(drive: Drive, sample: Sample) {
  spec next = drive.ticked(sample).0

  require next.sequencer.phase.is_observed, terms.is_low(sample.supply)

  claim not next.is_driving_motor()
}

// In two ticks of a spin-up or a hold, the braking that feeds the drive stops, and stays stopped.
pub proof fn the_feeding_stops(drive: Drive, earlier: Sample, sample: Sample) {
  spec before = drive.ticked(earlier).0
  spec next = before.ticked(sample).0

  require before.sequencer.phase.is_driving(), next.sequencer.phase.is_driving()
  require terms.is_low(earlier.supply) or not before.is_braking_motor()
  require needs_no_feeding(earlier.supply, sample.supply)

  claim not next.is_braking_motor()
}

pub proof fn a_long_cut_is_power_lost(drive: Drive, sample: Sample) {
  spec next = drive.ticked(sample).0
  spec (was, now) = (drive.sequencer, next.sequencer)

  claim if was.phase.is_driving() and next.finds_power_lost(sample) {
    next.has_abandoned_the_cycle()
  }

  // Nothing else is reported as `power_lost`.
  claim if now.outcome is :fault(:power_lost) and was.outcome is not :fault(:power_lost) {
    next.finds_power_lost(sample) and now.phase is :brake
  }
}

pub proof fn only_a_cut_excuses_a_slow_hold(drive: Drive, sample: Sample) {
  require drive.sequencer.phase is :hold

  spec next = drive.ticked(sample).0
  claim if next.is_short_by(200) and not drive.mains.is_disturbed(sample.supply) {
    next.has_abandoned_the_cycle()
  }

  // Nothing excuses one that's 1,000 rpm short, or down to 1,500 rpm.
  claim if next.is_far_too_slow() { next.has_abandoned_the_cycle() }
}
