// Why running ahead gives the results of plain ticks.
part of bench

import ./board { Gates, Sample }
import ./firmware/controller { Controller }
import ./machine { Noise }

spec fn Bench.with_parts(self, firmware: Drive, noise: Noise) -> Bench {
  Bench { ..self, drive: firmware, machine: @machine.with_noise(noise) }
}

// While a block is followed, the bench's controller and noise stay as they were at its start. This
// is the bench with those two brought up to the tick `at`.
spec fn Bench.as_of(self, block: Block, at: Int) -> Bench {
  require 0 <= at < block.history.size

  @with_parts(@drive.with_controller(block.history[at]), @machine.noise.after(at))
}

// Whether the block's scout started from this bench.
spec fn Bench.can_follow(self, block: Block) -> Bool {
  not @drive.is_off()
    and block.has_noise(@machine.noise)
    and block.has_log(@drive.controller, @drive.sequencer.phase, @drive.sequencer.target())
}

spec fn Bench.has_the_start_of(self, other: Bench) -> Bool {
  @drive.controller == other.drive.controller
    and @machine.noise == other.machine.noise
    and @drive.has_the_orders_of(other.drive)
    and @drive.sequencer.plan == other.drive.sequencer.plan
}

// Whether this is `before`, once it has followed the block from the tick `from` up to `to`.
spec fn Bench.has_followed(self, before: Bench, block: Block, from: Int, to: Int) -> Bool {
  @has_the_start_of(before)
    and @machine.ticks == before.machine.ticks + (to - from)
    and 0 <= from <= to < block.history.size
    and before.as_of(block, from).leads_to(@as_of(block, to))
}

// The part of a tick that comes after the firmware's, on a copy.
fn Bench.finished(self, estimate: Angle, gates: Gates) -> Bench {
  require @machine.ticks < max_ticks
  claim never panics
  claim terminates

  var after = self
  after.note_angle(estimate)
  after.machine.step(gates)
  after.note_levels()
  after
}

proof fn finishing_needs_only_the_phase(
  bench: Bench,
  other: Drive,
  noise: Noise,
  estimate: Angle,
  gates: Gates,
) {
  require bench.machine.ticks < max_ticks, other.sequencer.phase == bench.drive.sequencer.phase
  claim identical(
    bench.with_parts(other, noise).finished(estimate, gates),
    bench.finished(estimate, gates).with_parts(other, noise),
  )
}

proof fn tick_in_parts(
  bench: Bench,
  sample: Sample,
  firmware: Drive,
  gates: Gates,
  estimate: Angle,
) {
  spec drawn = bench.machine.noise.drawn()

  require bench.machine.ticks < max_ticks, sample == machine.to_sample(bench.machine.read(drawn.1))
  require bench.drive.ticked(sample) == (firmware, gates)
  require firmware.controller.observer.angle == estimate or not firmware.sequencer.phase.is_observed

  claim identical(bench.ticked(), bench.with_parts(firmware, drawn.0).finished(estimate, gates))
}

// `after` is `before`, with one entry of the log supervised and its duties applied.
proof fn following_is_ticking(before: Bench, after: Bench, block: Block, at: Tick) {
  spec entry = block.entries[at]
  spec report = entry.report(before.drive.sequencer.phase)
  spec sample = machine.to_sample(entry.counts)
  spec supervised = before.drive.supervised(sample, report)

  require before.can_follow(block), block.controller is not none, before.machine.ticks < max_ticks
  require before.machine.read(block.offsets[at]) == entry.counts
  require supervised.has_the_orders_of(before.drive)
  require identical(
    after,
    Bench { ..before, drive: supervised }.finished(
      report.rotor.angle,
      :switching(entry.new_duties()),
    ),
  )
  require after.has_the_start_of(before), after.drive == supervised

  claim after.has_followed(before, block, at, at + 1)

  whole = before.as_of(block, at)
  (noise, offsets) = whole.machine.noise.drawn()
  prove identical(offsets, block.offsets[at]) and noise == before.machine.noise.after(at + 1)
  prove whole.machine.read(offsets) == entry.counts

  prove entry.is_step(
    block.history[at],
    block.history[at + 1],
    before.drive.sequencer.phase,
    before.drive.sequencer.target(),
  )
  drive.running_ahead_changes_nothing(before.drive, block.history[at], sample)
  ticked = supervised.with_controller(block.history[at + 1])
  gates = Gates.switching(entry.new_duties())
  tick_in_parts(whole, sample, ticked, gates, report.rotor.angle)
  finishing_needs_only_the_phase(
    Bench { ..before, drive: supervised },
    ticked,
    noise,
    report.rotor.angle,
    gates,
  )
  one_tick_leads_on(whole, after.as_of(block, at + 1))
}
