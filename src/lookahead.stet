// Runs a cycle a block of ticks at a time, with exactly the results of running it tick by tick.
//
// In a real tick everything waits for something else. So a scout goes first, and the bench then
// follows its log, with the real machine and the firmware's supervision. Each sample has to be the
// one that the scout guessed, and the phase and the target have to stay the same. If not, the block
// is done again, tick by tick.
part of bench

import parallel
import ./scout { Block, Entry, Scout, block_ticks }

// A scout that has `drifted` got the samples right, but no longer has the rotor's angle to the bit.
type Verdict = exact | drifted | wrong

// Below this speed, a new scout would drift too soon to be worth starting.
const steady_rpm = 100.0

// Takes a reading at the start, at each change of phase or of the mains, and at each multiple of
// `interval` ticks. `record` adds a reading to a list, on any core, and `deliver` is given that
// list a piece at a time.
pub fn Bench.run_to_end<T: Plain, E>(
  edit self,
  interval: Interval,
  record: pure fn(edit List<T>, Reading),
  deliver: fn([T]) fails E,
) {
  // So all that's proved of `Bench.tick` and `Drive.tick` holds for every tick of the cycle.
  claim (old self).leads_to(self)
  claim if succeeds { @drive.is_off() }

  var blocks = (Block.boxed(), Block.boxed()), records = List<T>()
  var readings = Readings(interval, @reading(0))
  record(edit records, @reading(0))
  deliver(records)
  while not @drive.is_off() {
    spec before = @machine.ticks
    if @follow_a_scout(edit blocks.0, edit blocks.1, edit readings, edit records, record, deliver)
        is :wrong {
      records.clear()
      @run_until(@machine.ticks + block_ticks, interval, reading => record(edit records, reading))
      deliver(records)
    }

    // So the loop ends, as long as `deliver` returns. That may wait, which rules out `terminates`.
    prove @machine.ticks > before or @drive.is_off()
  }
}

// Sends out a scout from here, and follows it for as long as it's right. It stays a block ahead, on
// this core, since it's the slower of the two and so never has to wait for the other to wake.
fn Bench.follow_a_scout<T: Plain, E>(
  edit self,
  edit filled: Box<Block>,
  edit empty: Box<Block>,
  edit readings: Readings,
  edit records: List<T>,
  record: pure fn(edit List<T>, Reading),
  deliver: fn([T]) fails E,
) -> Verdict {
  proved require not @drive.is_off()
  claim (old self).leads_to(self)
  claim @machine.ticks >= old @machine.ticks
  claim if succeeds and result is not :wrong { @machine.ticks > old @machine.ticks }

  proof no_ticks_lead_here(self)
  var ahead = Scout.starting_from(@drive, @machine) else return :wrong
  var noise = copy @machine.noise
  filled.prepare(edit noise)
  empty.prepare(edit noise)
  ahead.run(edit filled)
  loop {
    invariant (old self).leads_to(self)
    invariant @can_follow(filled)  // The block that's followed next starts where the bench is.
    invariant filled.noise_after is some(next)
      and empty.has_noise(next)
      and empty.noise_after == noise
    invariant ahead.phase == @drive.sequencer.phase and ahead.target == @drive.sequencer.target()
    invariant if filled.controller is some(last) { ahead.controller == last }

    spec before = @machine.ticks
    records.clear()
    (_, verdict) = parallel.both_complete(
      () => ahead.run(edit empty),
      () => {
        found = @follow(filled, edit readings)
        for reading in readings.taken() { record(edit records, reading) }
        filled.prepare(edit noise)
        found
      },
    )

    if verdict is :wrong { return :wrong }
    if not records.is_empty() { deliver(records) }
    if verdict is :drifted and @machine.rpm().abs() >= steady_rpm { return :drifted }
    swap(edit filled, edit empty)

    // So this loop ends too.
    prove @machine.ticks > before
  }
}

// Room for one block's readings, so that following a block needs no more memory.
type Readings { interval: Interval, slots: List<Reading>, count: Size = 0 }

fn Readings.new(interval: Interval, filler: Reading) -> Readings {
  Readings { interval, slots: List.filled(block_ticks.ceil_div(interval), filler) }
}

fn Readings.taken(self) -> [Reading] { @slots[..@count] }

inline fn Readings.add(edit self, reading: Reading) {
  @slots[@count] = reading
  @count += 1
}

// A block is followed in batches, so that their cosines and sines stay in the nearest cache.
const batch_ticks = 128
type BatchStart = Int where 0 <= it <= block_ticks - batch_ticks

// The scout's angles, with their cosines and sines as the machine would work them out.
type Directions {
  cosines: [F64; batch_ticks] = [0.0; batch_ticks],
  sines: [F64; batch_ticks] = [0.0; batch_ticks],
}

data Guess { halfway: F64, cos: F64, sin: F64 }

spec fn Guess.is_sound(self) -> Bool {
  identical(@cos, @halfway.cos()) and identical(@sin, @halfway.sin())
}

type InBatch = Int where 0 <= it < batch_ticks

inline fn Directions.guess(self, block: Block, first: BatchStart, at: InBatch) -> Guess {
  Guess { halfway: block.halfways[first + at], cos: @cosines[at], sin: @sines[at] }
}

spec fn Directions.are_those_of(self, block: Block, first: BatchStart) -> Bool {
  every at in 0..batch_ticks { @guess(block, first, at).is_sound() }
}

// With the angles known in advance, vectors can work out many at once. Call this from an ordinary
// function, or it's inlined and loses its version for AVX-512.
simd fn Directions.find(edit self, block: Block, first: BatchStart) {
  claim never allocates
  claim @are_those_of(block, first)

  for at in 0..batch_ticks {
    halfway = block.halfways[first + at]
    (@cosines[at], @sines[at]) = (halfway.cos(), halfway.sin())
  }
}

// Runs a block's ticks, or leaves the bench as it was if the scout was wrong.
fn Bench.follow(edit self, block: Block, edit readings: Readings) -> Verdict {
  proved require @can_follow(block)
  claim never allocates
  claim (old self).leads_to(self)
  claim if result is :wrong {
    identical(self, old self)
  } else {
    @drive.controller == block.controller
      and @machine.ticks == old @machine.ticks + block_ticks
      and @machine.noise == block.noise_after
      and @drive.has_the_orders_of(old @drive)
      and @drive.sequencer.plan == old @drive.sequencer.plan
  }

  readings.count = 0

  // A change of the mains needs a reading, even if it's one that the samples don't show.
  if @machine.ticks_until_mains_change() is some(ticks) and ticks <= block_ticks { return :wrong }

  controller = block.controller else return :wrong
  noise = block.noise_after else return :wrong
  var trial = self, verdict = Verdict.exact, directions = Directions {}
  for batch in 0..block_ticks / batch_ticks {
    invariant trial.has_followed(self, block, 0, batch * batch_ticks)

    first = batch * batch_ticks
    directions.find(block, first)
    match trial.follow_batch(block, first, directions, edit readings) {
      :exact => {}
      :drifted => verdict = :drifted
      :wrong => return :wrong
    }
  }

  spec followed = trial
  trial.machine.resume_noise(noise)
  trial.drive.catch_up(controller)

  // The controller that's taken back is the one that plain ticks would have left in the drive.
  prove identical(trial, followed.as_of(block, block_ticks))
  self = trial
  verdict
}

// The long phases each get a loop that has only their own code in it.
simd fn Bench.follow_batch(
  edit self,
  block: Block,
  first: BatchStart,
  directions: Directions,
  edit readings: Readings,
) -> Verdict {
  proved require @can_follow(block), block.controller is not none
  proved require directions.are_those_of(block, first)
  claim if result is not :wrong { @has_followed(old self, block, first, first + batch_ticks) }

  match @drive.sequencer.phase {
    :spin_up => @follow_in(:spin_up, block, first, directions, edit readings)
    :hold => @follow_in(:hold, block, first, directions, edit readings)
    :brake => @follow_in(:brake, block, first, directions, edit readings)
    else => @follow_in(@drive.sequencer.phase, block, first, directions, edit readings)
  }
}

inline fn Bench.follow_in(
  edit self,
  phase: Phase,
  block: Block,
  first: BatchStart,
  directions: Directions,
  edit readings: Readings,
) -> Verdict {
  proved require @can_follow(block), block.controller is not none
  proved require directions.are_those_of(block, first)
  claim if result is not :wrong { @has_followed(old self, block, first, first + batch_ticks) }

  interval = readings.interval
  var verdict = Verdict.exact, until_reading = interval - @machine.ticks % interval
  for at in 0..batch_ticks {
    invariant @has_followed(old self, block, first, first + at)

    // The log and its noise are still in the other core's cache.
    block.entries.prefetch(first + at + 12)
    block.offsets.prefetch(first + at + 24)
    match @follow_tick(phase, block, first + at, directions.guess(block, first, at)) {
      :exact => {}
      :drifted => verdict = :drifted
      :wrong => return :wrong
    }

    until_reading -= 1
    if until_reading == 0 {
      readings.add(@reading(block.entries[first + at].report(phase).rotor.speed))
      until_reading = interval
    }
  }

  verdict
}

type Tick = Int where 0 <= it < block_ticks

// This is `tick`, with the controller's part taken from the log.
inline fn Bench.follow_tick(
  edit self,
  phase: Phase,
  block: Block,
  at: Tick,
  guess: Guess,
) -> Verdict {
  proved require @can_follow(block), block.controller is not none
  proved require guess.is_sound()
  claim never allocates
  claim if result is not :wrong { @has_followed(old self, block, at, at + 1) }

  entry = block.entries[at]
  if @machine.read(block.offsets[at]) != entry.counts { return :wrong }

  // The first of these two tests can't fail. It tells the compiler which phase to build for.
  report = entry.report(phase)
  if @drive.sequencer.phase != phase { return :wrong }
  sample = machine.to_sample(entry.counts)
  target = @drive.sequencer.target()
  @drive.supervise(sample, report)
  prove @drive == (old @drive).supervised(sample, report)
  if @drive.sequencer.phase != phase { return :wrong }

  // No other phase changes its target partway.
  if phase is :brake and @drive.sequencer.target() != target { return :wrong }

  var cos = guess.cos, sin = guess.sin, verdict = Verdict.exact
  halfway = @machine.halfway()
  if halfway.bits() != guess.halfway.bits() {
    (cos, sin, verdict) = (halfway.cos(), halfway.sin(), :drifted)
  }

  prove identical(cos, halfway.cos()) and identical(sin, halfway.sin())
  spec supervised = self
  @note_angle(report.rotor.angle)
  @machine.step_with(:switching(entry.new_duties()), cos, sin)
  @note_levels()
  prove identical(self, supervised.finished(report.rotor.angle, :switching(entry.new_duties())))
  proof following_is_ticking(old self, self, block, at)
  verdict
}
