// Runs a cycle a block of ticks at a time, with exactly the results of running it tick by tick.
//
// In a real tick everything waits for something else. So a scout goes first, and the bench then
// follows its log, with the real machine and the firmware's supervision. Each sample has to be the
// one that the scout guessed, and the phase has to stay the same. If not, the block is done again,
// tick by tick.
part of bench

import parallel
import ./scout { Block, Entry, Scout, block_ticks }

// A scout that has `drifted` got the samples right, but no longer has the rotor's angle to the bit.
type Verdict = exact | drifted | wrong

// Below this speed, a new scout would drift too soon to be worth starting.
const steady_rpm = 100.0

// Takes a reading at the start, at each change of phase and at each multiple of `interval` ticks.
// `record` adds a reading to a list, on any core, and `deliver` is given that list a piece at a
// time.
pub fn Bench.run_to_end<T: Plain, E>(
  edit self,
  interval: Interval,
  record: pure fn(edit List<T>, Reading),
  deliver: fn([T]) fails E,
) {
  var blocks = (Block.boxed(), Block.boxed()), records = List<T>()
  var readings = Readings(interval, @reading(0))
  record(edit records, @reading(0))
  deliver(records)
  while not @drive.is_off() {
    if @follow_a_scout(edit blocks.0, edit blocks.1, edit readings, edit records, record, deliver)
        is :wrong {
      records.clear()
      @run_until(@machine.ticks + block_ticks, interval, reading => record(edit records, reading))
      deliver(records)
    }
  }
}

// Sends out a scout from here, and follows it for as long as it's right. It stays a block ahead, on
// this core, since it's the slower of the two and so never has to wait for the other to wake.
fn Bench.follow_a_scout<T: Plain, E>(
  edit self,
  edit filled: Box<Block>,
  edit empty: Box<Block>,
  edit readings: Readings,
  edit records: List<T>,
  record: pure fn(edit List<T>, Reading),
  deliver: fn([T]) fails E,
) -> Verdict {
  var ahead = Scout.starting_from(@drive, @machine) else return :wrong
  var noise = copy @machine.noise
  filled.prepare(edit noise)
  empty.prepare(edit noise)
  ahead.run(edit filled)
  loop {
    records.clear()
    (_, verdict) = parallel.both_complete(
      () => ahead.run(edit empty),
      () => {
        found = @follow(filled, edit readings)
        for reading in readings.taken() { record(edit records, reading) }
        filled.prepare(edit noise)
        found
      },
    )

    if verdict is :wrong { return :wrong }
    if not records.is_empty() { deliver(records) }
    if verdict is :drifted and @machine.rpm().abs() >= steady_rpm { return :drifted }
    swap(edit filled, edit empty)
  }
}

// Room for one block's readings, so that following a block needs no more memory.
type Readings { interval: Interval, slots: List<Reading>, count: Size = 0 }

fn Readings.new(interval: Interval, filler: Reading) -> Readings {
  Readings { interval, slots: List.filled(block_ticks.ceil_div(interval), filler) }
}

fn Readings.taken(self) -> [Reading] { @slots[..@count] }

inline fn Readings.add(edit self, reading: Reading) {
  @slots[@count] = reading
  @count += 1
}

// A block is followed in batches, so that their cosines and sines stay in the nearest cache.
const batch_ticks = 128
type BatchStart = Int where 0 <= it <= block_ticks - batch_ticks

// The scout's angles, with their cosines and sines as the machine would work them out.
type Directions {
  cosines: [F64; batch_ticks] = [0.0; batch_ticks],
  sines: [F64; batch_ticks] = [0.0; batch_ticks],
}

// With the angles known in advance, vectors can work out many at once. Call this from an ordinary
// function, or it's inlined and loses its version for AVX-512.
simd fn Directions.find(edit self, block: Block, first: BatchStart) {
  claim never allocates

  for at in 0..batch_ticks {
    halfway = block.halfways[first + at]
    (@cosines[at], @sines[at]) = (halfway.cos(), halfway.sin())
  }
}

// Runs a block's ticks, or leaves the bench as it was if the scout was wrong.
fn Bench.follow(edit self, block: Block, edit readings: Readings) -> Verdict {
  claim never allocates

  readings.count = 0
  controller = block.controller else return :wrong
  noise = block.noise_after else return :wrong
  var trial = self, verdict = Verdict.exact, directions = Directions {}
  for first in 0..block_ticks by batch_ticks {
    directions.find(block, first)
    match trial.follow_batch(block, first, directions, edit readings) {
      :exact => {}
      :drifted => verdict = :drifted
      :wrong => return :wrong
    }
  }

  trial.machine.resume_noise(noise)
  trial.drive.catch_up(controller)
  self = trial
  verdict
}

// The long phases each get a loop that has only their own code in it.
simd fn Bench.follow_batch(
  edit self,
  block: Block,
  first: BatchStart,
  directions: Directions,
  edit readings: Readings,
) -> Verdict {
  match @drive.sequencer.phase {
    :hold => @follow_in(:hold, block, first, directions, edit readings)
    :brake => @follow_in(:brake, block, first, directions, edit readings)
    else => @follow_in(@drive.sequencer.phase, block, first, directions, edit readings)
  }
}

inline fn Bench.follow_in(
  edit self,
  phase: Phase,
  block: Block,
  first: BatchStart,
  directions: Directions,
  edit readings: Readings,
) -> Verdict {
  interval = readings.interval
  var verdict = Verdict.exact, until_reading = interval - @machine.ticks % interval
  for at in 0..batch_ticks {
    block.entries.prefetch(first + at + 12)  // The log is still in the other core's cache.
    entry = block.entries[first + at]
    guess = Guess {
      halfway: block.halfways[first + at],
      cos: directions.cosines[at],
      sin: directions.sines[at],
    }

    match @follow_tick(phase, entry, block.offsets[first + at], guess) {
      :exact => {}
      :drifted => verdict = :drifted
      :wrong => return :wrong
    }

    until_reading -= 1
    if until_reading == 0 {
      readings.add(@reading(entry.report(phase).rotor.speed))
      until_reading = interval
    }
  }

  verdict
}

data Guess { halfway: F64, cos: F64, sin: F64 }

// This is `tick`, with the controller's part taken from the log.
inline fn Bench.follow_tick(
  edit self,
  phase: Phase,
  entry: Entry,
  offsets: machine.Offsets,
  guess: Guess,
) -> Verdict {
  claim never allocates

  if @machine.read(offsets) != entry.counts { return :wrong }

  // The first of these two tests can't fail. It tells the compiler which phase to build for.
  report = entry.report(phase)
  if @drive.sequencer.phase != phase { return :wrong }
  @drive.supervise(machine.to_sample(entry.counts), report)
  if @drive.sequencer.phase != phase { return :wrong }

  var cos = guess.cos, sin = guess.sin, verdict = Verdict.exact
  halfway = @machine.halfway()
  if halfway != guess.halfway {
    (cos, sin, verdict) = (halfway.cos(), halfway.sin(), :drifted)
  }

  @note_angle(report.rotor.angle)
  @machine.step_with(:switching(entry.new_duties()), cos, sin)
  @note_levels()
  verdict
}
