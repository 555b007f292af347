// Following a scout has to give what plain ticks would.
import ./board { ticks_per_second }
import ./machine { Cut }

// The plain version of `run_to_end`, with no scout.
fn Bench.plain_readings(edit self, interval: Interval) -> List<Reading> {
  var readings = List<Reading>()
  readings.push(@reading(0))
  while not @drive.is_off() {
    phase = @drive.sequencer.phase
    @tick()
    now = @machine.ticks
    is_edge = @machine.setup.cut is some(cut) and (now == cut.off_tick or now == cut.back_tick)
    if now % interval == 0 or is_edge or @drive.sequencer.phase != phase {
      readings.push(@reading(@drive.controller.observer.speed))
    }
  }

  readings
}

// Every reading has to be the same, and so has the state at the end.
fn expect_plain_results(plan: Plan, setup: Setup, interval: Interval) {
  var plain = Bench(plan, setup), fast = Bench(plan, setup), readings = List<Reading>()
  fast.run_to_end<Reading>(
    interval,
    (edit list, reading) => list.push(reading),
    piece => readings.extend(piece),
  )
  expect readings == plain.plain_readings(interval)
  expect fast.drive == plain.drive and fast.extremes == plain.extremes
  expect fast.machine.halfway() == plain.machine.halfway()
}

test "following a scout gives the results of running tick by tick" {
  set_time_limit(120s)
  (rpm, setup, interval) = each<(Int, Setup, Int)>(
    (12_000, Setup { load_grams: 0, winding_celsius: 100, supply_volts: 44 }, 2000),
    (3000, Setup { imbalance_grams: 10, trouble_tick: 13 * ticks_per_second }, 7),
    (2000, Setup { drag_millinewton_meters: 200 }, block_ticks),
    (2000, Setup { open_lead: :b }, 1),
  )

  expect_plain_results(Plan { rpm, hold_ticks: 2 * ticks_per_second }, setup, interval)
}

test "following a scout changes nothing if the trouble begins at the edge of a block" {
  set_time_limit(120s)
  setup = Setup { drag_millinewton_meters: 500, trouble_tick: 2 * block_ticks + each(-1, 0, 1) }
  expect_plain_results(Plan { rpm: 2000, hold_ticks: 0 }, setup, 100)
}

// These onsets move that change to different places in a block.
test "following a scout changes nothing if a soft brake goes to full strength" {
  set_time_limit(120s)
  trouble_tick = 16 * ticks_per_second + 300 * each(0..4)
  setup = each(
    Setup { imbalance_grams: 10, trouble_tick },
    Setup { drag_millinewton_meters: 300, trouble_tick },
  )

  expect_plain_results(Plan { rpm: 3000, hold_ticks: 0, brake: 20 }, setup, 100)
}

// Blocks begin at multiples of their size until the first change of phase.
test "following a scout changes nothing if the mains fail or return at the edge of a block" {
  set_time_limit(120s)
  edge = 4 * block_ticks + each(-1, 0, 1)
  (off_tick, back_tick) = each((edge, edge + 50), (edge - 50, edge), (edge, edge + 1))
  setup = Setup { drag_millinewton_meters: 500, cut: Cut { off_tick, back_tick } }
  expect_plain_results(Plan { rpm: 2000, hold_ticks: 0 }, setup, 1000)
}

test "following a scout changes nothing in any conditions" (
  given: Conditions,
  hold_ticks: u16,
  interval: u16,
) {
  set_time_limit(120s)
  expect_plain_results(Plan { rpm: 2000, hold_ticks }, given.setup(), Int(interval) + 1)
}

test "following a scout changes nothing with any cut" (
  given: Conditions,
  outage: Outage,
  interval: u16,
) {
  set_time_limit(120s)
  setup = Setup { ..given.setup(), cut: outage.cut() }
  expect_plain_results(Plan { rpm: 2500, hold_ticks: 0 }, setup, Int(interval) + 1)
}

// While it's braked from this speed, the rotor holds the supply above the mains.
test "following a scout changes nothing with a cut that no sample shows" {
  set_time_limit(120s)
  setup = Setup { load_grams: 0, cut: cut_at(21_000, 1000) }
  expect_plain_results(Plan { rpm: 7500, hold_ticks: 0 }, setup, 100_000)
}

// A scout that's wrong only makes the program slow, so no other test would show it.
test "the scout is right in each phase" {
  set_time_limit(120s)
  var bench = Bench(Plan { rpm: 2000, hold_ticks: ticks_per_second }, Setup {})
  var block = Block.boxed(), verdicts = List<Verdict>()
  var readings = Readings(1000, bench.reading(0))
  bench.run(1)
  while not bench.drive.is_off() {
    var ahead = Scout.starting_from(bench.drive, bench.machine) else panic("it's switching")
    var noise = copy bench.machine.noise
    block.prepare(edit noise)
    ahead.run(edit block)
    verdict = bench.follow(block, edit readings)
    if verdict is :wrong { bench.run(block_ticks) }
    if verdict is :wrong or bench.machine.rpm() > 600.0 { verdicts.push(verdict) }
  }

  // Each of the eight changes of phase spoils one block.
  expect verdicts.count(verdict => verdict is :wrong) == 8
  expect verdicts.count(verdict => verdict is :drifted) < verdicts.size / 4
}
