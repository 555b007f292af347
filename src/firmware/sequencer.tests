const at_rest = Signs { is_still: true }

fn turning(speed: Int) -> Signs {
  Signs { is_locked: true, speed: speed * rpm, field_speed: handover_speed }
}

// Gives the same signs until the phase changes, and returns how many milliseconds that took.
fn Sequencer.wait(edit self, signs: Signs) -> Int {
  (phase, began) = (@phase, @ticks)
  while @phase == phase { @advance(signs) }
  (@ticks - began) * 1000 / second
}

// The signs that end each phase of a good cycle, and how long the phase then lasts.
const good_cycle = [
  (at_rest, 500),
  (at_rest, 500),
  (turning(600), 0),
  (turning(3000), 0),
  (turning(3000), 2000),
  (turning(400), 0),
  (Signs {}, 0),
  (at_rest, 500),
]

fn reach(phase: Phase, brake: Strength = 100, speed: Rpm = 3000) -> Sequencer {
  var sequencer = Sequencer(Plan { rpm: speed, hold_ticks: 2 * second, brake })
  for (signs, ms) in good_cycle[..Int(phase)] { expect sequencer.wait(signs) == ms }
  expect sequencer.phase == phase
  sequencer
}

test "a good cycle goes through every phase" { expect reach(each(Phase.all)).outcome == :completed }

test "an imbalance that's found while braking is reported, and the braking carries on" {
  var sequencer = reach(:brake)
  sequencer.advance(Signs { ..turning(3000), is_unbalanced: true })
  expect sequencer.phase == :brake and sequencer.outcome == :unbalanced
  expect sequencer.wait(turning(400)) == 0
  expect sequencer.phase == :blind_brake and sequencer.outcome == :unbalanced
}

const seizing = Signs { ..turning(3000), is_seized: true }

test "a seizure while braking is reported, and outranks an imbalance whichever came first" {
  wobbling = Signs { ..turning(3000), is_unbalanced: true }
  (first, then) = each(
    (seizing, turning(3000)),
    (seizing, wobbling),
    (wobbling, seizing),
    (turning(3000), Signs { ..seizing, is_unbalanced: true }),
  )

  var sequencer = reach(:brake)
  sequencer.advance(first)
  sequencer.advance(then)
  expect sequencer.phase == :brake and sequencer.outcome == :fault(:seized)
  for (signs, ms) in good_cycle[Int(Phase.brake)..] { expect sequencer.wait(signs) == ms }
  expect sequencer.phase == :off and sequencer.outcome == :fault(:seized)
}

test "a seizure doesn't replace `too_slow`" {
  var sequencer = reach(:hold)
  sequencer.advance(turning(2799))
  sequencer.advance(seizing)
  expect sequencer.phase == :brake and sequencer.outcome == :fault(:too_slow)
}

test "a fault that switches the drive off replaces a seizure" {
  (signs, ms, fault) = each<(Signs, Int, Fault)>(
    (Signs { ..seizing, trip: :overvoltage }, 0, :overvoltage),
    (Signs { ..seizing, is_locked: false }, 0, :lost_rotor),
    (seizing, 240_000, :no_braking),
  )

  var sequencer = reach(:brake)
  sequencer.advance(seizing)
  expect sequencer.wait(signs) == ms
  expect sequencer.phase == :off and sequencer.outcome == :fault(fault)
}

test "a cut that's ridden through excuses a slow hold, and doesn't stop its clock" {
  (speed, slowest) = each((3000, 2000), (2000, 1501))
  var sequencer = reach(:hold, speed: speed)
  expect sequencer.wait(Signs { ..turning(slowest), mains: :interrupted }) == 2000
  expect sequencer.phase == :brake and sequencer.outcome == :completed
}

test "no cut excuses a hold that's over 1,000 rpm short, or down to 1,500 rpm" {
  (speed, too_slow) = each((3000, 1999), (2000, 1500))
  var sequencer = reach(:hold, speed: speed)
  sequencer.advance(Signs { ..turning(too_slow), mains: each(Mains.changing, :interrupted) })
  expect sequencer.phase == :brake and sequencer.outcome == :fault(:too_slow)
}

const powerless = Signs { ..turning(2900), mains: :lost }

test "of `power_lost` and `too_slow` the first stands, and a seizure replaces neither" {
  (first, then, fault) = each<(Signs, Signs, Fault)>(
    (powerless, turning(2799), :power_lost),
    (powerless, Signs { ..seizing, is_unbalanced: true }, :power_lost),
    (turning(2799), powerless, :too_slow),
  )

  var sequencer = reach(:hold)
  sequencer.advance(first)
  sequencer.advance(then)
  expect sequencer.phase == :brake and sequencer.outcome == :fault(fault)
}

test "a long cut doesn't change the result of braking that has begun" {
  var sequencer = reach(:brake)
  sequencer.advance(powerless)
  expect sequencer.phase == :brake and sequencer.outcome == :completed
}

test "a soft brake gives way to the full one for good, once anything is found" {
  (phase, signs) = each<(Phase, Signs)>(
    (:hold, Signs { ..turning(3000), is_unbalanced: true }),
    (:hold, turning(2799)),
    (:hold, powerless),
    (:brake, Signs { ..turning(3000), is_unbalanced: true }),
    (:brake, seizing),
  )

  var sequencer = reach(phase, brake: 20)
  expect sequencer.target() == Target { rpm: 3000, brake: 20 }
  sequencer.advance(signs)
  expect sequencer.phase == :brake and sequencer.target().brake == 100
  expect sequencer.wait(turning(400)) == 0
  expect sequencer.phase == :blind_brake and sequencer.target().brake == 100
}

test "a soft brake has longer for its blind braking" {
  (brake, ms) = each((20, 15_000), (50, 7500))
  var sequencer = reach(:blind_brake, brake)
  expect sequencer.wait(turning(400)) == ms
  expect sequencer.phase == :off and sequencer.outcome == :fault(:no_braking)
}

test "a phase that goes wrong ends in time, with its own fault" {
  (phase, signs, ms, next, fault) = each<(Phase, Signs, Int, Phase, Fault)>(
    (:park, Signs {}, 5000, :off, :not_still),
    (:align, Signs {}, 5000, :off, :not_still),
    (:blind_start, Signs { ..turning(600), is_locked: false }, 6000, :off, :no_start),
    (:blind_start, turning(500), 6000, :off, :no_start),
    (:spin_up, turning(2900), 120_000, :brake, :too_slow),
    (:spin_up, turning(400), 0, :brake, :too_slow),
    (:spin_up, powerless, 0, :brake, :power_lost),
    (:hold, turning(2799), 0, :brake, :too_slow),
    (:hold, Signs { ..turning(1500), mains: :interrupted }, 0, :brake, :too_slow),
    (:hold, powerless, 0, :brake, :power_lost),
    (:hold, Signs { ..powerless, trip: :undervoltage }, 0, :off, :undervoltage),
    (:hold, Signs { ..turning(3000), is_locked: false }, 0, :off, :lost_rotor),
    (:brake, turning(401), 240_000, :off, :no_braking),
    (:blind_brake, turning(400), 5000, :off, :no_braking),
    (:settle, Signs {}, 5000, :off, :not_still),
  )

  var sequencer = reach(phase)
  expect sequencer.wait(signs) == ms
  expect sequencer.phase == next and sequencer.outcome == :fault(fault)
}
