// What the drive does when its sensors report things that the simulated machine never does.
import ../machine { Machine, Setup }
import ./sequencer { Phase }

const plan = Plan { rpm: 2000, hold_ticks: 20_000 }
const quiet = Sample { a: 2048, b: 2048, c: 2048, supply: 48 * 64 }

fn reach(phase: Phase) -> Drive {
  var drive = Drive(plan), motor = Machine(Setup {})
  while drive.sequencer.phase != phase {
    expect not drive.is_off()
    motor.step(drive.tick(motor.sample()))
  }

  drive
}

test "a bad reading in any phase switches the drive off for good, and names the fault" {
  running = reach(each(Phase.all[..8]))
  for (sample, fault) in [
    (Sample { ..quiet, a: 2048 + 1281 }, Fault.overcurrent),
    (Sample { ..quiet, b: 2048 - 1281 }, Fault.overcurrent),
    (Sample { ..quiet, c: 4095 }, Fault.overcurrent),
    (Sample { ..quiet, supply: 58 * 64 + 1 }, Fault.overvoltage),
    (Sample { ..quiet, supply: 38 * 64 - 1 }, Fault.undervoltage),
    (Sample { ..quiet, supply: 0 }, Fault.undervoltage),
  ] {
    var drive = copy running
    expect drive.tick(sample) is :off and drive.tick(quiet) is :off
    expect drive.sequencer.outcome == :fault(fault)
  }
}

test "a reading at the very edge is accepted" {
  var drive = Drive(plan)
  expect drive.tick(Sample { a: 2048 + 1280, b: 2048 - 1280, c: 2048, supply: each(38, 58) * 64 })
    is :switching(_)
}

test "current sensors that go dead at speed stop the drive within a third of a second" {
  var drive = reach(each(Phase.spin_up, :hold, :brake))
  for _ in 0..6000 { _ = drive.tick(quiet) }
  expect drive.is_off() and drive.sequencer.outcome == :fault(:lost_rotor)
}

test "in each phase, a controller that runs ahead does what `tick` does" {
  var drive = reach(each(Phase.all[..8]))
  for step in 0..200 {
    sample = Sample { a: 1950 + step, b: 2150 - step, c: 2048, supply: 2600 + 5 * step }
    if drive.is_off() { return }
    phase = drive.sequencer.phase
    ahead = drive.controller.step(phase, drive.sequencer.target(), sample)
    var behind = Drive { ..drive, controller: Controller() }
    behind.supervise(sample, ahead.report)
    behind.catch_up(ahead.after)
    gates = drive.tick(sample)
    expect behind.sequencer.phase != phase
      or (behind == drive and gates == :switching(ahead.duties))
  }
}
