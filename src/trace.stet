// Runs a cycle, and turns what happens into lines of text.
import ./bench { Bench, max_angle_error }
import ./board { ticks_per_second }
import ./firmware/datasheet { rpm }
import ./firmware/sequencer { Outcome }
import ./machine

pub type Interval = Size where it > 0

const headings: List<Text> = [
  "rpm", "estimate", "error/deg", "id/A", "iq/A", "supply/V", "wobble/%",
]

// Prints a row at the start, at each change of phase and at each multiple of `interval` ticks.
pub fn run<E>(edit cycle: Bench, interval: Interval, print: fn(Str) fails E) {
  // A tick is 0.00005 s, so rows that aren't whole milliseconds apart need more places.
  places = if interval % (ticks_per_second / 1000) == 0 { 3 } else { 5 }
  print(columns("time/s", "phase", headings))
  print(row(cycle, places))
  while not cycle.drive.is_off() {
    was_driving = cycle.drive.sequencer.phase.is_driving()
    cycle.run(interval - cycle.machine.ticks % interval)
    print(row(cycle, places, was_driving))
  }

  print(summary(cycle))
}

fn columns(time: Str, phase: Str, values: [Text]) -> Text {
  "{time.pad_start(9)}  {phase.pad_end(11)}{values.map(value => value.pad_start(10)).join("")}\n"
}

// `was_driving` keeps the wobble in the row at which braking begins.
fn row(cycle: Bench, time_places: Int, was_driving: Bool = false) -> Text {
  phase = cycle.drive.sequencer.phase
  (d, q) = cycle.machine.dq_amps()
  columns(decimal(seconds(cycle), time_places), phase.title, [
    decimal(cycle.machine.rpm(), 0),
    if phase.is_observed { "{(cycle.drive.observer.speed + rpm / 2) / rpm}" } else { "-" },
    if cycle.angle_error is some(degrees) { decimal(degrees, 2) } else { "-" },
    decimal(d, 2),
    decimal(q, 2),
    decimal(cycle.machine.supply_volts, 2),
    if phase.is_driving() or was_driving { "{cycle.drive.balance.percent()}" } else { "-" },
  ])
}

fn seconds(cycle: Bench) -> F64 { F64(cycle.machine.ticks) / F64(ticks_per_second) }

// Adding zero turns -0 into 0.
fn decimal(value: F64, places: Int) -> Text { (value.round_to(places) + 0.0).to_fixed(places) }

fn summary(cycle: Bench) -> Text {
  worst = cycle.extremes
  supply = "{decimal(worst.low_volts, 2)} to {decimal(worst.high_volts, 2)} V"
  angle_error = match worst.angle_error {
    some(degrees) => "at most {decimal(degrees, 2)} degrees (limit {max_angle_error})"
    none => "none, since the observer never took over"
  }

  """

    result       {verdict(cycle.drive.sequencer.outcome)}
    drive off    at {decimal(seconds(cycle), 3)} s, after {cycle.machine.ticks.with_commas()} ticks
    current      at most {decimal(worst.amps, 2)} A (limit {machine.max_amps})
    supply       {supply} (limits {machine.min_volts} to {machine.max_volts})
    angle error  {angle_error}
    limits       {if worst.are_within_limits() { "kept" } else { "BROKEN" }}

    """
}

fn verdict(outcome: Outcome) -> Text {
  match outcome {
    :completed => "completed"
    :unbalanced => "unbalanced load, braked to rest"
    :fault(fault) => "fault {fault.name}: {fault.message}"
  }
}

test decimal {
  -0.004, 2   => "0.00"
  -0.006, 2   => "-0.01"
  11_999.6, 0 => "12000"
}
