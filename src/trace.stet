// Runs a cycle, and turns what happens into lines of text.
import ./bench { Bench, Interval, max_angle_error }
import ./board { ticks_per_second }
import ./firmware/sequencer { Outcome }
import ./machine { Cut }
import ./rows { decimal, seconds }

// A full trace has a row at the start, at each change of phase or of the mains, and at each
// multiple of its interval. A brief one has no rows, and only part of the summary.
pub type Detail = full(Interval) | brief

// No cycle lasts this many ticks.
const longest_interval = 1 << 56

pub fn run<E>(edit cycle: Bench, detail: Detail, print: fn([u8]) fails E) {
  claim (old cycle).leads_to(cycle)
  claim if succeeds { cycle.drive.is_off() }
  claim before summary(last, _) { (old cycle).leads_to(last) and last.drive.is_off() }

  interval: Interval = if detail is :full(ticks) { ticks } else { longest_interval }

  // A tick is 0.00005 s, so rows that aren't whole milliseconds apart need more places.
  places: rows.Places = if interval % (ticks_per_second / 1000) == 0 { 3 } else { 5 }
  if detail is :full(_) { print(rows.headings) }
  cycle.run_to_end<u8, E>(
    interval,
    (edit text, reading) => if detail is :full(_) { rows.add(edit text, reading, places) },
    print,
  )
  print(summary(cycle, detail))
}

fn summary(cycle: Bench, detail: Detail) -> Text {
  claim result.ends_with(if cycle.extremes.are_within_limits() { " kept\n" } else { " BROKEN\n" })

  outcome = "result       {verdict(cycle.drive.sequencer.outcome)}\n"
  mains = mains_line(cycle.machine.setup.cut, cycle.machine.ticks)
  limits = "limits       {if cycle.extremes.are_within_limits() { "kept" } else { "BROKEN" }}\n"
  match detail {
    :full(_) => "\n{outcome}{mains}{measurements(cycle)}{limits}"
    :brief => "{outcome}{mains}{limits}"
  }
}

fn measurements(cycle: Bench) -> Text {
  worst = cycle.extremes
  ticks = cycle.machine.ticks
  supply = "{decimal(worst.low_volts, 2)} to {decimal(worst.high_volts, 2)} V"
  angle_error = match worst.angle_error {
    some(degrees) => "at most {decimal(degrees, 2)} degrees (limit {max_angle_error})"
    none => "none, since the observer never took over"
  }

  """
    drive off    at {time(ticks)}, after {ticks.with_commas()} ticks
    current      at most {decimal(worst.amps, 2)} A (limit {machine.max_amps})
    supply       {supply} (limits {machine.min_volts} to {machine.max_volts})
    angle error  {angle_error}

    """
}

// This is empty unless the mains failed before the drive went off, at the tick `end`.
fn mains_line(cut: Cut?, end: Size) -> Text {
  Cut { off_tick, back_tick } = cut else return ""
  if off_tick >= end { return "" }

  back = if back_tick is some(tick) and tick < end { "back at {time(tick)}" } else { "not back" }
  "mains        off at {time(off_tick)}, {back}\n"
}

fn time(ticks: Size) -> Text { "{decimal(seconds(ticks), 3)} s" }

fn verdict(outcome: Outcome) -> Text {
  match outcome {
    :completed => "completed"
    :unbalanced => "unbalanced load, braked to rest"
    :fault(fault) => "fault {fault.name}: {fault.message}"
  }
}

test mains_line {
  none, 100                                 => ""
  Cut { off_tick: 100 }, 100                => ""
  Cut { off_tick: 0 }, 1                    => "mains        off at 0.000 s, not back\n"
  Cut { off_tick: 20, back_tick: 100 }, 100 => "mains        off at 0.001 s, not back\n"
  Cut { off_tick: 20, back_tick: 100 }, 101 => "mains        off at 0.001 s, back at 0.005 s\n"
}
