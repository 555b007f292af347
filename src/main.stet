// The command: it reads the options, runs one cycle and prints its trace.
import cli
import io
import ./bench { Bench }
import ./board
import ./firmware/sequencer { Plan, Rpm }
import ./firmware/strength { Strength }
import ./machine { Cut, Lead, Setup }
import ./trace { Detail }

const tick = 1s / board.ticks_per_second

type Time = Duration where it >= 0s, "can't be negative"
type Interval = Duration where it >= tick, "can't be less than a tick, which is 50us"

// These are the conditions that the machine is built for.
type LoadGrams = Int where 0 <= it <= 300
type ImbalanceGrams = Int where 0 <= it <= 50
type Drag = Int where 0 <= it <= 500
type Celsius = Int where 0 <= it <= 100
type SupplyVolts = Int where 44 <= it <= 52
type Degrees = Int where 0 <= it < 360

// Runs one spin cycle of sensorless motor firmware on a simulated centrifuge, and prints a trace.
data Options {
  speed: Rpm = 12_000,            // the speed to reach
  hold: Time = 3m,                // how long to stay at that speed
  brake: Strength = 100,          // how hard to brake, unless an imbalance or a fault is found
  every: Interval = 5s,           // the time between rows of the trace
  brief: Bool,                    // print only the summary's result, mains and limits
  load: LoadGrams = 150,          // the mass in the tubes
  imbalance: ImbalanceGrams = 0,  // the mass that has nothing opposite it
  drag: Drag = 0,                 // extra friction, in mN m; 200 jams the rotor
  at: Time = 0s,                  // when the imbalance and the drag begin
  cut: Time?,                     // when the mains fail
  cut_for: Interval?,             // how long they stay off, if not for good
  open_lead: Lead?,               // a motor lead that isn't connected
  winding: Celsius = 40,          // the motor's temperature
  supply: SupplyVolts = 48,       // the supply's voltage
  angle: Degrees = 70,            // where the rotor stands at first
  seed: Int = 1,                  // chooses the sensors' noise
} where cut_for is none or cut is not none, "--cut-for needs --cut"

Options is cli.Cli {
  speed as "--speed RPM",
  hold as "--hold TIME",
  brake as "--brake PERCENT",
  every as "--every TIME",
  load as "--load GRAMS",
  imbalance as "--imbalance GRAMS",
  drag as "--drag TORQUE",
  at as "--at TIME",
  cut as "--cut TIME",
  cut_for as "--cut-for TIME",
  open_lead as "--open-lead",
  winding as "--winding CELSIUS",
  supply as "--supply VOLTS",
  angle as "--angle DEGREES"
}

fn Options.plan(self) -> Plan {
  Plan { rpm: @speed, hold_ticks: @hold / tick, brake: @brake }
}

fn Options.setup(self) -> Setup {
  Setup {
    load_grams: @load,
    imbalance_grams: @imbalance,
    drag_millinewton_meters: @drag,
    trouble_tick: @at / tick,
    cut: @power_cut(),
    open_lead: @open_lead,
    winding_celsius: @winding,
    supply_volts: @supply,
    rotor_degrees: @angle,
    seed: @seed,
  }
}

fn Options.power_cut(self) -> Cut? {
  off_tick = (try @cut) / tick
  Cut { off_tick, back_tick: @cut_for.map(length => off_tick + length / tick) }
}

fn Options.detail(self) -> Detail {
  if @brief { :brief } else { :full(@every / tick) }
}

fn exit_code(cycle: Bench) -> u8 {
  // A broken limit is reported, whatever the firmware made of the cycle.
  claim (result == 4) == not cycle.extremes.are_within_limits()

  // Nor does a fault or an imbalance ever pass for success.
  claim if cycle.extremes.are_within_limits() {
    match cycle.drive.sequencer.outcome {
      :completed => result == 0
      :fault(_) => result == 1
      :unbalanced => result == 3
    }
  }

  if not cycle.extremes.are_within_limits() { return 4 }

  match cycle.drive.sequencer.outcome {
    :completed => 0
    :fault(_) => 1
    :unbalanced => 3
  }
}

// Prints the cycle's trace, and returns the exit code.
fn run_cycle(plan: Plan, setup: Setup, detail: Detail) -> u8 {
  // What's judged is a whole cycle of plain ticks, so the rules in rules/ hold of it.
  claim before exit_code(last) { Bench(plan, setup).leads_to(last) and last.drive.is_off() }
  claim result == cli.io_error_code or exit_code returned result

  var cycle = Bench(plan, setup)
  io.with_stdout(add => trace.run(edit cycle, detail, line => add(line))) catch e {
    return io.report(cli.io_error_code, "centrifuge: the trace is incomplete: {e}")
  }

  exit_code(cycle)
}

fn main() -> u8 {
  options = cli.read<Options>("centrifuge") catch e { return cli.report(e) }
  run_cycle(options.plan(), options.setup(), options.detail())
}
