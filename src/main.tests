// These tests run the real main.
import server/scenarios { run_command, start_command }

fn with_tool(scene: fn()) { scenarios.run(main, autostart: false, scene) }

// The rows of a trace, each split into its columns.
fn rows(output: Str) -> List<List<Text>> {
  table_text = output.cut_text("\n\n").0
  table_text.lines()[1..].map(line => line.words().map<Text>(word => word))
}

fn start_of(phase: Str, printed: [List<Text>]) -> F64 {
  first = printed.first_where(row => row[1] == phase) else panic("there's no such row")
  first[0].to_float() else panic("a row begins with its time")
}

test "a short cycle prints each phase, and a row every five seconds" with scenarios {
  with_tool(() => {
    run = run_command("--speed 2000 --hold 2s")
    expect run.exit_code == 0 and run.stderr == ""
    expect run.stdout.contains("\nresult       completed\n")
    expect run.stdout.ends_with("\nlimits       kept\n")

    printed = rows(run.stdout)
    var phases = printed.map(row => row[1])
    phases.dedup()
    expect phases.join(" ") == "park align blind-start spin-up hold brake blind-brake settle off"
    expect printed.map(row => row[0]).filter(time => time.ends_with(".000")).join(" ")
      == "0.000 5.000 10.000 15.000 20.000"

    expect (start_of("brake", printed) - start_of("hold", printed) - 2.0).abs() < 0.002
  })
}

test "a failed start is reported, and exits with 1" with scenarios {
  with_tool(() => {
    run = run_command("--drag 200")
    expect run.exit_code == 1
    expect run.stdout.contains(
      "result       fault no_start: the rotor didn't follow the blind start"
    )
    expect run.stdout.contains("angle error  none, since the observer never took over")
    printed = rows(run.stdout)
    expect printed[printed.size - 1][1..7].join(" ") == "off 0 - - 0.00 0.00"
  })
}

test "an unbalanced load is reported, and exits with 3" with scenarios {
  with_tool(() => {
    run = run_command("--imbalance 10 --at 12s")
    expect run.exit_code == 3
      and run.stdout.contains("result       unbalanced load, braked to rest")

    printed = rows(run.stdout)
    expect 12.0 < start_of("brake", printed) < 13.0
    expect printed.any(row => row[1] == "brake" and row[8] == "100")
  })
}

test "an imbalance is reported if it begins as the hold ends, or in the braking" with scenarios {
  with_tool(() => {
    run = run_command("--speed 4000 --hold 1s --imbalance 50 --at {each("16.5s", "20s")}")
    expect 16.5 < start_of("brake", rows(run.stdout)) < 16.6
    expect run.exit_code == 3
      and run.stdout.contains("result       unbalanced load, braked to rest")
  })
}

const seized = "fault seized: the rotor slowed faster than it was braked"

test "a bearing that seizes as the hold ends is reported, and exits with 1" with scenarios {
  set_time_limit(120s)
  with_tool(() => {
    run = run_command("--drag 500 --at 216.3s --every 100s")
    expect run.exit_code == 1 and run.stdout.contains("\nresult       {seized}\n")
    expect run.stdout.contains("\ndrive off    at 227.655 s, after 4,553,099 ticks\n")
  })
}

// The times of the rows that are neither the first nor at a change of phase.
fn other_times(printed: [List<Text>]) -> List<Text> {
  var times = List<Text>()
  for at in 1..printed.size {
    if printed[at][1] == printed[at - 1][1] { times.push(printed[at][0]) }
  }

  times
}

test "a cut gets a row at each end, and a line in the summary" with scenarios {
  (options, times, line) = each<(Str, Str, Str)>(
    ("--cut 0s --cut-for 2ms", "0.002 10.000 20.000", "off at 0.000 s, back at 0.002 s"),
    ("--cut 10s --cut-for 1ms", "10.000 10.001 20.000", "off at 10.000 s, back at 10.001 s"),
    (
      "--cut 12s --cut-for 50us",
      "10.000 12.000 12.000 20.000",
      "off at 12.000 s, back at 12.000 s",
    ),
    ("--cut 4s --cut-for 1s", "4.000", "off at 4.000 s, not back"),
  )

  with_tool(() => {
    trace = run_command("--speed 2000 --hold 2s --every 10s {options}").stdout
    expect other_times(rows(trace)).join(" ") == times
    summary = trace.cut_text("\nresult ").1 else panic("there's a summary")
    expect summary.lines()[1] == "mains        {line}"
  })
}

test "a cut that comes after the drive has gone off changes nothing" with scenarios {
  with_tool(() => {
    expect run_command("--drag 200 --cut {each("9s", "300000000h --cut-for 300000000h")}")
      == run_command("--drag 200")
  })
}

test "a brief trace is the full one's result, mains and limits lines" with scenarios {
  options = each("--speed 2000 --hold 0s", "--imbalance 50 --cut 5s --cut-for 1ms", "--cut 0s")
  with_tool(() => {
    full = run_command(options)
    kept = full.stdout.lines()
      .filter(line => ["result ", "mains ", "limits "].any(name => line.starts_with(name)))
    brief = run_command("{options} --brief --every 50us")
    expect brief.stdout == "{kept.join("\n")}\n" and brief.exit_code == full.exit_code
  })
}

test "a soft brake changes nothing before the braking, and then takes longer" with scenarios {
  options = "--speed 2000 --hold 3s --cut 11s --cut-for 1s --every 1s"
  with_tool(() => {
    (usual, soft) = (run_command(options), run_command("{options} --brake 50"))
    expect soft.exit_code == 0
    expect soft.stdout.cut_text(" brake ").0 == usual.stdout.cut_text(" brake ").0

    printed = rows(soft.stdout)
    expect 4.7 < start_of("settle", printed) - start_of("blind-brake", printed) < 4.8
    expect run_command("{options} --brake 100") == usual
    expect run_command("--help").stdout.contains("--brake PERCENT")
  })
}

test "a cycle that's braked for an imbalance or a fault prints the same at any setting"
    with scenarios {
  set_time_limit(120s)
  trouble = each("--imbalance 10 --at 12s", "--drag 300 --at 12s", "--cut 12s --cut-for 3s")
  with_tool(() => {
    options = "--speed 2500 --hold 10s --every 100ms {trouble}"
    usual = run_command(options)
    expect usual.exit_code != 0 and run_command("{options} --brake 20") == usual
  })
}

// No option is known to break a limit, so these machines are beyond what the options allow.
test "each limit that's broken is reported, and exits with 4" with scenarios {
  (setup, line) = each<(Setup, Str)>(
    (Setup { supply_volts: 35 }, "supply       35.00 to 35.00 V (limits 36 to 60)"),
    (Setup { supply_volts: 61 }, "supply       61.00 to 61.00 V (limits 36 to 60)"),
    (Setup { winding_celsius: -5000 }, "current      at most 12.05 A (limit 12)"),
    (Setup { drag_millinewton_meters: 30_000, trouble_tick: 200_000 }, "at most 99.69 degrees"),
  )

  plan = Plan { rpm: 2000, hold_ticks: 20_000 }
  scenarios.run(() => run_cycle(plan, setup, :full(20_000)), autostart: false, () => {
    run = run_command("")
    expect run.exit_code == 4 and run.stderr == ""
    expect run.stdout.contains(line) and run.stdout.ends_with("\nlimits       BROKEN\n")
  })

  scenarios.run(() => run_cycle(plan, setup, :brief), autostart: false, () => {
    run = run_command("")
    expect run.exit_code == 4 and run.stdout.ends_with("\nlimits       BROKEN\n")
  })
}

test "a trace can show every tick, and repeats exactly for the same seed" with scenarios {
  with_tool(() => {
    trace = run_command("--open-lead a --every 50us").stdout
    expect rows(trace)[..3].map(row => row[0]).join(" ") == "0.00000 0.00005 0.00010"
    expect trace.contains("fault open_winding")
    expect run_command("--open-lead a --every 50us").stdout == trace
    expect run_command("--open-lead a --every 50us --seed 2").stdout != trace
  })
}

test "a value that's out of range is refused" with scenarios {
  option = each(
    "--speed 1999",
    "--speed 12001",
    "--hold -1s",
    "--brake 19",
    "--brake 101",
    "--brake 50.5",
    "--brake 50%",
    "--brake",
    "--at -1s",
    "--every 49us",
    "--load 301",
    "--imbalance 51",
    "--drag 501",
    "--winding 101",
    "--supply 43",
    "--supply 53",
    "--angle 360",
    "--open-lead d",
    "--cut -1s",
    "--cut-for 1s",
    "--cut-for 49us --cut 1s",
    "--cut-for 0s --cut 1s",
  )

  with_tool(() => {
    run = run_command(option)
    expect run.exit_code == 2 and run.stdout == "" and run.stderr.contains(option.cut(' ').0)
  })
}

test "a reader that goes away ends the tool with 141" with scenarios {
  with_tool(() => {
    process = start_command("--drag 200")
    process.close_output()
    expect process.wait_for_exit(1m) == 141
  })
}
