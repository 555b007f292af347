// Bearings that seize, and sound ones that mustn't be taken for them.
import ../board { ticks_per_second }
import ../firmware/sequencer { Outcome }

test "a bearing that seizes at speed ends in a fault, with the rotor at rest" {
  setup = Setup { load_grams: 0, drag_millinewton_meters: 500, trouble_tick: 15 * ticks_per_second }
  cycle = spin(2000, setup, hold_seconds: 60)
  expect cycle.outcome == :fault(:too_slow) and cycle.phases == Phase.all
  expect cycle.final_rpm == 0.0
}

// A jam slows a full rotor least, with a cold winding, near 8,200 rpm. The onsets at 2,000 rpm go
// on until the brake phase is over.
test "whenever a bearing seizes, it's reported if the brake phase lasts 1.5 s more" {
  set_time_limit(120s)
  step = each(0..20)
  (rpm, onset_ms) = each((8500, 31_300 + 50 * step), (2000, 12_500 + 600 * step))
  setup = Setup {
    load_grams: 300,
    imbalance_grams: each(0, 50),
    drag_millinewton_meters: 200,
    trouble_tick: onset_ms * ms,
    winding_celsius: 0,
  }

  cycle = spin(rpm, setup)
  if cycle.dragged_ticks >= jam_ticks { expect cycle.outcome == :fault(:seized) }
  expect cycle.phases == Phase.all
}

// The brake slows an empty rotor most, with a hot winding, near 6,000 rpm. A tube that bursts there
// adds a jolt, whose size depends on the rotor's angle.
test "the quickest stop of a sound machine isn't taken for a seizure" {
  set_time_limit(120s)
  (imbalance_grams, outcome) = each<(Int, Outcome)>((0, :completed), (50, :unbalanced))
  setup = Setup {
    load_grams: 0,
    imbalance_grams,
    drag_millinewton_meters: 40,
    trouble_tick: 18 * ticks_per_second + 3001 * each(0..20),
    winding_celsius: 100,
    supply_volts: 52,
  }

  expect spin(6500, setup).outcome == outcome
}
