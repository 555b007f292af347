// What's taken for an unbalanced load, and what mustn't be.
import ../board { ticks_per_second }
import ../firmware/sequencer { Outcome }

test "8 g is braked gently to rest long before full speed, even in a full rotor" {
  cycle = spin(12_000, Setup { imbalance_grams: each(8, 50), load_grams: each(0, 300) })
  expect cycle.outcome == :unbalanced and cycle.top_rpm < 2500.0
  expect cycle.phases
    == [:park, :align, :blind_start, :spin_up, :brake, :blind_brake, :settle, :off]
  cycle.expect_gentle_stop()
}

test "2 g is left to finish, even in an empty rotor" {
  expect spin(2000, Setup { imbalance_grams: 2, load_grams: 0 }, hold_seconds: 30).outcome
    == :completed
}

test "the threshold is about 4 g in an empty rotor, and 6 g in a full one" {
  set_time_limit(120s)
  (load_grams, imbalance_grams, outcome) = each<(Int, Int, Outcome)>(
    (0, 3, :completed),
    (0, 4, :unbalanced),
    (300, 5, :completed),
    (300, 6, :unbalanced),
  )

  cycle = spin(2000, Setup { load_grams, imbalance_grams }, hold_seconds: 10)
  expect cycle.outcome == outcome
  cycle.expect_gentle_stop()
}

test "a tube that bursts at full speed is braked without overcharging the supply" {
  set_time_limit(120s)
  setup = Setup { imbalance_grams: 30, trouble_tick: 40 * ticks_per_second, supply_volts: 52 }
  cycle = spin(12_000, setup, hold_seconds: 600)
  expect cycle.outcome == :unbalanced and cycle.phases == Phase.all and cycle.seconds < 110
  cycle.expect_gentle_stop()
}

// The onsets are 1.5 s apart, from the start until the rotor is nearly at rest.
test "whenever an imbalance begins, it's reported if the rotor stays fast for 1.5 s more" {
  set_time_limit(120s)
  (load_grams, imbalance_grams) = each((0, 50), (300, 8))
  onset = each(0..30) * 3 * ticks_per_second / 2
  cycle = spin(4000, Setup { load_grams, imbalance_grams, trouble_tick: onset })
  expect cycle.outcome is :completed | :unbalanced
  if cycle.troubled_ticks >= 3 * ticks_per_second / 2 { expect cycle.outcome == :unbalanced }
  cycle.expect_gentle_stop()
}

test "a bearing that binds just as the detector starts isn't taken for an imbalance" {
  setup = Setup {
    load_grams: 0,
    imbalance_grams: 2,
    drag_millinewton_meters: 179,
    trouble_tick: 181_140,
    winding_celsius: 58,
    supply_volts: 44,
    rotor_degrees: 96,
    seed: 989_978,
  }

  expect spin(2566, setup, hold_seconds: 10).outcome == :fault(:too_slow)
}

test "a bearing that seizes at 1,700 rpm doesn't lift 3 g over the threshold" {
  setup = Setup {
    load_grams: 0,
    imbalance_grams: 3,
    drag_millinewton_meters: 500,
    trouble_tick: 185_530,
    winding_celsius: 100,
    supply_volts: 52,
    rotor_degrees: 97,
    seed: 504_621,
  }

  expect spin(3000, setup).outcome == :fault(:too_slow)
}

// The jolt is worst in an empty rotor, and near the speed at which the detector is fully alert. The
// rotor goes from 1,100 to 2,500 rpm in the first of these times, and back in the second.
test "a balanced rotor reads well under the threshold, at whatever speed its bearing seizes" {
  set_time_limit(120s)
  step = each(0..25)
  onset_ms = each(8000 + 100 * step, 14_500 + 220 * step)
  setup = Setup { load_grams: 0, drag_millinewton_meters: 500, trouble_tick: onset_ms * ms }

  expect spin(3000, setup).most_wobble <= most_balanced_wobble
}
