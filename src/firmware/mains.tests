// Gives the same reading for `ticks`, and expects the same answer to each.
fn MainsMonitor.expect_for(edit self, ticks: Int, supply: Count, answer: Mains) {
  for _ in 0..ticks { expect @update(supply) == answer }
}

const just_low = 42 * 64 - 1

fn low_for(ticks: Int) -> MainsMonitor {
  var monitor = MainsMonitor()
  monitor.expect_for(1, just_low, :changing)
  monitor.expect_for(ticks - 1, just_low, :interrupted)
  monitor
}

test "a supply of 42 V is no cut" {
  var monitor = MainsMonitor()
  monitor.expect_for(50_000, 42 * 64, :steady)
}

test "the mains are lost once the supply has read low for 2.25 s" {
  var monitor = low_for(44_999)
  monitor.expect_for(10, just_low, :lost)
}

test "only a reading of 43 V starts the count of low readings again" {
  (supply, answer) = each<(Count, Mains)>((43 * 64 - 1, :lost), (43 * 64, :changing))
  var monitor = low_for(44_999)
  _ = monitor.update(supply)
  monitor.expect_for(1, just_low, answer)
}

test "the recovery ends 5 s after the mains return, however the motor then loads them" {
  var monitor = low_for(each(1, 40_000))
  loaded = each(44, 42) * 64
  monitor.expect_for(1, 44 * 64, :changing)
  monitor.expect_for(99_999, loaded, :interrupted)
  monitor.expect_for(10, loaded, :steady)
}

test "a leap of more than a quarter of a volt is the mains' return, even if they never read low" {
  (rise, answer) = each<(Int, Mains)>((16, :steady), (17, :changing))
  var monitor = MainsMonitor()
  monitor.expect_for(10, 45 * 64, :steady)
  monitor.expect_for(1, 45 * 64 + rise, answer)
  monitor.expect_for(10, 45 * 64 + rise, :steady)
}
