// Gives the same reading for `ticks`, and expects the same answer to each.
fn MainsMonitor.expect_for(edit self, ticks: Int, supply: Count, answer: Mains) {
  for _ in 0..ticks { expect @update(supply) == answer }
}

const just_low = 42 * 64 - 1

test "a supply of 42 V is no cut" {
  var monitor = MainsMonitor()
  monitor.expect_for(50_000, 42 * 64, :steady)
}

test "the mains are lost once the supply has read low for 2.25 s" {
  var monitor = MainsMonitor()
  monitor.expect_for(44_999, just_low, :interrupted)
  monitor.expect_for(10, just_low, :lost)
}

test "only a reading of 43 V starts that count again" {
  (supply, answer) = each<(Count, Mains)>((43 * 64 - 1, :lost), (43 * 64, :interrupted))
  var monitor = MainsMonitor()
  monitor.expect_for(44_999, just_low, :interrupted)
  monitor.expect_for(1, supply, :interrupted)
  monitor.expect_for(10, just_low, answer)
}

test "the recovery ends 5 s after the mains return" {
  var monitor = MainsMonitor()
  monitor.expect_for(each(1, 40_000), just_low, :interrupted)
  monitor.expect_for(100_000, 44 * 64, :interrupted)
  monitor.expect_for(10, 44 * 64, :steady)
}
