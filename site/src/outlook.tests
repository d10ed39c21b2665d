import ./helpers { across, down, leaky_game, test_cove }

fn fates(draft: Placement, tides_seen: Int) -> List<Fate> {
  outlook = Outlook(leaky_game(), draft, tides_seen)
  test_cove.tents.map(tent => outlook.fate_of(tent))
}

test "a camper isn't called soaked until the tide has been shown" {
  expect fates(across(0, 8, ""), 0) == [:threatened(1), :threatened(3), :safe]
  expect fates(across(0, 8, ""), 1) == [:soaked(1), :threatened(3), :safe]
}

test "a draft that plugs the leak changes the tides to come, and not the one that has been" {
  expect fates(down(5, 1, "HA"), 1) == [:soaked(1), :safe, :safe]
}
