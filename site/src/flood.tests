import ./helpers { across, at, down, test_cove, wall_of }
import ./wall { Placement }

fn flood_of(tide: Tide, placements: [Placement]) -> Flood {
  Shore { beach: test_cove, wall: wall_of(placements), tide }.flood()
}

fn wet_tents(tide: Tide, placements: [Placement]) -> List<Square> {
  flood = flood_of(tide, placements)
  test_cove.tents.filter(tent => flood.is_wet(tent))
}

test "each tide climbs farther, but none gets past a corner into the hollow" {
  expect wet_tents(each(1, 2), []) == [at(4, 4)]
  expect wet_tents(each(3, 4), []) == [at(4, 4), at(5, 5)]
}

test "consonants hold, and Y is one of them" { expect wet_tents(4, [across(4, 2, "DRY")]) == [] }

test "a vowel leaks, until there's a consonant in front of it or behind it" {
  expect wet_tents(1, [across(4, 2, "DAM")]) == [at(4, 4)]
  expect wet_tents(4, [across(4, 2, "DAM"), each(down(5, 1, "HA"), down(5, 2, "AT"))]) == []
}

test "consonants that meet at their corners are watertight" {
  flood = flood_of(4, [across(4, 2, "DAM"), down(5, 2, "AT")])
  expect flood.is_wet(at(5, 2)) and not flood.is_wet(at(4, 3)) and not flood.is_wet(at(6, 3))
}

test "a vowel carries water over high ground, but only once the water touches it" {
  expect not flood_of(2, [down(6, 6, "AT")]).is_wet(at(6, 6))
  expect wet_tents(3, [down(6, 6, "AT")]) == test_cove.tents
}

test "the route to a tent goes through the leak" {
  flood = flood_of(1, [across(4, 2, "DAM")])
  expect flood.route_to(at(4, 4)) == [at(5, 0), at(5, 1), at(5, 2), at(5, 3), at(4, 3), at(4, 4)]
  expect flood.route_to(at(5, 5)) == []
}
