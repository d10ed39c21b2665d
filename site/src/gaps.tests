import ./helpers { across, at, down, test_cove, wall_of }
import ./wall { Placement }

fn needed(placements: [Placement]) -> List<Int> {
  sandbags_needed(test_cove, wall_of(placements), test_cove.tents)
}

expect needed([]) == [1, 2, 3, 3]
expect needed([across(4, 2, "DAM")]) == [1, 1, 1, 1]
expect needed([across(4, 2, "DRY")]) == [0, 0, 0, 0]

test "nothing can save a tent that a vowel joins to the sea" {
  exposed = Beach { ..test_cove, tents: [at(5, 2)] }
  expect sandbags_needed(exposed, wall_of([across(5, 1, "AT")]), exposed.tents)[0] == hopeless
}
