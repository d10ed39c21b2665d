import random
import ./helpers { across, at, down, test_cove, wall_of }
import ./wall { Placement }

fn needed(placements: [Placement]) -> List<Int> {
  sandbags_needed(test_cove, wall_of(placements), test_cove.tents)
}

expect needed([]) == [1, 2, 3, 3]
expect needed([across(4, 2, "DAM")]) == [1, 1, 1, 1]
expect needed([across(4, 2, "DRY")]) == [0, 0, 0, 0]

test "nothing can save a tent that a vowel joins to the sea" {
  exposed = Beach { ..test_cove, tents: [at(5, 2)] }
  expect sandbags_needed(exposed, wall_of([across(5, 1, "AT")]), exposed.tents)[0] == hopeless
}

// Some sandbag has to go on any route that the water takes, so this tries each of its squares.
fn can_be_held(shore: Shore, sandbags: Int) -> Bool {
  flood = shore.flood()
  tent = shore.beach.tents.first_where(tent => flood.is_wet(tent)) else return true
  sandbags > 0 and flood.route_to(tent).any(square => {
    var plugged = copy shore
    plugged.beach.rocks.set(square, true)
    is_free = shore.beach.is_open_sand(square) and not shore.wall.has_letter(square)
    is_free and can_be_held(plugged, sandbags - 1)
  })
}

test "the count is the fewest sandbags that a plain search finds" (seed: Int) {
  set_time_limit(120s)
  var dice = random.new(seed)
  var beach = Beach { ..test_cove, tents: [at(4, 4), at(9, 3)] }
  for square in all_squares.filter(square => square.row > 1) {
    beach.heights.set(square, min(1 + dice.below(8), 5))
  }

  wall = wall_of([across(4, 2, "DAM"), down(5, 2, "AIM")])
  var sunken = copy beach
  for tent in beach.tents { sunken.heights.set(tent, 1) }
  for before, count in sandbags_needed(beach, wall, beach.tents) {
    shore = Shore { beach: sunken, wall, tide: before + 1 }
    expect can_be_held(shore, count) and (count == 0 or not can_be_held(shore, count - 1))
  }
}
