import ./flood { Shore }
import ./helpers { across, at, test_cove, wall_of }

test "a surge starts in the sea, and covers just its flood before it begins to fade" {
  flood = Shore { beach: test_cove, wall: wall_of([across(4, 2, "DAM")]), tide: 3 }.flood()
  early = Surge(flood, 0.15)
  expect early.has_reached(at(5, 1)) and not early.has_reached(at(5, 3))

  full = Surge(flood, each(0.6, 0.8))
  expect full.opacity == 1.0
  expect all_squares.all(square => full.has_reached(square) == flood.is_wet(square))
}
