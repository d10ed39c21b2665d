import ./grid { all_squares }
import ./helpers { at, test_cove }

test "a chart gives the heights, the rocks and the tents" {
  expect test_cove.tents == [at(4, 4), at(5, 5), at(8, 6)]
  expect test_cove.heights.at(at(5, 5)) == 3 and test_cove.heights.at(at(6, 4)) == 2
  expect test_cove.rocks.at(at(3, 2)) and not test_cove.rocks.at(at(2, 3))
}

test "the sea, a rock and a tent aren't open sand" {
  expect test_cove.is_open_sand(at(0, 1)) and test_cove.is_open_sand(at(0, 9))
  expect not test_cove.is_open_sand(each(at(0, 0), at(3, 2), at(4, 4)))
}

// The flood's proof takes every square of height 0 for the sea, so a beach mustn't have a pond. It
// has none if each such square leads straight out to the top or a side.
pub fn has_only_open_sea(beach: Beach) -> Bool {
  land = all_squares.filter(square => not beach.is_sea(square))
  all_squares.filter(square => beach.is_sea(square)).all(sea => {
    is_shut_in = land.any(other => other.column == sea.column and other.row < sea.row)
      and land.any(other => other.row == sea.row and other.column < sea.column)
      and land.any(other => other.row == sea.row and other.column > sea.column)
    not is_shut_in and not beach.rocks.at(sea) and not beach.tents.has(sea)
  })
}

test "a pond isn't open sea" {
  var beach = copy test_cove
  expect has_only_open_sea(beach)
  beach.heights.set(at(7, 6), 0)
  expect not has_only_open_sea(beach)
}
