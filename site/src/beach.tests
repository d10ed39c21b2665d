import ./helpers { at, has_only_open_sea, test_cove }

test "a chart gives the heights, the rocks and the tents" {
  expect test_cove.tents == [at(4, 4), at(5, 5), at(8, 6)]
  expect test_cove.heights.at(at(5, 5)) == 3 and test_cove.heights.at(at(6, 4)) == 2
  expect test_cove.rocks.at(at(3, 2)) and not test_cove.rocks.at(at(2, 3))
}

test "the sea, a rock and a tent aren't open sand" {
  expect test_cove.is_open_sand(at(0, 1)) and test_cove.is_open_sand(at(0, 9))
  expect not test_cove.is_open_sand(each(at(0, 0), at(3, 2), at(4, 4)))
}

test "a pond isn't open sea" {
  var beach = copy test_cove
  expect has_only_open_sea(beach)
  beach.heights.set(at(7, 6), 0)
  expect not has_only_open_sea(beach)
}
