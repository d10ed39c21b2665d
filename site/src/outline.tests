import ./grid { region_where }
import ./helpers { at }

fn loop_sizes(squares: [Square]) -> List<Int> {
  outlines(region_where(square => squares.has(square))).map(corners => corners.size)
}

expect loop_sizes([]) == []
expect loop_sizes([at(0, 0), at(1, 0), at(1, 1)]) == [8]
expect loop_sizes([at(0, 0), at(1, 1)]) == [4, 4]

test "a hole gets a loop of its own" {
  loops = outlines(region_where(square => square != at(3, 5)))
  expect loops[0].size == 50
  expect loops[1].map(corner => (corner.x, corner.y)) == [(4, 6), (4, 5), (3, 5), (3, 6)]
}
