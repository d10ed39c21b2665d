const corner = Square { column: 14, row: 9 }

expect corner.neighbors() == [Square { column: 14, row: 8 }, Square { column: 13, row: 9 }]
expect corner.moved(:across, -2) == Square { column: 12, row: 9 }
expect corner.moved(:across, 1) is none and corner.moved(:down, 1) is none
expect Set.of(all_squares).size == 150

test "setting a square leaves the others alone" (square: Square) {
  var marks = Grid.filled(false)
  marks.set(square, true)
  expect all_squares.filter(other => marks.at(other)) == [square]
}
