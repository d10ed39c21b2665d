// The squares of the beach, and a value for each of them. Row 0 is nearest the sea.
import json { Json }

pub const columns = 15
pub const rows = 10

pub type Column = Int where 0 <= it < columns
pub type Row = Int where 0 <= it < rows
pub type Direction = across | down
pub Direction is Json

pub data Square is Json { column: Column, row: Row }

pub fn Direction.turned(self) -> Direction {
  if self == :across { :down } else { :across }
}

// Returns none if that's off the edge.
pub fn square_at(column: Int, row: Int) -> Square? {
  Square { column: try Column.of(column), row: try Row.of(row) }
}

pub fn Square.moved(self, direction: Direction, steps: Int) -> Square? {
  match direction {
    :across => square_at(@column + steps, @row)
    :down => square_at(@column, @row + steps)
  }
}

pub fn Square.steps_to(self, other: Square) -> Int {
  (@column - other.column).abs() + (@row - other.row).abs()
}

// Whether two squares share a side. Those that meet only at a corner don't.
pub fn are_beside(a: Square, b: Square) -> Bool {
  claim result
    == ((a.row == b.row and a.column - b.column is -1 | 1)
      or (a.column == b.column and a.row - b.row is -1 | 1))

  a.steps_to(b) == 1
}

pub fn Square.neighbors(self) -> List<Square> {
  claim every other: Square { result.has(other) == are_beside(self, other) }

  var found = List<Square>()
  if @row > 0 { found.push(Square { column: @column, row: @row - 1 }) }
  if @column > 0 { found.push(Square { column: @column - 1, row: @row }) }
  if @column < columns - 1 { found.push(Square { column: @column + 1, row: @row }) }
  if @row < rows - 1 { found.push(Square { column: @column, row: @row + 1 }) }
  found
}

// Every square, in reading order.
pub const all_squares =
  List.filled_by(columns * rows, at => Square { column: at % columns, row: at / columns })

pub proof fn lists_every_square() {
  claim every square: Square { all_squares.has(square) }

  prove every square: Square { all_squares[square.row * columns + square.column] == square }
}

pub data Grid<T> { cells: [[T; columns]; rows] }

pub fn Grid.filled<T: Copy>(value: T) -> Grid<T> { Grid { cells: [[value; columns]; rows] } }

pub fn Grid.at<T: Copy>(self, square: Square) -> T { @cells[square.row][square.column] }

pub fn Grid.set(edit self, square: Square, take value: T) {
  @cells[square.row][square.column] = value
}

// So a spec that says what's on every square describes just one grid.
pub proof fn is_known_by_its_squares(grid: Grid<u8>) {
  claim every other: Grid<u8> {
    if every square: Square { other.at(square) == grid.at(square) } { other == grid }
  }

  prove every other: Grid<u8> {
    if every square: Square { other.at(square) == grid.at(square) } { other == grid }
  } by {
    same_squares_same_grid(other, grid)
  }
}

proof fn same_squares_same_grid(a: Grid<u8>, b: Grid<u8>) {
  require every square: Square {
    a.cells[square.row][square.column] == b.cells[square.row][square.column]
  }

  claim a == b

  prove every row in 0..rows { a.cells[row] == b.cells[row] } by {
    prove every column in 0..columns { a.cells[row][column] == b.cells[row][column] } by {
      prove a.at(all_squares[row * columns + column]) == b.at(all_squares[row * columns + column])
    }
  }
}

pub fn region_where(is_marked: fn(Square) -> Bool) -> Grid<Bool> {
  var marks = Grid.filled(false)
  for square in all_squares { marks.set(square, is_marked(square)) }
  marks
}
