// Where things are in the picture, in its own units. The canvas scales them to fit.
import ./grid { Square, columns, rows, square_at }

pub const cell = 60.0
pub const sky_height = 78.0
pub const width = cell * F64(columns)
pub const height = sky_height + cell * F64(rows)

pub data Point { x: F64, y: F64 }

pub fn center_of(square: Square) -> Point {
  Point { x: (F64(square.column) + 0.5) * cell, y: sky_height + (F64(square.row) + 0.5) * cell }
}

pub fn square_under(point: Point) -> Square? {
  square_at(
    try (point.x / cell).floor().to_int(),
    try ((point.y - sky_height) / cell).floor().to_int(),
  )
}

expect square_under(Point { x: 61.0, y: 79.0 }) == Square { column: 1, row: 0 }
expect square_under(Point { x: 61.0, y: 77.0 }) is none
