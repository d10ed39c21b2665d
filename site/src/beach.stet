// The lie of the land: how high each square is, and where the rocks and the tents are.
import ./grid { Grid, Square, columns, rows }

pub const last_tide = 4

// The dunes are above the high-water line.
pub const dune_height = last_tide + 1

// The sea has height 0, and tide N covers the ground up to height N.
pub type Height = Int where 0 <= it <= dune_height
pub type Tide = Int where 1 <= it <= last_tide

pub data Beach { heights: Grid<Height>, rocks: Grid<Bool>, tents: List<Square> }

pub fn Beach.is_sea(self, square: Square) -> Bool { @heights.at(square) == 0 }

pub fn Beach.is_open_sand(self, square: Square) -> Bool {
  claim result
    == (@heights.at(square) > 0
      and not @rocks.at(square)
      and every tent in @tents { tent != square })

  not @is_sea(square) and not @rocks.at(square) and not @tents.has(square)
}

// Reads a chart that's written in the source. Each square is its height, followed by # for a rock
// or ^ for a tent.
pub fn from_chart(chart: Str) -> Beach {
  var beach = Beach { heights: Grid.filled(0), rocks: Grid.filled(false), tents: [] }
  lines = chart.lines()
  if lines.size != rows { panic("a chart has the wrong number of rows") }
  for row, line in lines {
    marks = line.words().list()
    if marks.size != columns { panic("a chart has the wrong number of columns") }
    for column, mark in marks {
      square = Square { column, row }
      beach.heights.set(square, Int(mark[0] - '0'))
      beach.rocks.set(square, mark.ends_with("#"))
      if mark.ends_with("^") { beach.tents.push(square) }
    }
  }

  beach
}
