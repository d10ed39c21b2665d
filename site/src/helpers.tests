import time { Date }
import ./beach
import ./grid { Square }
import ./wall { Placement, Wall }
import ./words { letters_of }

pub fn at(column: Int, row: Int) -> Square { Square { column, row } }

// A gap three squares wide leads to two tents. The third is in a hollow, which meets the low ground
// only at a corner.
pub const test_cove = beach.from_chart("""
  0  0  0  0  0  0  0  0  0  0  0  0  0  0  0
  1  1  1  1  1  1  1  1  1  1  1  1  1  1  1
  5  5  5  1# 1  1  1  1# 5  5  5  5  5  5  5
  5  5  5  5  1  1  1  5  5  5  5  5  5  5  5
  5  5  5  5  1^ 2  2  5  5  5  5  5  5  5  5
  5  5  5  5  3  3^ 3  5  5  5  5  5  5  5  5
  5  5  5  5  5  5  5  1  1^ 5  5  5  5  5  5
  5  5  5  5  5  5  5  5  5  5  5  5  5  5  5
  5  5  5  5  5  5  5  5  5  5  5  5  5  5  5
  5  5  5  5  5  5  5  5  5  5  5  5  5  5  5
  """)

pub fn across(column: Int, row: Int, word: Str) -> Placement {
  Placement { start: at(column, row), direction: :across, word: letters_of(word) }
}

pub fn down(column: Int, row: Int, word: Str) -> Placement {
  Placement { start: at(column, row), direction: :down, word: letters_of(word) }
}

// Builds a wall in the test cove.
pub fn wall_of(placements: [Placement]) -> Wall {
  var built = Wall()
  for placement in placements { built = built.with_word(placement, test_cove) }
  built
}

pub fn date_of(text: Str) -> Date { Date.parse(text) else panic("that isn't a date") }

// The model for 2027-01-04.
pub const four_words: List<Placement> = [
  across(0, 4, "STERNS"), across(5, 3, "IMPURE"), down(8, 2, "BURPED"), across(8, 6, "EXISTS"),
]

// This wins that day within par, from another opening.
pub const five_words: List<Placement> = [
  across(3, 3, "SMITES"), down(8, 3, "SPRUCE"), across(0, 4, "TRIO"), down(5, 2, "MINION"),
  across(7, 6, "MUSTER"),
]

// This wins that day too, but is a word over par.
pub const seven_words: List<Placement> =
  four_words + [down(0, 4, "STILLS"), across(0, 6, "INDIUM"), across(0, 8, "LABOUR")]
