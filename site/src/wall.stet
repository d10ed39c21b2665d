// The letters on the beach, and where a word may be added to them.
import json { Json }
import ./beach { Beach }
import ./grid { Direction, Grid, Square, all_squares }
import ./runs { blank, find_misspelling, is_crossword }
import ./words { Letter, text_of }

// A word and where it goes. It includes any letters that it crosses.
pub data Placement is Json { start: Square, direction: Direction, word: List<Letter> = [] }

pub data Tile { square: Square, letter: Letter }

pub type Misfit =
  | off_the_beach
  | not_sand(Square)
  | clash(Tile)
  | nothing_new
  | too_short
  | not_joined
  | not_a_word(Text)

pub type Wall { pub readonly letters: Grid<u8> }
  claim is_crossword(@letters)

pub fn Wall.new() -> Wall { Wall { letters: Grid.filled(blank) } }

pub fn Wall.letter_at(self, square: Square) -> Letter? { Letter.of(@letters.at(square)) }

pub fn Wall.has_letter(self, square: Square) -> Bool { @letters.at(square) != blank }

pub fn Wall.is_empty(self) -> Bool { not all_squares.any(square => @has_letter(square)) }

// The word's tiles, as far as the edge of the beach.
pub fn Placement.tiles(self) -> List<Tile> {
  var tiles = List<Tile>()
  for at, letter in @word {
    if @start.moved(@direction, at) is some(square) { tiles.push(Tile { square, letter }) }
  }

  tiles
}

// The tiles that have to come from the rack.
pub fn Wall.new_tiles(self, placement: Placement) -> List<Tile> {
  placement.tiles().filter(tile => not @has_letter(tile.square))
}

pub fn Wall.with_word(self, placement: Placement, beach: Beach) -> Wall {
  // No letter is moved or replaced, and none is put on a tent, on a rock or in the sea.
  claim if succeeds {
    every square: Square {
      result.letters.at(square) == @letters.at(square)
        or (beach.is_open_sand(square) and not @has_letter(square))
    }
  }

  tiles = placement.tiles()
  if tiles.size < placement.word.size { fail Misfit.off_the_beach }

  var letters = @letters
  for tile in tiles {
    if not beach.is_open_sand(tile.square) { fail Misfit.not_sand(tile.square) }
    if @has_letter(tile.square) and @letters.at(tile.square) != tile.letter {
      fail Misfit.clash(tile)
    }

    letters.set(tile.square, tile.letter)
  }

  @check_interlocks(@new_tiles(placement))
  if find_misspelling(letters) is some(run) { fail Misfit.not_a_word(run) }
  Wall { letters }
}

// The first word may go anywhere, and each later one has to touch what's there.
fn Wall.check_interlocks(self, added: [Tile]) {
  if added.is_empty() { fail Misfit.nothing_new }
  if added.any(tile => @touches(tile.square)) { return }
  if not @is_empty() { fail Misfit.not_joined }
  if added.size < 2 { fail Misfit.too_short }
}

pub fn Wall.touches(self, square: Square) -> Bool {
  square.neighbors().any(neighbor => @has_letter(neighbor))
}

// The unbroken letters next to a square, nearest first. `step` is 1 for those after it, or -1.
pub fn Wall.letters_beyond(self, square: Square, direction: Direction, step: Int) -> List<u8> {
  var letters = List<u8>(), last = square
  while last.moved(direction, step) is some(next) and @has_letter(next) {
    letters.push(@letters.at(next))
    last = next
  }

  letters
}

// A placement's word, with any letters that it extends.
pub fn Wall.whole_word(self, placement: Placement) -> Text {
  last = placement.tiles().last() else return ""
  before = @letters_beyond(placement.start, placement.direction, -1).reversed()
  after = @letters_beyond(last.square, placement.direction, 1)
  "{before.utf8_lossy()}{text_of(placement.word)}{after.utf8_lossy()}"
}
