// The letters on the beach, where a word may be added to them, and which may be dug out.
import json { Json }
import ./beach { Beach }
import ./grid {
  Direction, Grid, Square, all_squares, are_beside, columns, is_known_by_its_squares,
  lists_every_square, rows,
}
import ./runs { blank, find_misspelling, gains_avoided_word, is_crossword, is_tactful_change }
import ./words { Letter, text_of }

part proofs/wall

// A word and where it goes. It includes any letters that it crosses.
pub data Placement is Json { start: Square, direction: Direction, word: List<Letter> = [] }

pub data Tile { square: Square, letter: Letter }

// Why the wall can't take a word, or lose a letter.
pub type Misfit =
  | off_the_beach
  | not_sand(Square)
  | clash(Tile)
  | nothing_new
  | too_short
  | not_joined
  | not_a_word(Text)
  | breaks_a_word(Text)

pub type Wall { pub readonly letters: Grid<u8> }
  claim is_crossword(@letters)

pub fn Wall.new() -> Wall { Wall { letters: Grid.filled(blank) } }

pub fn Wall.letter_at(self, square: Square) -> Letter? { Letter.of(@letters.at(square)) }

pub fn Wall.has_letter(self, square: Square) -> Bool { @letters.at(square) != blank }

pub fn Wall.is_empty(self) -> Bool {
  claim result == every square: Square { not @has_letter(square) }

  proof lists_every_square()
  not all_squares.any(square => @has_letter(square))
}

pub spec fn has_two_letters(wall: Wall) -> Bool {
  any first: Square {
    wall.has_letter(first) and any second: Square { second != first and wall.has_letter(second) }
  }
}

// The letter that a word has on a square, or none if it doesn't cover that square.
pub spec fn letter_on(placement: Placement, square: Square) -> Letter? {
  (right, below) = (square.column - placement.start.column, square.row - placement.start.row)
  (along, aside) = if placement.direction == :across { (right, below) } else { (below, right) }
  if aside == 0 and 0 <= along < placement.word.size { placement.word[along] } else { none }
}

pub spec fn stays_on_the_beach(placement: Placement) -> Bool {
  match placement.direction {
    :across => placement.start.column + placement.word.size <= columns
    :down => placement.start.row + placement.word.size <= rows
  }
}

// Whether `letters` has the word's letters where they were put, and is the wall everywhere else.
pub spec fn is_written_over(letters: Grid<u8>, placement: Placement, wall: Wall) -> Bool {
  every square: Square {
    letters.at(square) == (letter_on(placement, square) else wall.letters.at(square))
  }
}

// Whether `letters` is bare on one square, and is the wall everywhere else.
pub spec fn is_dug_from(letters: Grid<u8>, hole: Square, wall: Wall) -> Bool {
  every square: Square {
    letters.at(square) == if square == hole { blank } else { wall.letters.at(square) }
  }
}

// Whether every run would still be a word, with one square bare.
pub spec fn leaves_only_words(hole: Square, wall: Wall) -> Bool {
  opaque

  every dug: Grid<u8> {
    if is_dug_from(dug, hole, wall) { is_crossword(dug) }
  }
}

pub spec fn adds_letter(placement: Placement, wall: Wall, square: Square) -> Bool {
  letter_on(placement, square) is not none and not wall.has_letter(square)
}

// The first word has two letters or more. A later one puts a new letter beside an old one.
pub spec fn interlocks(placement: Placement, wall: Wall) -> Bool {
  if every square: Square { not wall.has_letter(square) } { return placement.word.size >= 2 }
  any square: Square {
    adds_letter(placement, wall, square)
      and any other: Square { are_beside(square, other) and wall.has_letter(other) }
  }
}

pub spec fn has_room_for(tile: Tile, wall: Wall, beach: Beach) -> Bool {
  beach.is_open_sand(tile.square)
    and (not wall.has_letter(tile.square) or wall.letters.at(tile.square) == tile.letter)
}

// Whether the word is all on open sand, and agrees with each letter that it crosses.
pub spec fn has_room(placement: Placement, wall: Wall, beach: Beach) -> Bool {
  stays_on_the_beach(placement) and every square: Square {
    if letter_on(placement, square) is some(letter) {
      has_room_for(Tile { square, letter }, wall, beach)
    }
  }
}

// Whether laying a word would neither make one that hints avoid, nor lengthen a run into one.
pub spec fn is_tactful(placement: Placement, wall: Wall) -> Bool {
  opaque

  every written: Grid<u8> {
    if is_written_over(written, placement, wall) { is_tactful_change(wall.letters, written) }
  }
}

// The word's tiles, as far as the edge of the beach.
pub fn Placement.tiles(self) -> List<Tile> {
  claim result.size <= @word.size and (result.size == @word.size) == stays_on_the_beach(self)
  claim every at, tile in result {
    tile.square == @start.moved(@direction, at) and tile.letter == @word[at]
  }

  claim every tile: Tile {
    result.has(tile) == (letter_on(self, tile.square) == tile.letter)
  }

  var tiles = List<Tile>()
  for at, letter in @word {
    if @start.moved(@direction, at) is some(square) { tiles.push(Tile { square, letter }) }
  }

  tiles
}

// The tiles that have to come from the rack.
pub fn Wall.new_tiles(self, placement: Placement) -> List<Tile> {
  claim every tile: Tile {
    result.has(tile)
      == (letter_on(placement, tile.square) == tile.letter and not @has_letter(tile.square))
  }

  placement.tiles().filter(tile => not @has_letter(tile.square))
}

pub fn Wall.with_word(self, placement: Placement, beach: Beach) -> Wall {
  claim if succeeds { is_written_over(result.letters, placement, self) }
  claim if succeeds {
    has_room(placement, self, beach) and interlocks(placement, self)
  }

  claim if succeeds { has_two_letters(result) }

  // No word that keeps the rules is refused.
  claim if fails and has_room(placement, self, beach) and interlocks(placement, self) {
    every written: Grid<u8> {
      if is_written_over(written, placement, self) { not is_crossword(written) }
    }
  }

  letters = @letters_with(placement, beach)
  @check_interlocks(placement)
  proof is_known_by_its_squares(letters)
  if find_misspelling(letters) is some(run) { fail Misfit.not_a_word(run) }
  proof leaves_two_letters(placement, self, Wall { letters })
  Wall { letters }
}

fn Wall.letters_with(self, placement: Placement, beach: Beach) -> Grid<u8> {
  claim succeeds == has_room(placement, self, beach)
  claim if succeeds { is_written_over(result, placement, self) }

  tiles = placement.tiles()
  if tiles.size < placement.word.size { fail Misfit.off_the_beach }

  var letters = @letters
  for at, tile in tiles {
    invariant every done in tiles[..at] {
      letters.at(done.square) == done.letter and has_room_for(done, self, beach)
    }

    invariant every square: Square {
      if letter_on(placement, square) is none { letters.at(square) == @letters.at(square) }
    }

    if not beach.is_open_sand(tile.square) { fail Misfit.not_sand(tile.square) }
    if @has_letter(tile.square) and @letters.at(tile.square) != tile.letter {
      fail Misfit.clash(tile)
    }

    letters.set(tile.square, tile.letter)
  }

  letters
}

// What's left may be in pieces, but each of its runs has to be a word.
pub fn Wall.without_letter(self, hole: Square) -> Wall {
  claim succeeds == leaves_only_words(hole, self)
  claim if succeeds { is_dug_from(result.letters, hole, self) }

  var letters = @letters
  letters.set(hole, blank)
  proof is_known_by_its_squares(letters)
  if find_misspelling(letters) is some(run) { fail Misfit.breaks_a_word(run) }
  Wall { letters }
}

// Whether there's room for a word, and it would make none that hints avoid.
pub fn Wall.may_hint(self, placement: Placement, beach: Beach) -> Bool {
  claim result == (has_room(placement, self, beach) and is_tactful(placement, self))

  letters = @letters_with(placement, beach) catch _ { return false }
  proof is_known_by_its_squares(letters)
  not gains_avoided_word(@letters, letters)
}

// The first word may go anywhere, and each later one has to touch what's there.
fn Wall.check_interlocks(self, placement: Placement) {
  proved require stays_on_the_beach(placement)
  claim succeeds == interlocks(placement, self)

  added = @new_tiles(placement)
  prove every square: Square {
    if letter_on(placement, square) is some(letter) and not @has_letter(square) {
      added.has(Tile { square, letter })
    }
  }

  prove if every square: Square { not @has_letter(square) } { added.size == placement.word.size }
  if added.is_empty() { fail Misfit.nothing_new }
  if added.any(tile => @touches(tile.square)) { return }
  if not @is_empty() { fail Misfit.not_joined }
  if added.size < 2 { fail Misfit.too_short }
}

pub fn Wall.touches(self, square: Square) -> Bool {
  claim result == any other: Square { are_beside(square, other) and @has_letter(other) }

  square.neighbors().any(neighbor => @has_letter(neighbor))
}

// The unbroken letters next to a square, nearest first. `step` is 1 for those after it, or -1.
pub fn Wall.letters_beyond(self, square: Square, direction: Direction, step: Int) -> List<u8> {
  var letters = List<u8>(), last = square
  while last.moved(direction, step) is some(next) and @has_letter(next) {
    letters.push(@letters.at(next))
    last = next
  }

  letters
}

// A placement's word, with any letters that it extends.
pub fn Wall.whole_word(self, placement: Placement) -> Text {
  last = placement.tiles().last() else return ""
  before = @letters_beyond(placement.start, placement.direction, -1).reversed()
  after = @letters_beyond(last.square, placement.direction, 1)
  "{before.utf8_lossy()}{text_of(placement.word)}{after.utf8_lossy()}"
}
