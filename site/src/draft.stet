// Editing the word that hasn't been laid yet. It may be anything until then, so that it can be
// spelled first and slid into place afterward.
import ./game { Game }
import ./grid { Direction, Square, all_squares }
import ./wall { Placement, Wall }
import ./words { Letter, longest_word }

const home = Square { column: 4, row: 4 }
const elbow_room = 6

// An empty draft near the middle of the beach, with room to spell a word.
pub fn fresh(game: Game) -> Placement {
  roomy = all_squares.filter(square => has_room(game, square))
  nearest = roomy.min_by(square => square.steps_to(home))
  Placement { start: nearest else home, direction: :across }
}

fn has_room(game: Game, start: Square) -> Bool {
  for steps in 0..elbow_room {
    square = start.moved(:across, steps) else return false
    if game.wall.has_letter(square) or not game.beach.is_open_sand(square) { return false }
  }

  true
}

// The square after the last letter.
pub fn cursor(draft: Placement) -> Square? { draft.start.moved(draft.direction, draft.word.size) }

// A tile from the rack hops over any letters that are in its way.
pub fn add_tile(edit draft: Placement, wall: Wall, letter: Letter) {
  var longer = copy draft
  while cursor(longer) is some(square) and wall.letter_at(square) is some(crossed) {
    longer.word.push(crossed)
  }

  longer.word.push(letter)
  if longer.word.size <= longest_word { draft = longer }
}

// Someone who's typing may spell out a crossing letter, or skip it.
pub fn type_letter(edit draft: Placement, wall: Wall, letter: Letter) {
  if cursor(draft) is some(square) and wall.letter_at(square) == letter {
    draft.word.push(letter)
  } else {
    add_tile(edit draft, wall, letter)
  }
}

// Takes off the last letter, and any that it had hopped over.
pub fn erase(edit draft: Placement, wall: Wall) {
  _ = draft.word.pop()
  while not draft.word.is_empty() {
    last = draft.start.moved(draft.direction, draft.word.size - 1) else return
    if not wall.has_letter(last) { return }
    _ = draft.word.pop()
  }
}

pub fn nudge(edit draft: Placement, direction: Direction, steps: Int) {
  if draft.start.moved(direction, steps) is some(start) { draft.start = start }
}

// How far along the draft a square is. An empty draft still has its first square.
pub fn offset_of(draft: Placement, square: Square) -> Int? {
  if square == draft.start { 0 } else { draft.tiles().find_where(tile => tile.square == square) }
}
