// Finds the words that a hint may lay. It only proposes them, and the game still checks each move.
import ./game { Game }
import ./grid { Direction, Square, all_squares }
import ./runs { blank }
import ./wall { Placement, is_tactful }
import ./words { Letter, all_words, is_vowel, is_word, letters_of }

// Longer words seldom make better walls, and take longer to search.
const longest_choice = 6

// A set of letters, with a bit for each.
type LetterSet = Int

// A square, as a word that runs through it finds it.
data Slot { square: Square, letter: Letter?, allowed: LetterSet, touches_wall: Bool }

// A word, and the letters of it that the rack can't supply.
data Candidate { word: Str, borrowed: LetterSet }

fn only(letter: u8) -> LetterSet { 1 << (letter - 'A') }

// Words that put their vowels and consonants on the same squares make the same wall, so this gives
// just one of them.
pub fn distinct_choices(game: Game) -> List<Placement> {
  claim every choice in result { is_tactful(choice, game.wall) }

  candidates = candidates_for(game.rack.letters)
  var choices = List<Placement>()
  for direction in Direction.all {
    for first in all_squares.filter(square => square.moved(direction, -1) is none) {
      choices.append(choices_along(game, first, direction, candidates))
    }
  }

  choices
}

fn choices_along(
  game: Game,
  first: Square,
  direction: Direction,
  candidates: [Candidate],
) -> List<Placement> {
  claim every choice in result { is_tactful(choice, game.wall) }

  is_first_word = game.wall.is_empty()
  slots = slots_from(game, first, direction)
  var on_line = 0
  for letter in slots.filter_map(slot => slot.letter) { on_line |= only(letter) }

  var found = Map<(Int, Int), Placement>()
  for candidate in candidates {
    invariant every _, choice in found { is_tactful(choice, game.wall) }

    if (candidate.borrowed & ~on_line) != 0 { continue }
    word = candidate.word
    for offset in 0..=slots.size - word.size {
      if not fits(word, slots, offset, is_first_word) { continue }
      shape = (offset, pattern_of(word))
      if found.has(shape) { continue }
      placement = Placement { start: slots[offset].square, direction, word: letters_of(word) }
      if game.rack.first_missing(game.letters_needed(placement)) is not none { continue }

      // This comes before the shape is taken, so that another word can still have it.
      if game.wall.may_hint(placement, game.beach) { found[shape] = placement }
    }
  }

  found.values()
}

fn candidates_for(rack: [Letter]) -> List<Candidate> {
  var held = [0; 26]
  for letter in rack { held[letter - 'A'] += 1 }

  var candidates = List<Candidate>()
  for word in all_words {
    if word.size > longest_choice { continue }
    var left = copy held, borrowed = 0
    for letter in word.bytes {
      left[letter - 'A'] -= 1
      if left[letter - 'A'] < 0 { borrowed |= only(letter) }
    }

    candidates.push(Candidate { word, borrowed })
  }

  candidates
}

// A leading 1, and then a bit for each letter, which is set for a vowel.
fn pattern_of(word: Str) -> Int {
  var pattern = 1
  for letter in word.bytes {
    pattern = 2 * pattern + (if is_vowel(letter) { 1 } else { 0 })
  }

  pattern
}

fn slots_from(game: Game, first: Square, direction: Direction) -> List<Slot> {
  var slots = List<Slot>(), next = some(first)
  while next is some(square) {
    slots.push(Slot {
      square,
      letter: game.wall.letter_at(square),
      allowed: letters_allowed(game, square, direction.turned()),
      touches_wall: game.wall.touches(square),
    })

    next = square.moved(direction, 1)
  }

  slots
}

// The letters that could be on a square without spoiling the run that crosses it.
fn letters_allowed(game: Game, square: Square, crossing: Direction) -> LetterSet {
  if game.wall.letter_at(square) is some(letter) { return only(letter) }
  if not game.beach.is_open_sand(square) { return 0 }

  before = game.wall.letters_beyond(square, crossing, -1).reversed()
  after = game.wall.letters_beyond(square, crossing, 1)
  var run = before + [blank] + after
  var allowed = 0
  for letter in game.rack.letters {
    run[before.size] = letter
    if run.size == 1 or is_word(run) { allowed |= only(letter) }
  }

  allowed
}

fn fits(word: Str, slots: [Slot], offset: Int, is_first_word: Bool) -> Bool {
  end = offset + word.size
  if offset > 0 and slots[offset - 1].letter is not none { return false }
  if end < slots.size and slots[end].letter is not none { return false }

  var interlocks = is_first_word
  for at, slot in slots[offset..end] {
    if (slot.allowed & only(word[at])) == 0 { return false }
    if slot.letter is none and slot.touches_wall { interlocks = true }
  }

  interlocks
}
