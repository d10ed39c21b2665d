// The word in hand: what's being spelled, where it is, and what laying it would do.
import ./draft as drafting
import ./grid { Direction, Square }
import ./outlook { Outlook }
import ./shown
import ./wall { Placement }
import ./words { Letter }

pub var draft = drafting.fresh(shown.game)

pub live is_empty = @draft.word.is_empty()
pub live objection = shown.game.objection_to(@draft)
pub live outlook = Outlook(shown.game, @draft, shown.tides_seen)

// The picked letter, while the spade is free to be used on it.
pub live letter_to_dig = if shown.can_play and @is_empty and shown.game.digs_left > 0 {
  shown.game.wall.letter_at(@draft.start)
} else {
  none
}

pub fn hold(take word: Placement) { @draft = word }

// Empties the hand, and picks a square with room for a word.
pub fn reset() { @draft = drafting.fresh(shown.game) }

pub fn type_letter(letter: Letter) { drafting.type_letter(edit @draft, shown.game.wall, letter) }

pub fn add_tile(letter: Letter) { drafting.add_tile(edit @draft, shown.game.wall, letter) }

pub fn erase_letter() { drafting.erase(edit @draft, shown.game.wall) }

pub fn erase_word() { @draft.word.clear() }

pub fn turn() { @draft.direction = @draft.direction.turned() }

pub fn move_to(start: Square) { @draft.start = start }

pub fn nudge(direction: Direction, steps: Int) { drafting.nudge(edit @draft, direction, steps) }
