// The game that's being played, and the word that's being spelled.
import ./coast { sites }
import ./draft as drafting
import ./game { Game, Move }
import ./grid { Direction, Square }
import ./rack { Rack }
import ./words { Letter }

pub var site = sites[0]
pub var game = Game(@site.beach, Rack(@site.seed))
pub var draft = drafting.fresh(@game)

pub live objection = @game.objection_to(@draft)
pub live can_play = not @game.is_over()

pub fn type_letter(letter: Letter) { drafting.type_letter(edit @draft, @game.wall, letter) }

pub fn add_tile(letter: Letter) { drafting.add_tile(edit @draft, @game.wall, letter) }

pub fn erase_letter() { drafting.erase(edit @draft, @game.wall) }

pub fn clear_draft() { @draft.word.clear() }

pub fn turn_draft() { @draft.direction = @draft.direction.turned() }

pub fn move_draft(start: Square) { @draft.start = start }

pub fn nudge_draft(direction: Direction, steps: Int) {
  drafting.nudge(edit @draft, direction, steps)
}

pub fn lay_word() { play(:lay(@draft)) }

fn play(move: Move) {
  // The page is already showing why a move would be refused.
  @game.play(move) catch _ { return }
  @draft = drafting.fresh(@game)
}
