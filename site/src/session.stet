// The game that's being played, and the word that's being spelled.
import ./coast { sites }
import ./draft as drafting
import ./game { Game, Move }
import ./grid { Direction, Square }
import ./beach { Tide, last_tide }
import ./flood { Flood }
import ./outlook { Outlook }
import ./rack { Rack }
import ./words { Letter }

pub var site = sites[0]
pub var game = Game(@site.beach, Rack(@site.seed))
pub var draft = drafting.fresh(@game)
var tide_picked: Tide = 1

pub live objection = @game.objection_to(@draft)
pub live can_play = not @game.is_over()

pub live outlook = Outlook {
  floods: List.filled_by(last_tide, at => flood_of(at + 1)),
  past: @game.floods.size,
}

// The next tide, unless the player is looking further ahead.
pub live tide_shown: Tide = min(max(@tide_picked, @outlook.past + 1), last_tide)

fn flood_of(tide: Tide) -> Flood { @game.floods.get(tide - 1) else @game.preview(@draft, tide) }

pub fn look_at(tide: Tide) { @tide_picked = tide }

pub fn type_letter(letter: Letter) { drafting.type_letter(edit @draft, @game.wall, letter) }

pub fn add_tile(letter: Letter) { drafting.add_tile(edit @draft, @game.wall, letter) }

pub fn erase_letter() { drafting.erase(edit @draft, @game.wall) }

pub fn clear_draft() { @draft.word.clear() }

pub fn turn_draft() { @draft.direction = @draft.direction.turned() }

pub fn move_draft(start: Square) { @draft.start = start }

pub fn nudge_draft(direction: Direction, steps: Int) {
  drafting.nudge(edit @draft, direction, steps)
}

pub fn lay_word() { play(:lay(@draft)) }

fn play(move: Move) {
  // The page is already showing why a move would be refused.
  @game.play(move) catch _ { return }
  @draft = drafting.fresh(@game)
}
