// The game that's being played or watched, and the word that's being spelled.
import ./beach { Tide, last_tide }
import ./coast { Site }
import ./daily
import ./game { Move, Refusal }
import ./grid { Direction, Square }
import ./outlook { Outlook }
import ./own_night
import ./sound
import ./tab_site
import ./tides
import ./walkthrough { Walkthrough, walkthrough_of }
import ./words { Letter }
import ./draft as drafting

pub var draft = drafting.fresh(own_night.night.game)
var tide_picked: Tide = 1

// While a model is watched, the page shows its game in place of the player's own night.
pub var watching: Walkthrough? = none

pub live is_watching = @watching is not none
pub live game = @watching?.game() else own_night.night.game
live tides_seen = @game.floods.size - tides.waiting.size
pub live objection = @game.objection_to(@draft)
pub live is_dawn = @tides_seen == last_tide
pub live has_preview = not tides.is_coming_in and not @is_dawn
pub live can_play = @has_preview and not @is_watching

// The picked letter, while the spade is free to be used on it.
pub live letter_to_dig = if @can_play and @draft.word.is_empty() and @game.digs_left > 0 {
  @game.wall.letter_at(@draft.start)
} else {
  none
}

pub live outlook = Outlook(@game, @draft, @tides_seen)

// The next tide, unless the player is looking further ahead.
pub live tide_shown: Tide = if @has_preview {
  max(@tide_picked, @tides_seen + 1)
} else {
  min(@tides_seen + 1, last_tide)
}

pub fn look_at(tide: Tide) { @tide_picked = tide }

pub fn type_letter(letter: Letter) { drafting.type_letter(edit @draft, @game.wall, letter) }

pub fn add_tile(letter: Letter) { drafting.add_tile(edit @draft, @game.wall, letter) }

pub fn erase_letter() { drafting.erase(edit @draft, @game.wall) }

pub fn clear_draft() { @draft.word.clear() }

pub fn turn_draft() { @draft.direction = @draft.direction.turned() }

pub fn move_draft(start: Square) { @draft.start = start }

pub fn nudge_draft(direction: Direction, steps: Int) {
  drafting.nudge(edit @draft, direction, steps)
}

pub fn lay_word() {
  if @objection is none { sound.word(@draft.word) }
  play(:lay(@draft))
}

pub fn undo() {
  @draft = own_night.undo() else return
  own_night.save()
}

// Returns false if there's no word to suggest.
pub fn take_hint() -> Bool {
  @draft = own_night.take_hint() else return false
  own_night.save()
  true
}

pub fn swap() { play(:swap) }

// Returns the reason if the picked letter has to stay.
pub fn dig() -> Refusal? {
  if @game.objection_to_digging(@draft.start) is some(refusal) { return refusal }
  play(:dig(@draft.start))
  none
}

pub fn turn_in() { play(:turn_in) }

pub fn visit(site: Site) {
  own_night.visit(site)
  switch_to(none)
}

pub fn start_over() {
  own_night.start_over()
  switch_to(none)
  own_night.save()
}

pub fn watch() {
  if not own_night.night.game.is_over() { return }
  model = walkthrough_of(own_night.site) else return
  own_night.mark_model_watched()
  switch_to(model)
}

pub fn watch_next() {
  if edit @watching is some(shown) { shown.go_on() }
}

pub fn watch_previous() {
  if edit @watching is some(shown) { shown.go_back() }
}

pub fn stop_watching() { switch_to(none) }

// Shows a model, or else the player's own night, with nothing in hand.
fn switch_to(take model: Walkthrough?) {
  @watching = model
  @draft = drafting.fresh(@game)
  @tide_picked = 1
}

fn play(move: Move) {
  // The page is already showing why a move would be refused.
  if not own_night.play(move) { return }
  @draft = drafting.fresh(@game)
  own_night.save()
}
