// The player's actions that reach past the word in hand: moves, hints, beaches and watching.
import ./coast { Site }
import ./game { Move, Refusal }
import ./hand
import ./own_night
import ./shown
import ./sound
import ./walkthrough { walkthrough_of }
import ./watching

pub fn lay_word() {
  if hand.objection is none { sound.word(hand.draft.word) }
  play(:lay(hand.draft))
}

pub fn swap() { play(:swap) }

// Returns the reason if the picked letter has to stay.
pub fn dig() -> Refusal? {
  if shown.game.objection_to_digging(hand.draft.start) is some(refusal) { return refusal }
  play(:dig(hand.draft.start))
  none
}

pub fn turn_in() { play(:turn_in) }

fn play(move: Move) {
  // The page is already showing why a move would be refused.
  if not own_night.play(move) { return }
  hand.reset()
  own_night.save()
}

pub fn undo() {
  word = own_night.undo() else return
  hand.hold(word)
  own_night.save()
}

// Returns false if there's no word to suggest.
pub fn take_hint() -> Bool {
  word = own_night.take_hint() else return false
  hand.hold(word)
  own_night.save()
  true
}

pub fn start_over() {
  own_night.start_over()
  show_own_night()
  own_night.save()
}

pub fn visit(site: Site) {
  own_night.load_saved_night(site)
  show_own_night()
  own_night.mark_visited()
}

pub fn show_model() {
  if not own_night.night.game.is_over() { return }
  model = walkthrough_of(own_night.site) else return
  own_night.mark_model_watched()
  watching.start(model)
  reset_hand_and_preview()
}

pub fn show_own_night() {
  watching.stop()
  reset_hand_and_preview()
}

fn reset_hand_and_preview() {
  hand.reset()
  shown.look_at(1)
}
