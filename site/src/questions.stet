// The two actions that ask first, since they can't be undone.
import widgets/dialog
import ./input { focus_beach }
import ./own_night
import ./session
import ./shown
import ./wording

pub action turn_in() {
  skip if running

  at_risk = shown.game.tents_at_risk().size
  detail = wording.before_sleeping(at_risk)
  if at_risk == 0
      or await dialog.confirm("Sleep till dawn?", detail: detail, accept: "Sleep anyway") {
    session.turn_in()
  }

  focus_beach()
}

pub action start_over() {
  skip if running

  detail = wording.before_starting_over
  if shown.is_dawn
      or await dialog.confirm("Start this beach over?", detail: detail, accept: "Clear the wall") {
    session.start_over()
  }

  focus_beach()
}

// Another tab may move while a question is open, and the player wasn't asked about that wall.
task withdraw_questions {
  restart on own_night.night.diary

  turn_in.stop()
  start_over.stop()
}
