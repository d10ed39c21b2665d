// The rack, and the buttons that the game is played with.
import icons { Icon }
import widgets/dialog
import widgets/toasts
import ./input { focus_beach }
import ./own_night
import ./session
import ./walkthrough { Walkthrough }
import ./wording
import ./words { is_vowel }

pub view Hand() {
  live is_blank = session.draft.word.is_empty()

  <div class="hand" role="presentation" on.click={focus_beach()}>
    <Rack/>
    <div class="actions">
      <button
        class="icon"
        aria-label="Erase a letter"
        data-tip="Erase a letter"
        data-tip-keys="Backspace"
        disabled={not session.can_play or @is_blank}
        on.click={session.erase_letter()}
      >
        <Icon name={icons.delete}/>
      </button>
      <button
        class="turn"
        data-tip="Turn the word"
        data-tip-keys="Space"
        disabled={not session.can_play}
        on.click={session.turn_draft()}
      >
        match session.draft.direction {
          :across => { <Icon name={icons.arrow_right}/> "Across" }
          :down => { <Icon name={icons.arrow_down}/> "Down" }
        }
      </button>
      <button
        class="primary"
        disabled={not session.can_play or session.objection is not none}
        on.click={session.lay_word()}
      >
        "Lay word"
      </button>
    </div>
  </div>
}

// This takes the hand's place while a model is watched.
pub view WatchControls(walkthrough: Walkthrough) {
  <div class="hand watching">
    <Rack/>
    <div class="actions">
      <button disabled={walkthrough.step == 0} on.click={session.watch_previous()}>
        <Icon name={icons.chevron_left}/>"Back"
      </button>
      <button
        class="primary"
        autofocus
        disabled={walkthrough.is_at_end()}
        on.click={session.watch_next()}
      >
        "Next"<Icon name={icons.chevron_right}/>
      </button>
      <button
        on.click={
          session.stop_watching()
          focus_beach()
        }
      >
        "Back to my night"
      </button>
    </div>
  </div>
}

view Rack() {
  live in_use = session.game.rack.slots_for(session.game.letters_needed(session.draft))

  <div class="rack" role="group" aria-label="Your letters">
    for slot, letter in session.game.rack.letters key slot {
      <button
        class="plain tile"
        class.vowel={is_vowel(letter)}
        disabled={not session.can_play or @in_use.has(slot)}
        on.click={session.add_tile(letter)}
      >
        "{Char(letter)}"
      </button>
    }
  </div>
}

fn ask_for_hint() {
  if not session.take_hint() {
    toasts.show("No short word fits. Try new letters, or sleep till dawn.")
  }
}

fn dig() {
  if session.dig() is some(refusal) { toasts.show(wording.about_refusal(refusal)) }
}

action turn_in() {
  skip if running

  at_risk = session.game.tents_at_risk().size
  detail = "You'll lay no more words, and {at_risk.with_noun("dry tent", "dry tents")} will flood."
  if at_risk == 0
      or await dialog.confirm("Sleep till dawn?", detail: detail, accept: "Sleep anyway") {
    session.turn_in()
  }

  focus_beach()
}

// Another tab may move while the question is open, and its count would then be wrong.
task withdraw_question {
  restart on own_night.night.diary

  turn_in.stop()
}

pub view Tools() {
  live is_finished = session.can_play and session.game.tents_at_risk().is_empty()
  live hints_left = own_night.night.hints_left()
  live can_hint = own_night.night.can_hint()

  <div class="tools" role="presentation" on.click={focus_beach()}>
    <button
      disabled={not session.can_play or own_night.night.word_to_undo() is none}
      on.click={session.undo()}
    >
      <Icon name={icons.undo_2}/>"Undo"
    </button>
    <button disabled={session.letter_to_dig is none} on.click={dig()}>
      <Icon name={icons.shovel}/>
      if session.letter_to_dig is some(letter) {
        "Dig out the {Char(letter)}"
      } else {
        "Dig ({session.game.digs_left})"
      }
    </button>
    <button disabled={not session.can_play or not @can_hint} on.click={ask_for_hint()}>
      <Icon name={icons.lightbulb}/>
      if @can_hint and @hints_left == 0 { "Last hint" } else { "Hint ({@hints_left})" }
    </button>
    <button
      disabled={not session.can_play or session.game.swaps_left == 0}
      on.click={session.swap()}
    >
      <Icon name={icons.shuffle}/>"New letters ({session.game.swaps_left})"
    </button>
    <button
      class="sleep"
      class.primary={@is_finished}
      disabled={not session.can_play}
      on.click={turn_in()}
    >
      <Icon name={icons.moon}/>"Sleep till dawn"
    </button>
  </div>
}
