// The rack, and the buttons that the game is played with.
import icons { Icon }
import widgets/toasts
import ./hand
import ./input { focus_beach }
import ./own_night
import ./questions
import ./session
import ./shown
import ./walkthrough { Walkthrough }
import ./watching
import ./wording
import ./words { is_vowel }

pub view Hand() {
  <div class="hand" role="presentation" on.click={focus_beach()}>
    <Rack/>
    <div class="actions">
      <button
        class="icon"
        aria-label="Erase a letter"
        data-tip="Erase a letter"
        data-tip-keys="Backspace"
        disabled={not shown.can_play or hand.is_empty}
        on.click={hand.erase_letter()}
      >
        <Icon name={icons.delete}/>
      </button>
      <button
        class="turn"
        data-tip="Turn the word"
        data-tip-keys="Space"
        disabled={not shown.can_play}
        on.click={hand.turn()}
      >
        match hand.draft.direction {
          :across => { <Icon name={icons.arrow_right}/> "Across" }
          :down => { <Icon name={icons.arrow_down}/> "Down" }
        }
      </button>
      <button
        class="primary"
        disabled={not shown.can_play or hand.objection is not none}
        on.click={session.lay_word()}
      >
        "Lay word"
      </button>
    </div>
  </div>
}

// This takes the hand's place while a model is watched.
pub view WatchControls(walkthrough: Walkthrough) {
  <div class="hand watching">
    <Rack/>
    <div class="actions">
      <button disabled={walkthrough.step == 0} on.click={watching.go_back()}>
        <Icon name={icons.chevron_left}/>"Back"
      </button>
      <button
        class="primary"
        autofocus
        disabled={walkthrough.is_at_end()}
        on.click={watching.go_on()}
      >
        "Next"<Icon name={icons.chevron_right}/>
      </button>
      <button
        on.click={
          session.show_own_night()
          focus_beach()
        }
      >
        "Back to my night"
      </button>
    </div>
  </div>
}

view Rack() {
  live in_use = shown.game.rack.slots_for(shown.game.letters_needed(hand.draft))

  <div class="rack" role="group" aria-label="Your letters">
    for slot, letter in shown.game.rack.letters key slot {
      <button
        class="plain tile"
        class.vowel={is_vowel(letter)}
        disabled={not shown.can_play or @in_use.has(slot)}
        on.click={hand.add_tile(letter)}
      >
        "{Char(letter)}"
      </button>
    }
  </div>
}

fn ask_for_hint() {
  if not session.take_hint() { toasts.show(wording.no_hint_fits) }
}

fn dig() {
  if session.dig() is some(refusal) { toasts.show(wording.about_refusal(refusal)) }
}

pub view Tools() {
  live is_finished = shown.can_play and shown.game.tents_at_risk().is_empty()
  live hints_left = own_night.night.hints_left()
  live can_hint = own_night.night.can_hint()

  <div class="tools" role="presentation" on.click={focus_beach()}>
    <button
      disabled={not shown.can_play or own_night.night.word_to_undo() is none}
      on.click={session.undo()}
    >
      <Icon name={icons.undo_2}/>"Undo"
    </button>
    <button disabled={hand.letter_to_dig is none} on.click={dig()}>
      <Icon name={icons.shovel}/>
      if hand.letter_to_dig is some(letter) {
        "Dig out the {Char(letter)}"
      } else {
        "Dig ({shown.game.digs_left})"
      }
    </button>
    <button disabled={not shown.can_play or not @can_hint} on.click={ask_for_hint()}>
      <Icon name={icons.lightbulb}/>
      if @can_hint and @hints_left == 0 { "Last hint" } else { "Hint ({@hints_left})" }
    </button>
    <button disabled={not shown.can_play or shown.game.swaps_left == 0} on.click={session.swap()}>
      <Icon name={icons.shuffle}/>"New letters ({shown.game.swaps_left})"
    </button>
    <button
      class="sleep"
      class.primary={@is_finished}
      disabled={not shown.can_play}
      on.click={questions.turn_in()}
    >
      <Icon name={icons.moon}/>"Sleep till dawn"
    </button>
  </div>
}
