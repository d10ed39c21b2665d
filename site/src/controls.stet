// The rack, and the buttons that act on the draft.
import icons { Icon }
import ./input { focus_beach }
import ./session
import ./words { is_vowel }

pub view Hand() {
  live is_blank = session.draft.word.is_empty()

  <div class="hand" on.click={focus_beach()}>
    <Rack/>
    <div class="actions">
      <button
        class="icon"
        aria-label="Erase a letter"
        data-tip="Erase a letter"
        data-tip-keys="Backspace"
        disabled={not session.can_play or @is_blank}
        on.click={session.erase_letter()}
      >
        <Icon name={icons.delete}/>
      </button>
      <button
        class="turn"
        data-tip="Turn the word"
        data-tip-keys="Space"
        disabled={not session.can_play}
        on.click={session.turn_draft()}
      >
        match session.draft.direction {
          :across => { <Icon name={icons.arrow_right}/> "Across" }
          :down => { <Icon name={icons.arrow_down}/> "Down" }
        }
      </button>
      <button
        class="primary"
        disabled={not session.can_play or session.objection is not none}
        on.click={session.lay_word()}
      >
        "Lay word"
      </button>
    </div>
  </div>
}

view Rack() {
  live in_use = session.game.rack.slots_for(session.game.letters_needed(session.draft))

  <div class="rack" role="group" aria-label="Your letters">
    for slot, letter in session.game.rack.letters key slot {
      <button
        class="plain tile"
        class.vowel={is_vowel(letter)}
        disabled={not session.can_play or @in_use.has(slot)}
        on.click={session.add_tile(letter)}
      >
        "{Char(letter)}"
      </button>
    }
  </div>
}
