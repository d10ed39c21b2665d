import ./game { test_game }
import ./helpers { across, at, down, wall_of }
import ./words { letters_of, text_of }

// The drafts here start two squares before this O.
fn crossing() -> Wall { wall_of([down(2, 7, "TOP")]) }

fn typed(keys: Str) -> Placement {
  var draft = across(0, 8, "")
  for letter in letters_of(keys) { type_letter(edit draft, crossing(), letter) }
  draft
}

expect text_of(typed(each("SHORE", "SHRE")).word) == "SHORE"
expect text_of(typed("FLOOD").word) == "FLOOD"
expect text_of(typed("SHORELINES").word) == "SHORELINE"

test "a tile from the rack is never taken for the crossing letter" {
  var draft = typed("FL")
  add_tile(edit draft, crossing(), 'O')
  expect text_of(draft.word) == "FLOO"
}

test "erasing goes back over a crossing letter, and stops at nothing" {
  var draft = typed("SHR")
  for left in ["SH", "S", "", ""] {
    erase(edit draft, crossing())
    expect text_of(draft.word) == left
  }
}

test "a draft can't be nudged off the beach" {
  var draft = typed("SH")
  nudge(edit draft, :across, -1)
  nudge(edit draft, :down, 1)
  expect draft == across(0, 9, "SH")
  expect offset_of(draft, at(1, 9)) == 1 and offset_of(draft, at(2, 9)) is none
}

test "a fresh draft keeps clear of tents and letters" {
  var game = test_game([], "AT")
  game.play(:lay(across(5, 3, "AT")))
  expect fresh(game) == across(5, 4, "")
}
