// Keys, the pointer and touch.
import test_tabs { BrowserTab, css }
import ./grid { Square }
import ./helpers { at, bucket_cove, cove_words, down, logbook_of, night_after_laying }
import ./player {
  click_square, countdown, dig, draft, open_game, open_night, open_saved_game, point_at, position,
  remark, saved_logbook, spell, spot, store_logbook, touch, usual_prompt,
}

with test_tabs

test "a draft is dragged by any letter, nudged by the arrows and turned by a tap" {
  tab = open_game()
  spell(tab, "SAND")
  point_at(tab, at(6, 4))
  tab.pointer_down()
  point_at(tab, at(9, 2))
  tab.pointer_up()
  point_at(tab, at(5, 5))
  expect position(tab) == "across from column 8, row 3."
  tab.press("left")
  tab.press("down")
  click_square(tab, at(8, 3))
  expect position(tab) == "down from column 7, row 4."
}

test "the browser's shortcuts and other keys aren't taken for letters" {
  tab = open_game()
  for key in ["ctrl+a", "1", "f2", "backspace"] { tab.press(key) }
  expect remark(tab) == usual_prompt
}

fn hold_enter(tab: BrowserTab) {
  tab.key_down("enter")
  for _ in 0..3 { tab.key_repeat("enter") }
  tab.key_up("enter")
}

test "a slow press of Enter on Hint doesn't lay the hint too" {
  tab = open_night(night_after_laying(bucket_cove, cove_words[..2]))
  tab.focus("Hint (3)")
  hold_enter(tab)
  expect remark(tab) == "RELOAD fits. The tide will follow it."
}

test "Enter still lays the word after the sound has been turned off" {
  tab = open_game()
  spell(tab, "SAND")
  tab.click("Sound is on")
  tab.press("enter")
  expect countdown(tab) == "Tide 1 in 2 words" and tab.is_visible("Sound is off")
}

test "no button in the side panel lays the word in hand, and each gives the keys back to the beach" {
  set_time_limit(600s)
  book = logbook_of(night_after_laying(bucket_cove, cove_words[..1]))
  tab = open_saved_game(book)
  buttons = tab.texts(css("aside button"))
  expect buttons.size >= 12
  for button in buttons {
    store_logbook(tab, book)
    tab.press("escape")
    draft(tab, down(9, 5, "O"))
    expect remark(tab) == "SO fits."

    // The spade can't be pressed with a word in hand, so it has the next test.
    if button == "Dig (1)" {
      expect tab.is_disabled(button)
      continue
    }

    tab.focus(button)
    hold_enter(tab)
    if tab.count(css("dialog")) > 0 { tab.press("escape") }
    expect tab.count(css(".laid")) == if button == "Undo" { 0 } else { 1 }
    expect tab.is_focused(css("#beach"))
  }
}

test "a letter can be picked and dug out by keys alone, and the keys then go back to the beach" {
  tab = open_night(night_after_laying(bucket_cove, cove_words[..1]))
  expect position(tab) == "across from column 5, row 4."
  for key in ["down", "right", "right", "right", "right", "right"] { tab.press(key) }
  for _ in 0..20 {
    if not tab.is_focused("Dig out the S") { tab.press("tab") }
  }

  if each(true, false) { hold_enter(tab) } else { tab.press("space") }
  expect tab.is_disabled("Dig (0)") and tab.is_focused(css("#beach"))
  expect saved_logbook(tab).diaries["Bucket Cove"].moves[1..] == [:dig(at(9, 4))]
}

test "an interrupted touch doesn't turn the draft" {
  tab = open_game()
  touch(tab, at(4, 4))
  tab.cancel_touch()
  point_at(tab, at(9, 2))
  expect position(tab) == "across from column 5, row 5."
}

test "pinching to zoom leaves the word where it was" {
  tab = open_game()
  spell(tab, "SAND")
  touch(tab, at(2, 2))
  touch(tab, at(9, 7), finger: 2)
  tab.cancel_touch()
  expect position(tab) == "across from column 5, row 5."
}

test "a touch that's interrupted or joined by another changes nothing, wherever it has been" {
  set_time_limit(300s)
  tab = open_game()
  spell(tab, "SAND")
  (on_word, off_word) = (at(5, 4), at(9, 7))
  endings: List<(Square?, Bool)> = [(none, true), (at(6, 4), true), (at(1, 8), false)]
  for first in [on_word, off_word] {
    for end in [first, at(3, 2)] {
      for (second, is_canceled) in endings {
        touch(tab, first)
        (x, y) = spot(tab, end)
        tab.finger_move(css("#beach"), x, y)
        if second is some(square) { touch(tab, square, finger: 2) }
        if is_canceled {
          tab.cancel_touch()
        } else {
          for finger in [1, 2] { tab.finger_up(finger: finger) }
        }

        expect position(tab) == "across from column 5, row 5."
      }
    }
  }
}
