import json
import test_tabs { BrowserTab, css }
import ./helpers { at, down }
import ./logbook { logbook_of }
import ./night { after_words }
import ./player { draft, open_game, open_saved_game, position, remark, spell, spot }

with test_tabs

fn hold_enter(tab: BrowserTab) {
  tab.key_down("enter")
  for _ in 0..3 { tab.key_repeat("enter") }
  tab.key_up("enter")
}

test "a slow press of Enter on Hint doesn't lay the hint too" {
  set_time_limit(180s)
  tab = open_saved_game(logbook_of(after_words(2)))
  tab.focus("Hint (3)")
  hold_enter(tab)
  expect remark(tab) == "RELOAD fits. The tide will follow it."
}

test "Enter still lays the word after the sound has been turned off" {
  set_time_limit(180s)
  tab = open_game()
  spell(tab, "SAND")
  tab.click("Sound is on")
  tab.press("enter")
  expect tab.texts(css("#countdown")) == ["Tide 1 in 2 words"] and tab.is_visible("Sound is off")
}

test "no button in the side panel lays the word in hand, and each gives the keys back to the beach" {
  set_time_limit(600s)
  book = logbook_of(after_words(1))
  tab = open_saved_game(book)
  buttons = tab.texts(css("aside button"))
  expect buttons.size >= 12
  for button in buttons {
    tab.store(:local, "logbook", json.encode(book))
    tab.press("escape")
    draft(tab, down(9, 5, "O"))
    expect remark(tab) == "SO fits."

    tab.focus(button)
    hold_enter(tab)
    if tab.count(css("dialog")) > 0 { tab.press("escape") }
    expect tab.count(css(".laid")) == if button == "Undo" { 0 } else { 1 }
    expect tab.is_focused(css("#beach"))
  }
}

fn touch(tab: BrowserTab, square: Square, finger: Int) {
  (x, y) = spot(tab, square)
  tab.finger_down(css("#beach"), x, y, finger: finger)
}

test "pinching to zoom leaves the word where it was" {
  set_time_limit(180s)
  tab = open_game()
  spell(tab, "SAND")
  touch(tab, at(2, 2), 1)
  touch(tab, at(9, 7), 2)
  tab.cancel_touch()
  expect position(tab) == "across from column 5, row 5."
}
