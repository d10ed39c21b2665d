import test_tabs { BrowserTab, css }
import ./logbook { logbook_of }
import ./night { after_words }
import ./player { open_game, open_saved_game, remark, spell }

with test_tabs

fn hold_enter(tab: BrowserTab) {
  tab.key_down("enter")
  for _ in 0..3 { tab.key_repeat("enter") }
  tab.key_up("enter")
}

test "a slow press of Enter on Hint doesn't lay the hint too" {
  set_time_limit(180s)
  tab = open_saved_game(logbook_of(after_words(2)))
  tab.focus("Hint (3)")
  hold_enter(tab)
  expect remark(tab) == "RELOAD fits. The tide will follow it."
}

test "Enter still lays the word after the sound has been turned off" {
  set_time_limit(180s)
  tab = open_game()
  spell(tab, "SAND")
  tab.click("Sound is on")
  tab.press("enter")
  expect tab.texts(css("#countdown")) == ["Tide 1 in 2 words"] and tab.is_visible("Sound is off")
}
