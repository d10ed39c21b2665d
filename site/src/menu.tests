// The help, starting over and the sound.
import test_tabs { css, role }
import ./helpers { across }
import ./player { countdown, draft, lay, open_game, position, remark, spell }

with test_tabs

test "keys don't reach the beach while the help is open, and do again afterward" {
  tab = open_game()
  spell(tab, "SAND")
  tab.click("How to play")
  expect tab.is_visible(role(:dialog, "How to play"))
  spell(tab, "S")
  tab.press("escape")
  expect not tab.is_visible(role(:dialog)) and remark(tab) == "SAND fits."

  tab.press("space")
  tab.key_down("left")
  tab.key_repeat("left")
  tab.key_up("left")
  expect position(tab) == "down from column 3, row 5."
}

test "the help tells of the spade" {
  tab = open_game()
  tab.click("How to play")
  expect tab.has_text(css(".help"), "dig it out with the spade")
}

test "thinking better of starting over keeps the wall and the word in hand" {
  tab = open_game()
  lay(tab, [across(4, 4, "SLANTS")])
  draft(tab, across(9, 5, "ORDERS"))
  tab.click("Start over")
  tab.click("Cancel")
  expect remark(tab) == "ORDERS fits." and countdown(tab) == "Tide 1 in 2 words"
}

test "sound stays off once it's been turned off" {
  tab = open_game()
  tab.click("Sound is on")
  tab.reload()
  expect tab.is_visible("Sound is off")
}
