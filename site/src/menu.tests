// The help, starting over and the sound.
import test_tabs { css, role }
import ./player { open_game, position, remark, spell }

with test_tabs

test "keys don't reach the beach while the help is open, and do again afterward" {
  tab = open_game()
  spell(tab, "SAND")
  tab.click("How to play")
  expect tab.is_visible(role(:dialog, "How to play"))
  spell(tab, "S")
  tab.press("escape")
  expect not tab.is_visible(role(:dialog)) and remark(tab) == "SAND fits."

  tab.press("space")
  tab.key_down("left")
  tab.key_repeat("left")
  tab.key_up("left")
  expect position(tab) == "down from column 3, row 5."
}

test "the help tells of the spade" {
  tab = open_game()
  tab.click("How to play")
  expect tab.has_text(css(".help"), "dig it out with the spade")
}

test "sound stays off once it's been turned off" {
  tab = open_game()
  tab.click("Sound is on")
  tab.reload()
  expect tab.is_visible("Sound is off")
}
