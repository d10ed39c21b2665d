import test_tabs
import ./daily
import ./helpers { across }
import ./player { countdown, lay, open_game, rack, remark }

with test_tabs

test "Undo puts the word back in hand" {
  tab = open_game()
  expect tab.is_disabled("Undo")
  lay(tab, [across(5, 8, "SAND")])
  tab.click("Undo")
  expect remark(tab) == "SAND fits." and rack(tab) == "TRSLEO"
  expect countdown(tab) == "Tide 1 in 3 words"
}

test "swaps count down, and each deals a new rack" {
  tab = open_game()
  for left in [3, 2, 1] {
    before = rack(tab)
    tab.click("New letters ({left})")
    expect rack(tab) != before
  }

  expect tab.is_disabled("New letters (0)")
}
