// Spelling and laying a word, Undo and New letters.
import test_tabs
import ./helpers { across, at, down }
import ./player { color_of, countdown, draft, lay, next_frame, open_game, position, rack, remark }

with test_tabs

test "a typed word takes its letters from the rack, and is painted where it's laid" {
  tab = open_game()
  expect rack(tab) == "SDTRSNLEOA" and tab.is_disabled("Lay word")
  draft(tab, across(5, 8, "SAND"))
  expect rack(tab) == "TRSLEO" and remark(tab).starts_with("SAND fits.")
  tab.press("enter")
  expect rack(tab).size == 10 and tab.is_disabled("Lay word")

  next_frame()
  (sand, sandbag, sponge) =
    (color_of(tab, at(4, 8)), color_of(tab, at(5, 8)), color_of(tab, at(6, 8)))
  expect sand.r > 180 and sand.b > 120 and sandbag.r < 140 and sponge.r > 200 and sponge.b < 100
}

test "a word can be laid with the buttons, and Enter doesn't press the last one again" {
  tab = open_game()
  for name in ["D", "O", "N", "Erase a letter", "T", "Across"] { tab.click(name) }
  expect position(tab) == "down from column 5, row 5." and remark(tab).starts_with("DOT fits.")
  tab.press("enter")
  expect rack(tab).size == 10
}

test "each mistake is explained, and can't be laid" {
  tab = open_game()
  lay(tab, [across(4, 4, "SLANTS")])
  for (placement, reason) in [
    (across(0, 8, "ZOO"), "You have no Z to spare."),
    (across(0, 8, "RED"), "It has to touch a word that's already there."),
    (across(13, 8, "RED"), "That runs off the edge of the beach."),
    (across(5, 6, "RED"), "Letters can't go on a tent, on a rock or in the sea."),
    (across(9, 5, "RED"), "SR isn't in the word list."),
  ] {
    lay(tab, [placement])
    expect remark(tab) == reason and tab.is_disabled("Lay word")
    tab.press("escape")
  }

  draft(tab, down(3, 3, "RED"))
  tab.press("right")
  expect remark(tab) == "Your E is on top of a different letter."
}

test "a first word needs two letters, and a later one needs a letter of its own" {
  tab = open_game()
  draft(tab, across(4, 4, "S"))
  expect remark(tab) == "A word needs at least two letters." and tab.is_disabled("Lay word")
  tab.click("Erase a letter")
  lay(tab, [across(4, 4, "SLANTS")])
  draft(tab, across(4, 4, "SLANTS"))
  expect remark(tab) == "Add a letter of your own." and tab.is_disabled("Lay word")
}

test "Undo puts the word back in hand" {
  tab = open_game()
  expect tab.is_disabled("Undo")
  lay(tab, [across(5, 8, "SAND")])
  tab.click("Undo")
  expect remark(tab) == "SAND fits." and rack(tab) == "TRSLEO"
  expect countdown(tab) == "Tide 1 in 3 words"
}

test "swaps count down, and each deals a new rack" {
  tab = open_game()
  for left in [3, 2, 1] {
    before = rack(tab)
    tab.click("New letters ({left})")
    expect rack(tab) != before
  }

  expect tab.is_disabled("New letters (0)")
}
