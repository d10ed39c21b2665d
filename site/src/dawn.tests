// Sleeping till dawn, and what the morning shows and offers.
import test_tabs { css, wait }
import ./helpers { at, bucket_cove, cove_words, down, night_after_sleeping, seven_words, solutions }
import ./player {
  beach_cards, campers, color_of, countdown, dawn_stars, dig, draft, lay, lay_through_tide,
  open_daily, open_game, open_night, play_night, rack, remark, usual_prompt, visit_beach,
  wait_out_tide, will_hold,
}

with test_tabs

test "a good wall lets everyone sleep dry" {
  tab = open_game()
  lay_through_tide(tab, cove_words)
  expect remark(tab) == will_hold
  expect campers(tab) == ["Mabel safe all night", "Otto safe all night", "Priya safe all night"]
  tab.click("Sleep till dawn")
  wait(11s)
  expect tab.texts(css(".dawn h2, .dawn p"))
    == ["Everyone slept dry!", "You laid 4 words. Par is 6, with everyone dry."]

  // The sand is still wet where the last tide came, and dry behind the wall.
  (outside, inside) = (color_of(tab, at(0, 4)), color_of(tab, at(8, 7)))
  expect outside.b > outside.r and inside.r > inside.b
}

test "sleeping behind a leaky wall asks first, and dawn says who got wet" {
  tab = open_game()
  lay(tab, cove_words[..3])
  wait_out_tide()

  // A word that hasn't been laid protects nobody.
  draft(tab, cove_words[3])
  tab.click("Sleep till dawn")
  expect tab.is_visible("You'll lay no more words, and 3 dry tents will flood.")
  tab.click("Cancel")
  expect remark(tab) == "AGENTS fits."

  tab.click("Sleep till dawn")
  tab.click("Sleep anyway")
  wait(11s)
  expect remark(tab) == "Good morning. Nobody slept dry."
  expect tab.texts(css(".dawn b"))
    == ["Mabel was soaked by tide 4.", "Otto was soaked by tide 4.", "Priya was soaked by tide 4."]

  tab.click("Try again")
  expect rack(tab) == "SDTRSNLEOA" and countdown(tab) == "Tide 1 in 3 words"
}

test "sleeping asks first for a single tent too, and floods only that one" {
  tab = open_game()
  lay(tab, cove_words[..3])
  tab.reload()
  lay(tab, [down(9, 4, "SONGS")])
  expect remark(tab) == usual_prompt
  tab.click("Sleep till dawn")
  expect tab.is_visible("You'll lay no more words, and 1 dry tent will flood.")
  tab.click("Sleep anyway")
  tab.reload()

  // The E of ORDERS leaks, but the ground between it and Otto has height 4.
  expect tab.texts(css(".dawn h2, .dawn b"))
    == ["2 of 3 slept dry.", "Mabel slept dry.", "Otto was soaked by tide 4.", "Priya slept dry."]
}

test "when only some are saved, dawn and its postcard both say who" {
  set_time_limit(180s)
  tab = open_game()
  visit_beach(tab, "Two Creeks")
  lay(tab, solutions[4][..3])
  tab.reload()
  lay(tab, solutions[4][3..6])
  tab.reload()
  tab.click("Sleep till dawn")
  tab.click("Sleep anyway")
  tab.reload()

  // These six words box in Mabel, and leave both flanks open.
  expect tab.texts(css(".dawn h2, .dawn b"))[..3]
    == ["1 of 5 slept dry.", "Mabel slept dry.", "Otto was soaked by tide 3."]
  expect dawn_stars(tab) == "1 of 3 stars"

  tab.click("Copy a postcard")
  copied = tab.copied() else ""
  lines = copied.lines()
  expect lines[1] == "1 of 5 slept dry. 6 words, 0 hints."
  expect lines[5] == "🟦🟦🟦🟦🟦🟦🟫⛺🟫🟦🟦🟦🟦🟦🟦"
  expect lines[7] == "🟦🟦⬛🟫🟫🧽🟫🟨⬛🟦🟦🟦🟦🟦🟦"
  expect lines[8].starts_with("🟦🟦🏊")
}

test "a postcard counts a hint that was seen twice as one, and shows the hole that was dug" {
  tab = open_game()
  tab.click("Hint (3)")
  tab.press("escape")
  tab.click("Hint (2)")
  expect remark(tab) == "SLANTS fits." and tab.is_enabled("Hint (2)")
  tab.press("enter")
  dig(tab, at(9, 4), "S")
  play_night(tab, [])

  tab.click("Copy a postcard")
  expect tab.is_visible("Your postcard is ready to paste.")
  copied = tab.copied() else ""
  lines = copied.lines()
  expect lines[1] == "Nobody slept dry. 1 word, 1 hint."
  expect lines[6] == "🟦🟦⬛🟦🟫🟫🧽🟫🟫🟦🟦🟦🟦⬛🟦"
}

test "a won beach leads on to the next, and keeps its score" {
  tab = open_night(night_after_sleeping(bucket_cove, cove_words))
  expect dawn_stars(tab) == "3 of 3 stars"
  tab.click("On to Soggy Bottom")
  tab.click("Beaches")
  expect beach_cards(tab)[..2] == ["Best: 3 of 3 dry, in 4 words", "4 tents, par 8"]
  expect tab.texts(css(".beach-card[aria-current=true] b")) == ["Soggy Bottom"]
}

test "the last beach leads on to no other, and starting over at dawn asks nothing" {
  tab = open_game()
  visit_beach(tab, "Canute's Point")
  play_night(tab, [])
  expect tab.texts(css(".choices button"))
    == ["Try again", "Copy a postcard", "Show a wall that holds"]
  tab.click("Start over")
  expect tab.count(css("dialog")) == 0
  expect countdown(tab) == "Tide 1 in 3 words" and rack(tab) == "BNMRFLDOEU"
}

test "a day that's won over par earns two stars, and within it three" {
  set_time_limit(300s)
  tab = open_daily("2027-01-04")
  play_night(tab, seven_words)
  expect dawn_stars(tab) == "2 of 3 stars"
  expect tab.texts(css(".dawn p")) == ["You laid 7 words. Par is 6, with everyone dry."]
  tab.click("Try again")
  play_night(tab, seven_words[..6])
  expect dawn_stars(tab) == "3 of 3 stars"
}
