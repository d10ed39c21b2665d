// Watching a model, a step at a time.
import test_tabs { BrowserTab, css }
import ./helpers {
  at, bucket_cove, cove_words, four_words, january_4, logbook_of, night_after_laying,
  night_after_sleeping,
}
import ./player {
  campers, click_square, countdown, lay, next_frame, open_daily, open_game, open_night, play_night,
  position, rack, remark, saved_logbook, spell, store_logbook, visit_beach, water_in_row,
}

with test_tabs

const show_wall = "Show a wall that holds"

// The rack, whether or not its letters can be played.
fn letters(tab: BrowserTab) -> Text { tab.texts(css(".rack button")).join("") }

fn watch_the_fourth() -> BrowserTab {
  tab = open_night(night_after_sleeping(january_4, []))
  tab.click(show_wall)
  tab
}

test "a model is offered only at dawn, is stepped through, and leaves the player's night alone" {
  set_time_limit(300s)
  tab = open_daily("2027-01-04")
  expect not tab.is_visible(show_wall)
  play_night(tab, [])
  before = saved_logbook(tab)
  tab.click(show_wall)
  expect letters(tab) == "TNSRMSTEIE" and tab.is_disabled("Back") and tab.count(css(".laid")) == 0

  for _ in 0..2 { tab.click("Next") }
  expect remark(tab) == "Word 2 of 4: IMPURE." and letters(tab) == "PBRDXTTIIE"
  tab.click("Back")
  expect remark(tab) == "Word 1 of 4: STERNS." and letters(tab) == "PRRDMTTUIE"

  for _ in 0..4 { tab.click("Next") }
  expect remark(tab) == "Then sleep till dawn. Tide 4 is held back, and everyone is dry."
  expect tab.texts(css(".dawn b"))
    == ["Mabel slept dry.", "Otto slept dry.", "Priya slept dry.", "Dev slept dry."]
  expect tab.is_disabled("Next") and tab.count(css(".stars")) == 0

  if each(true, false) { tab.click("Back to my night") } else { tab.reload() }
  expect tab.texts(css(".dawn h2")) == ["Nobody slept dry."] and tab.count(css(".stars")) == 1
  after = saved_logbook(tab)
  expect (after.diaries, after.bests, after.stars) == (before.diaries, before.bests, before.stars)
  expect after.bests.values().map(best => (best.dry, best.words)) == [(0, 0)]
}

test "nothing can be played or started over while watching" {
  tab = watch_the_fourth()
  tab.press("enter")
  (before, place) = (saved_logbook(tab), position(tab))
  click_square(tab, at(5, 3))
  spell(tab, "IMPURE")
  for key in ["space", "left", "enter"] { tab.press(key) }
  expect remark(tab) == "Word 1 of 4: STERNS." and position(tab) == place and rack(tab) == ""
  expect tab.is_disabled("Start over") and not tab.is_visible("Hint (3)")
  expect saved_logbook(tab) == before
}

// The rack, the tide table, the campers, and the blue along the wall.
fn sight(tab: BrowserTab) -> List<Text> {
  next_frame()
  [letters(tab), countdown(tab)] + campers(tab) + [3, 4, 6].map(row => water_in_row(tab, row))
}

test "each step looks as it does to someone who lays the same words" {
  set_time_limit(600s)
  tab = open_daily("2027-01-04")
  var sights: List<List<Text>> = [sight(tab)]
  for word in four_words {
    lay(tab, [word])
    tab.reload()
    sights.push(sight(tab))
  }

  tab.press("4")
  looking_ahead = sight(tab)
  play_night(tab, [])
  tab.click(show_wall)
  for step, seen in sights {
    if step > 0 { tab.click("Next") }
    expect sight(tab) == seen
  }

  tab.press("4")
  expect sight(tab) == looking_ahead and looking_ahead != sights[4]
}

test "picking another beach ends the watching, and the first still has the player's own dawn" {
  tab = open_night(night_after_sleeping(bucket_cove, []))
  tab.click(show_wall)
  for before, word in ["SLANTS", "ORDERS", "RELOAD", "AGENTS"] {
    tab.click("Next")
    expect remark(tab) == "Word {before + 1} of 4: {word}." and tab.is_visible("Par: 6 words")
  }

  visit_beach(tab, "Soggy Bottom")
  expect rack(tab) == "VBWCTSYEAE" and tab.is_visible("Hint (3)")
  tab.click("New letters (3)")
  expect rack(tab) == "PDSTTPSEOA"
  visit_beach(tab, "Bucket Cove")
  expect remark(tab) == "Good morning. Nobody slept dry."
  tab.click("Beaches")
  expect tab.name_of(css(".beach-card[aria-current=true] .stars")) == "0 of 3 stars"
}

test "a word or a tide that was left picked isn't shown in the model" {
  tab = open_game()
  at_dusk = sight(tab)
  tab.click("Tide 3")
  spell(tab, "SLANTS")
  store_logbook(tab, logbook_of(night_after_sleeping(bucket_cove, [])))
  tab.click(show_wall)
  expect sight(tab) == at_dusk
}

test "another tab's moves don't disturb the watching, and are there afterward" {
  tab = open_night(night_after_sleeping(bucket_cove, []))
  tab.click(show_wall)
  tab.click("Next")
  store_logbook(tab, logbook_of(night_after_laying(bucket_cove, cove_words[..3])))
  expect remark(tab) == "Word 1 of 4: SLANTS." and countdown(tab) == "Tide 1 in 2 words"
  tab.click("Back to my night")
  expect countdown(tab) == "Tide 2 in 3 words" and rack(tab).size == 10
}

test "the beach and the watching controls are in view together, on a phone too" {
  tab = watch_the_fourth()
  for (width, height) in [(390, 844), (360, 640), (568, 320), (844, 390), (1280, 720)] {
    tab.resize(width, height)
    expect not tab.overflows_horizontally(css("html"))
    for box in tab.bounding_boxes(css("#beach, .remark, .hand button")) {
      expect box.y >= 0.0 and box.y + box.height <= F64(height)
    }
  }
}
