// The limit on the stars of a night that opens as a watched model does.
import test_tabs { BrowserTab, css }
import ./helpers { across, five_words, four_words, january_4, logbook_of, night_after_sleeping }
import ./logbook { Score }
import ./player {
  dawn_stars, draft, open_calendar, open_game, open_night, open_saved_game, play_night, remark,
  saved_logbook, store_logbook, visit_beach,
}

with test_tabs

const warning = "STERNS fits. You've watched this opening, so it earns two stars at most."

fn watch_and_try_again(tab: BrowserTab) {
  for button in ["Show a wall that holds", "Back to my night", "Try again"] { tab.click(button) }
}

test "a watched opening is warned of wherever it's put, typed or hinted, but only as a first word" {
  set_time_limit(300s)
  tab = open_night(night_after_sleeping(january_4, []))
  watch_and_try_again(tab)
  tab.reload()
  for column in [0, 1] {
    draft(tab, across(column, 4, "STERNS"))
    expect remark(tab) == warning
    tab.press("escape")
  }

  tab.click("Hint (3)")
  expect remark(tab) == warning
  tab.press("backspace")
  expect remark(tab) == "STERN fits."
  tab.press("enter")
  draft(tab, four_words[0])
  expect remark(tab) == "STERNS fits."

  visit_beach(tab, "Bucket Cove")
  tab.click("Hint (3)")
  expect remark(tab) == "SLANTS fits."
}

test "a copied night earns two stars and is told why, until another opening has earned three" {
  set_time_limit(600s)
  tab = open_night(night_after_sleeping(january_4, []))
  watch_and_try_again(tab)
  for (words, stars) in [(four_words, 2), (five_words, 3)] {
    play_night(tab, words)
    expect dawn_stars(tab) == "{stars} of 3 stars"
      and saved_logbook(tab).stars[january_4.name] == stars
    expect tab.has_text(css(".dawn"), "You've watched this opening") == (stars == 2)
    expect saved_logbook(tab).bests[january_4.name] == Score { dry: 4, words: 4 }
    open_calendar(tab, 2)
    tab.click("2027-01-04, {stars} of 3 stars")
    tab.click("Try again")
  }

  draft(tab, four_words[0])
  expect remark(tab) == "STERNS fits."
}

test "watching after a win with the same opening takes nothing from it" {
  tab = open_night(night_after_sleeping(january_4, four_words))
  tab.click("Show a wall that holds")
  tab.click("Back to my night")
  expect dawn_stars(tab) == "3 of 3 stars"
}

test "a model that's opened in one tab is warned of in another" {
  (watcher, player) = (open_night(night_after_sleeping(january_4, [])), open_game())
  watcher.click("Show a wall that holds")
  player.click("Try again")
  player.click("Hint (3)")
  expect remark(player) == warning
}

test "a tab that never heard of the watching still earns only two" {
  var book = logbook_of(night_after_sleeping(january_4, four_words))
  _ = book.diaries[january_4.name].moves.pop()
  book.bests.clear()
  book.stars.clear()
  tab = open_saved_game(book)
  book.watched[january_4.name] = true
  store_logbook(tab, book, is_heard: false)
  tab.click("Sleep till dawn")
  expect saved_logbook(tab).stars[january_4.name] == 2
    and saved_logbook(tab).watched == book.watched
}

test "watching is remembered while storage is full" {
  tab = open_night(night_after_sleeping(january_4, []))
  tab.set_storage_full(true)
  watch_and_try_again(tab)
  tab.set_storage_full(false)
  tab.click("Hint (3)")
  expect remark(tab) == warning and saved_logbook(tab).watched.has(january_4.name)
}
