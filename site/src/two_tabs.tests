// How tabs that share a logbook follow each other's moves.
import test_tabs
import ./coast { sites }
import ./helpers { across, bucket_cove, cove_words, logbook_of, night_after_laying, solutions }
import ./player {
  countdown, lay, open_game, remark, saved_logbook, spell, store_logbook, visit_beach,
}

with test_tabs

test "two tabs on different beaches keep both nights" {
  set_time_limit(180s)
  (first, second) = (open_game(), open_game())
  visit_beach(second, "Soggy Bottom")
  lay(second, solutions[1][..2])
  lay(first, cove_words[..1])
  book = saved_logbook(first)
  expect sites[..2].map(site => book.resume(site).game.words_laid) == [1, 2]
}

test "a move in a tab that was left open doesn't wipe out the words laid in another" {
  set_time_limit(180s)
  (forgotten, tab) = (open_game(), open_game())
  lay(tab, cove_words[..2])
  forgotten.click("New letters (3)")
  tab.reload()
  expect countdown(tab) == "Tide 1 after this word"
  expect tab.is_enabled("New letters (2)")
}

test "whatever is done in a tab that missed a save, it keeps the newer night and shows it" {
  set_time_limit(300s)
  tab = open_game()
  lay(tab, [across(5, 8, "SAND")])
  newer = logbook_of(night_after_laying(bucket_cove, cove_words))
  store_logbook(tab, newer, is_heard: false)
  clicks = each(
    "Undo",
    "Hint (3)",
    "New letters (3)",
    "Sleep till dawn,Sleep anyway",
    "Start over,Clear the wall",
  )
  for name in clicks.split(',') { tab.click(name) }
  expect saved_logbook(tab) == newer and countdown(tab) == "Tide 2 in 2 words"
  expect tab.is_visible("Another tab has played on this beach, so here's how it stands now.")
}

test "another tab's move withdraws a question about the old wall, and leaves the word in hand" {
  tab = open_game()
  spell(tab, "ZOO")
  (asking, agreeing) = each(("Sleep till dawn", "Sleep anyway"), ("Start over", "Clear the wall"))
  tab.click(asking)
  expect tab.is_visible(agreeing)
  store_logbook(tab, logbook_of(night_after_laying(bucket_cove, cove_words[..3])))
  expect not tab.is_visible(agreeing) and countdown(tab) == "Tide 2 in 3 words"
  expect remark(tab) == "Your Z is on top of a different letter."
}
