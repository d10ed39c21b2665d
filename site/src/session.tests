import json
import test_tabs { BrowserTab, css }
import ./coast { solutions }
import ./helpers { across, down }
import ./logbook { logbook_of }
import ./night { Diary, after_words }
import ./player { lay, open_game, open_saved_game, remark, saved_logbook, spell, visit_beach }

with test_tabs

test "a move in a tab that was left open doesn't wipe out the words laid in another" {
  set_time_limit(180s)
  (forgotten, tab) = (open_game(), open_game())
  lay(tab, solutions[0][..2])
  forgotten.click("New letters (3)")
  tab.reload()
  expect tab.texts(css("#countdown")) == ["Tide 1 after this word"]
  expect tab.is_enabled("New letters (2)")
}

// A tab that the browser has frozen isn't told what the others save.
test "whatever is done in a tab that missed a save, it keeps the newer night and shows it" {
  set_time_limit(300s)
  tab = open_game()
  lay(tab, [across(5, 8, "SAND")])
  newer = logbook_of(after_words(4))
  tab.store(:local, "logbook", json.encode(newer), is_heard: false)
  clicks = each(
    "Undo",
    "Hint (3)",
    "New letters (3)",
    "Sleep till dawn,Sleep anyway",
    "Start over,Clear the wall",
  )
  for name in clicks.split(',') { tab.click(name) }
  expect saved_logbook(tab) == newer and tab.texts(css("#countdown")) == ["Tide 2 in 2 words"]
  expect tab.is_visible("Another tab has played on this beach, so here's how it stands now.")
}

test "another tab's move withdraws a question about the old wall, and leaves the word in hand" {
  set_time_limit(180s)
  tab = open_game()
  spell(tab, "ZOO")
  (asking, agreeing) = each(("Sleep till dawn", "Sleep anyway"), ("Start over", "Clear the wall"))
  tab.click(asking)
  expect tab.is_visible(agreeing)
  tab.store(:local, "logbook", json.encode(logbook_of(after_words(3))))
  expect not tab.is_visible(agreeing) and tab.texts(css("#countdown")) == ["Tide 2 in 3 words"]
  expect remark(tab) == "Your Z is on top of a different letter."
}

test "a night goes on while storage is full or after it's cleared, and is saved again" {
  set_time_limit(180s)
  tab = open_game()
  tab.click("Hint (3)")
  tab.press("enter")
  if each(true, false) { tab.set_storage_full(true) } else { tab.store(:local, "logbook", none) }
  tab.click("New letters (3)")
  tab.click("New letters (2)")
  tab.set_storage_full(false)
  tab.click("New letters (1)")
  expect saved_logbook(tab).diaries["Bucket Cove"].moves
    == [:lay(solutions[0][0]), :swap, :swap, :swap]
}

test "a night that can't all be replayed says so, and stays saved until the next move" {
  set_time_limit(180s)

  // DRS stands for a word that an earlier version's list had.
  moves: List<Move> = [:lay(solutions[0][0]), :lay(down(4, 2, "DRS")), :swap]
  var book = Logbook { last_site: "Bucket Cove" }
  book.diaries["Bucket Cove"] = Diary { moves }
  warning = "Part of your saved night couldn't be restored. Your next move will replace it."
  tab = open_saved_game(book)
  expect remark(tab) == warning and tab.texts(css("#countdown")) == ["Tide 1 in 2 words"]

  visit_beach(tab, "Sea View")
  expect remark(tab) == "Pick a square, then type a word or tap its letters."
  visit_beach(tab, "Bucket Cove")
  expect remark(tab) == warning and saved_logbook(tab) == book

  tab.click("New letters (3)")
  expect remark(tab) == "Pick a square, then type a word or tap its letters."
  expect saved_logbook(tab).diaries["Bucket Cove"].moves == [moves[0], :swap]
}
