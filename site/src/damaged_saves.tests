// What the page keeps and says when its storage is damaged, full or cleared.
import json
import test_tabs { BrowserTab, css }
import ./game
import ./helpers { across, bucket_cove, cove_words, down, logbook_of, night_after_sleeping }
import ./logbook { Logbook }
import ./night { Diary }
import ./player {
  all_was_lost, beach_cards, countdown, draft, lay, open_game, open_saved_game, open_stored_text,
  rack, remark, saved_logbook, some_were_lost, usual_prompt, visit_beach, was_cut_short,
}

with test_tabs

test "a night goes on while storage is full or after it's cleared, and is saved again" {
  tab = open_game()
  tab.click("Hint (3)")
  tab.press("enter")
  if each(true, false) { tab.set_storage_full(true) } else { tab.store(:local, "logbook", none) }
  tab.click("New letters (3)")
  tab.click("New letters (2)")
  tab.set_storage_full(false)
  tab.click("New letters (1)")
  expect saved_logbook(tab).diaries["Bucket Cove"].moves
    == [:lay(cove_words[0]), :swap, :swap, :swap]
}

test "a night that can't all be replayed says so, and stays saved until the next move" {
  // DRS stands for a word that an earlier version's list had.
  moves: List<game.Move> = [:lay(cove_words[0]), :lay(down(4, 2, "DRS")), :swap]
  var book = Logbook { last_site: "Bucket Cove" }
  book.diaries["Bucket Cove"] = Diary { moves }
  tab = open_saved_game(book)
  expect remark(tab) == was_cut_short and countdown(tab) == "Tide 1 in 2 words"

  visit_beach(tab, "Sea View")
  expect remark(tab) == usual_prompt
  visit_beach(tab, "Bucket Cove")
  expect remark(tab) == was_cut_short and saved_logbook(tab) == book

  tab.click("New letters (3)")
  expect remark(tab) == usual_prompt
  expect saved_logbook(tab).diaries["Bucket Cove"].moves == [moves[0], :swap]
}

const two_beaches = [
  `{"last_site":"Bucket Cove","diaries":{"Bucket Cove":{"moves":["swap"],"hints":[]},`,
  `"Sea View":{"moves":["swap"],"hints":[]}},`,
  `"bests":{"Bucket Cove":{"dry":3,"words":4},"Sea View":{"dry":5,"words":9}}}`,
].join("")

const with_unknown_move =
  two_beaches.replace(`View":{"moves":["swap"]`, `View":{"moves":["paddle"]`)

// What the list says of Bucket Cove and of Sea View.
fn both_cards(tab: BrowserTab) -> List<Text> {
  tab.click("Beaches")
  cards = beach_cards(tab)
  tab.click("Close")
  [cards[0], cards[3]]
}

test "an unknown move loses only its own night, and the rest outlast later visits and moves" {
  bests: List<Text> = ["Best: 3 of 3 dry, in 4 words", "Best: 5 of 5 dry, in 9 words"]
  tab = open_stored_text(with_unknown_move)
  expect remark(tab) == some_were_lost and tab.is_enabled("New letters (2)")
  expect both_cards(tab) == bests

  visit_beach(tab, "Soggy Bottom")
  tab.click("New letters (3)")
  expect remark(tab) == usual_prompt
  tab.reload()
  expect both_cards(tab) == bests
  visit_beach(tab, "Bucket Cove")
  expect tab.is_enabled("New letters (2)")

  visit_beach(tab, "Sea View")
  tab.click("New letters (3)")
  tab.reload()
  expect tab.is_visible("Sea View") and tab.is_enabled("New letters (2)")
}

test "a score that can't be read loses only itself" {
  tab = open_stored_text(two_beaches.replace(`{"dry":5,"words":9}`, `{"dry":"five"}`))
  expect remark(tab) == some_were_lost and tab.is_enabled("New letters (2)")
  expect both_cards(tab) == ["Best: 3 of 3 dry, in 4 words", "5 tents, par 9"]
  visit_beach(tab, "Sea View")
  expect tab.is_enabled("New letters (2)")
}

test "a night with no list of moves is reported, and one with an empty list isn't" {
  (moves, expected) = each((`"mover":["swap"]`, some_were_lost), (`"moves":[]`, usual_prompt))
  tab = open_stored_text(
    [
      `{"last_site":"Bucket Cove","diaries":{"Bucket Cove":{`,
      moves,
      `,"hints":[]},`,
      `"Soggy Bottom":{"moves":["swap"],"hints":[]}},"bests":{}}`,
    ].join("")
  )
  expect remark(tab) == expected and tab.is_enabled("New letters (3)")
  visit_beach(tab, "Soggy Bottom")
  expect tab.is_enabled("New letters (2)")
}

test "a section that's null is reported, and one that's empty isn't" {
  (diaries, expected) = each(("null", some_were_lost), ("\{}", usual_prompt))
  tab = open_stored_text(
    [
      `{"last_site":"Bucket Cove","diaries":`,
      diaries,
      `,"bests":{"Bucket Cove":{"dry":3,"words":4}}}`,
    ].join("")
  )
  expect remark(tab) == expected and both_cards(tab)[0] == "Best: 3 of 3 dry, in 4 words"
  tab.click("Beaches")
  expect tab.name_of(css(".beach-card[aria-current=true] .stars")) == "3 of 3 stars"
}

test "a night whose list of hints is null opens with none spent, and with no warning" {
  tab = open_stored_text(
    `{"last_site":"Bucket Cove","diaries":{"Bucket Cove":{"moves":["swap"],"hints":null}}}`
  )
  expect remark(tab) == usual_prompt
  expect tab.is_enabled("Hint (3)") and tab.is_enabled("New letters (2)")
}

test "stars outlast the loss of every night and score, and a word in hand hides the warning" {
  tab = open_stored_text(`{"last_site":"Sea View","diaries":7,"bests":7,"stars":{"Sea View":2}}`)
  expect tab.is_visible("Sea View") and remark(tab) == some_were_lost
  draft(tab, across(8, 9, "THE"))
  expect remark(tab) == "THE fits."
  tab.press("escape")
  expect remark(tab) == some_were_lost

  tab.click("Beaches")
  expect tab.name_of(css(".beach-card[aria-current=true] .stars")) == "2 of 3 stars"
  expect beach_cards(tab)[3] == "5 tents, par 9"
}

test "a page that opens at dawn still tells of the damage" {
  won = json.encode(logbook_of(night_after_sleeping(bucket_cove, cove_words)))
  tab = open_stored_text(won.replace(`"bests":{`, `"bests":{"Sea View":5,`))
  expect remark(tab) == some_were_lost and tab.is_visible("Everyone slept dry!")
}

test "a night that's cut short in a damaged logbook gets both warnings" {
  tab = open_stored_text(with_unknown_move.replace(`"swap"`, `"swap","swap","swap","swap"`))
  expect remark(tab) == "{some_were_lost} {was_cut_short}"
}

test "two open tabs go on saving after a night is damaged, and keep the rest" {
  (first, second) = (open_stored_text(two_beaches), open_game())
  visit_beach(second, "Sea View")
  first.store(:local, "logbook", with_unknown_move, is_heard: each(true, false))
  first.click("New letters (2)")
  second.click("New letters (2)")
  book = saved_logbook(first)
  expect book.diaries.values().map(diary => diary.moves.size) == [2, 2]
  expect book.bests == json.decode<Logbook>(two_beaches).bests
}

test "a logbook with nothing left but its watched marks gives a fresh start" {
  tab = open_stored_text(
    `{"last_site":"Sea View","diaries":7,"bests":7,"watched":{"Sea View":true}}`
  )
  expect tab.is_visible("Bucket Cove") and remark(tab) == all_was_lost
}

test "a damaged save gives a new game, and says so" {
  tab = open_game()
  tab.store(:local, "logbook", "seaweed")
  tab.reload()
  expect rack(tab) == "SDTRSNLEOA"
  expect remark(tab) == all_was_lost
}

test "after a logbook that can't be read at all, a night can be played and saved" {
  tab = open_stored_text("not a logbook")
  expect remark(tab) == all_was_lost
  lay(tab, cove_words[..1])
  tab.reload()
  expect countdown(tab) == "Tide 1 in 2 words"
  expect remark(tab) == usual_prompt
}
