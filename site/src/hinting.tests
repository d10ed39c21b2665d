// When the Hint button can be pressed, and what it then offers and costs.
import test_tabs { BrowserTab, wait }
import ./helpers { at, four_words }
import ./logbook { fourth, logbook_of }
import ./night { soaked_night }
import ./player {
  click_square, draft, lay, open_daily, open_saved_game, position, remark, saved_logbook, spell,
}

with test_tabs

fn open_three_words() -> BrowserTab {
  tab = open_daily("2027-01-04")
  lay(tab, four_words[..3])
  wait(4s)
  tab
}

// The word that's in hand, and where.
fn offer(tab: BrowserTab) -> Text { "{remark(tab).cut(' ').0} {position(tab)}" }

fn dig_out_the_s(tab: BrowserTab) {
  click_square(tab, at(5, 4))
  tab.click("Dig out the S")
}

fn undo_and_erase(tab: BrowserTab) {
  tab.click("Undo")
  tab.press("escape")
}

test "Hint is disabled while the wall will hold, and a word in hand makes no difference" {
  set_time_limit(180s)
  tab = open_three_words()
  draft(tab, four_words[3])
  expect tab.is_enabled("Hint (3)")
  tab.press("enter")
  expect tab.is_disabled("Hint (3)")
  tab.reload()
  expect tab.is_disabled("Hint (3)")
  spell(tab, "T")
  expect tab.is_disabled("Hint (3)")

  tab.click("Erase a letter")
  undo_and_erase(tab)
  tab.click("Hint (3)")
  expect offer(tab) == "EXISTS across from column 9, row 7." and tab.is_enabled("Hint (2)")
}

test "Hint comes back when a dig puts a tent at risk, until the hole is mended" {
  set_time_limit(180s)
  tab = open_three_words()
  lay(tab, four_words[3..])
  dig_out_the_s(tab)
  tab.click("Hint (3)")
  expect offer(tab) == "STERNS across from column 1, row 5."
  tab.press("enter")
  expect tab.is_disabled("Hint (2)") and saved_logbook(tab).diaries[fourth].hints == four_words[..1]
}

test "Hint is disabled once everyone is soaked" {
  set_time_limit(180s)
  tab = open_saved_game(logbook_of(soaked_night()))
  expect remark(tab) == "Everyone is soaked. You may as well sleep till dawn."
  expect tab.is_disabled("Hint (3)") and tab.is_enabled("New letters (3)")
}
