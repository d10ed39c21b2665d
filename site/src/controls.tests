import test_tabs { BrowserTab }
import ./daily
import ./helpers { across, avoided_words_made, bucket_cove, cove_words }
import ./night { Diary, Night }
import ./player {
  countdown, draft, lay, open_daily, open_game, open_night, rack, remark, saved_logbook,
  usual_prompt, wait_out_tide,
}

with test_tabs

test "Undo puts the word back in hand" {
  tab = open_game()
  expect tab.is_disabled("Undo")
  lay(tab, [across(5, 8, "SAND")])
  tab.click("Undo")
  expect remark(tab) == "SAND fits." and rack(tab) == "TRSLEO"
  expect countdown(tab) == "Tide 1 in 3 words"
}

test "swaps count down, and each deals a new rack" {
  tab = open_game()
  for left in [3, 2, 1] {
    before = rack(tab)
    tab.click("New letters ({left})")
    expect rack(tab) != before
  }

  expect tab.is_disabled("New letters (0)")
}

test "a hint is put in hand, and Enter lays it" {
  tab = open_game()
  tab.click("Hint (3)")
  expect remark(tab) == "SLANTS fits."
  tab.press("enter")
  expect tab.is_enabled("Hint (2)") and countdown(tab) == "Tide 1 in 2 words"
}

fn is_daily_hint_clean(tab: BrowserTab) -> Bool {
  book = saved_logbook(tab)
  night = book.resume(daily.site_named(book.last_site) else panic("it isn't a daily beach"))
  night.last_hint() is some(hint) and avoided_words_made(night.game, hint) == []
}

test "a beach whose best first word is coarse gives another as its hint" {
  (date, coarse) = each(("2027-04-13", "FAGGED"), ("2027-01-05", "DAMN"), ("2027-01-11", "FRIG"))
  tab = open_daily(date)
  tab.click("Hint (3)")
  expect remark(tab).ends_with(" fits.") and tab.is_enabled("Hint (2)")
  expect remark(tab) != "{coarse} fits." and is_daily_hint_clean(tab)
}

test "a hint for a third word isn't coarse either" {
  tab = open_daily("2027-01-07")
  lay(tab, [across(7, 3, "PESTLE"), across(3, 4, "KORMA")])
  tab.click("Hint (3)")
  expect remark(tab).contains(" fits.") and not remark(tab).contains("ORGIES")
  expect is_daily_hint_clean(tab)
}

test "a player may lay a coarse word and keep it, and the next hint doesn't lengthen it" {
  tab = open_daily("2027-01-05")
  draft(tab, across(3, 3, "DAMN"))
  expect remark(tab) == "DAMN fits."
  tab.press("enter")
  tab.reload()
  expect remark(tab) == usual_prompt
  expect countdown(tab) == "Tide 1 in 2 words"
  tab.click("Hint (3)")
  expect remark(tab).ends_with(" fits.") and not remark(tab).contains("DAMN")
  expect is_daily_hint_clean(tab)
}

test "each paid hint can be fetched again after a reload, until it's laid" {
  tab = open_night(Night(bucket_cove, diary: Diary { hints: cove_words[1..3] }))
  tab.click("Hint (1)")
  tab.reload()
  for expected in ["SLANTS fits.", "ORDERS fits.", "RELOAD fits. The tide will follow it."] {
    tab.click("Last hint")
    expect remark(tab) == expected
    tab.press("enter")
  }

  wait_out_tide()
  expect tab.is_disabled("Hint (0)") and tab.is_enabled("New letters (3)")
}

test "a reload doesn't bring back a word that was undone, a hint or a swap" {
  tab = open_game()
  lay(tab, [across(5, 8, "SAND")])
  tab.click("Undo")
  tab.reload()
  expect rack(tab) == "SDTRSNLEOA" and countdown(tab) == "Tide 1 in 3 words"
  tab.click("Hint (3)")
  tab.reload()
  expect tab.is_enabled("Hint (2)")
  tab.click("New letters (3)")
  tab.reload()
  expect rack(tab) == "SSLGNNFEEO" and tab.is_enabled("New letters (2)")
}
