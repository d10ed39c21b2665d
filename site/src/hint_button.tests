// When the Hint button can be pressed, and what it then offers and costs. The search for a word
// is in hints.tests.
import test_tabs { BrowserTab }
import ./daily
import ./helpers {
  across, avoided_words_made, bucket_cove, cove_words, four_words, january_4, keystone,
  moves_laying, seven_words, soaked_night,
}
import ./logbook { Logbook }
import ./night { Diary, Night }
import ./player {
  countdown, dig, draft, lay, open_daily, open_game, open_january_4, open_night, open_saved_game,
  position, remark, saved_logbook, spell, usual_prompt, wait_out_tide, will_hold,
}

with test_tabs

// The word that's in hand, and where.
fn offer(tab: BrowserTab) -> Text { "{remark(tab).cut(' ').0} {position(tab)}" }

fn undo_and_erase(tab: BrowserTab) {
  tab.click("Undo")
  tab.press("escape")
}

test "a hint is put in hand, and Enter lays it" {
  tab = open_game()
  tab.click("Hint (3)")
  expect remark(tab) == "SLANTS fits."
  tab.press("enter")
  expect tab.is_enabled("Hint (2)") and countdown(tab) == "Tide 1 in 2 words"
}

test "Hint is disabled while the wall will hold, and a word in hand makes no difference" {
  tab = open_january_4(four_words[..3])
  draft(tab, four_words[3])
  expect tab.is_enabled("Hint (3)")
  tab.press("enter")
  expect tab.is_disabled("Hint (3)")
  tab.reload()
  expect tab.is_disabled("Hint (3)")
  spell(tab, "T")
  expect tab.is_disabled("Hint (3)")

  tab.click("Erase a letter")
  undo_and_erase(tab)
  tab.click("Hint (3)")
  expect offer(tab) == "EXISTS across from column 9, row 7." and tab.is_enabled("Hint (2)")
}

test "Hint comes back when a dig puts a tent at risk, until the hole is mended" {
  tab = open_january_4(four_words)
  dig(tab, keystone, "S")
  tab.click("Hint (3)")
  expect offer(tab) == "STERNS across from column 1, row 5."
  tab.press("enter")
  expect tab.is_disabled("Hint (2)")
    and saved_logbook(tab).diaries[january_4.name].hints == four_words[..1]
}

test "a hint after a dig mends the wall as it stands" {
  tab = open_january_4(four_words)
  dig(tab, keystone, "S")
  tab.click("Hint (3)")
  tab.press("enter")
  expect remark(tab) == will_hold and tab.is_disabled("Hint (2)") and tab.is_disabled("Dig (0)")
}

test "Hint is disabled once everyone is soaked" {
  tab = open_night(soaked_night())
  expect remark(tab) == "Everyone is soaked. You may as well sleep till dawn."
  expect tab.is_disabled("Hint (3)") and tab.is_enabled("New letters (3)")
}

fn take_and_lay(tab: BrowserTab, buttons: [Str]) {
  for button in buttons {
    tab.click(button)
    tab.press("enter")
  }
}

test "with no hints left, an earlier one that fits is offered again, for nothing" {
  tab = open_daily("2027-01-04")
  take_and_lay(tab, ["Hint (3)", "Hint (2)"])
  tab.click("Hint (1)")
  expect offer(tab) == "BURPED down from column 9, row 3."
  undo_and_erase(tab)
  tab.click("Last hint")
  expect offer(tab) == "IMPURE across from column 6, row 4."

  undo_and_erase(tab)
  tab.reload()
  tab.click("Last hint")
  expect offer(tab) == "STERNS across from column 1, row 5."
  expect saved_logbook(tab).diaries[january_4.name].hints == four_words[..3]
}

test "each paid hint can be fetched again after a reload, until it's laid" {
  tab = open_night(Night(bucket_cove, diary: Diary { hints: cove_words[1..3] }))
  tab.click("Hint (1)")
  tab.reload()
  for expected in ["SLANTS fits.", "ORDERS fits.", "RELOAD fits. The tide will follow it."] {
    tab.click("Last hint")
    expect remark(tab) == expected
    tab.press("enter")
  }

  wait_out_tide()
  expect tab.is_disabled("Hint (0)") and tab.is_enabled("New letters (3)")
}

test "a hint that has been laid is offered again once a dig makes room for it" {
  tab = open_daily("2027-01-04")
  take_and_lay(tab, ["Hint (3)", "Hint (2)", "Hint (1)"])
  wait_out_tide()
  expect tab.is_disabled("Hint (0)")
  dig(tab, keystone, "S")
  tab.click("Last hint")
  expect offer(tab) == "STERNS across from column 1, row 5."
}

test "of two paid hints that fit, the later is offered, but neither is while the wall will hold" {
  (sterns, stills) = (four_words[0], seven_words[4])
  (earlier, later, expected) = each(
    (sterns, stills, "STILLS down from column 1, row 5."),
    (stills, sterns, "STERNS across from column 1, row 5."),
  )
  var book = Logbook { last_site: january_4.name }
  book.diaries[january_4.name] = Diary {
    moves: moves_laying(four_words),
    hints: [earlier, later, four_words[3]],
  }

  tab = open_saved_game(book)
  expect tab.is_disabled("Hint (0)")
  dig(tab, keystone, "S")
  tab.click("Last hint")
  expect offer(tab) == expected
}

fn is_daily_hint_clean(tab: BrowserTab) -> Bool {
  book = saved_logbook(tab)
  night = book.resume(daily.site_named(book.last_site) else panic("it isn't a daily beach"))
  night.last_hint() is some(hint) and avoided_words_made(night.game, hint) == []
}

test "a beach whose best first word is coarse gives another as its hint" {
  (date, coarse) = each(("2027-04-13", "FAGGED"), ("2027-01-05", "DAMN"), ("2027-01-11", "FRIG"))
  tab = open_daily(date)
  tab.click("Hint (3)")
  expect remark(tab).ends_with(" fits.") and tab.is_enabled("Hint (2)")
  expect remark(tab) != "{coarse} fits." and is_daily_hint_clean(tab)
}

test "a hint for a third word isn't coarse either" {
  tab = open_daily("2027-01-07")
  lay(tab, [across(7, 3, "PESTLE"), across(3, 4, "KORMA")])
  tab.click("Hint (3)")
  expect remark(tab).contains(" fits.") and not remark(tab).contains("ORGIES")
  expect is_daily_hint_clean(tab)
}

test "a player may lay a coarse word and keep it, and the next hint doesn't lengthen it" {
  tab = open_daily("2027-01-05")
  draft(tab, across(3, 3, "DAMN"))
  expect remark(tab) == "DAMN fits."
  tab.press("enter")
  tab.reload()
  expect remark(tab) == usual_prompt
  expect countdown(tab) == "Tide 1 in 2 words"
  tab.click("Hint (3)")
  expect remark(tab).ends_with(" fits.") and not remark(tab).contains("DAMN")
  expect is_daily_hint_clean(tab)
}
