// The list of beaches.
import test_tabs { css }
import time { Date }
import ./coast { sites }
import ./daily
import ./helpers { cove_words, date_of }
import ./logbook { Logbook }
import ./night { Diary }
import ./player {
  beach_cards, lay, open_game, open_saved_game, rack, spell, visit_beach, wait_out_tide,
}

with test_tabs

test "leaving during a tide doesn't flood the next beach, and the first is still there afterward" {
  tab = open_game()
  lay(tab, cove_words[..3])
  visit_beach(tab, "Sea View")
  spell(tab, "THE")
  tab.press("enter")
  wait_out_tide()
  expect tab.texts(css("aside h2")) == ["Tide 1 in 2 words", "Sea View"]
    and tab.is_enabled("Tide 1")
  tab.reload()
  expect tab.texts(css("aside h2")) == ["Tide 1 in 2 words", "Sea View"]

  visit_beach(tab, "Bucket Cove")
  expect tab.texts(css("aside h2")) == ["Tide 2 in 3 words", "Bucket Cove"]
  tab.click("Tide 4")
  tab.click("Start over")
  tab.click("Clear the wall")
  expect tab.texts(css(".tides [aria-pressed=true]")) == ["Tide 1"]
  expect rack(tab) == "SDTRSNLEOA"
}

test "every saved night has a button in the list or the calendar, even after a year of daily beaches" {
  today = date_of("2027-03-01").day_number()

  // Someone who has flown west may have played tomorrow's.
  days = List.filled_by(365, ago => daily.site_for(Date.from_day_number(today + 1 - ago)))
  var book = Logbook {}
  for site in sites + days { book.diaries[site.name] = Diary { moves: [:swap] } }

  tab = open_saved_game(book)
  tab.click("Beaches")
  expect tab.texts(css(".beach-card b")) == (sites + [days[1]]).map(site => site.name)
  expect tab.texts(css(".days button")) == ["2027-03-02"]
  for back in 0..13 {
    month = Date.from_day_number(today).year_month().plus_months(-back) else panic("that's a month")
    played = days[1..]
      .filter_map(site => daily.date_in(site.name))
      .filter(date => date.year_month() == month)
    expect tab.texts(css(".day:enabled:has(.begun) b"))
      == played.reversed().map(date => "{date.day}")
    tab.click("Previous month")
  }
}

test "the daily beach is in the list, and is still there after a reload" {
  tab = open_game()
  visit_beach(tab, "Daily Sands")
  letters = rack(tab)
  tab.reload()
  expect tab.is_visible("Daily Sands, 2027-03-01") and rack(tab) == letters
}

test "today's card shows its par" {
  tab = open_game()
  tab.click("Beaches")
  today = daily.site_for(date_of("2027-03-01"))
  expect beach_cards(tab)[6] == "4 tents, par {today.par else 0}"
}
