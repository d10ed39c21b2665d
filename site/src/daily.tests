import test_tabs { css }
import ./beach { has_only_open_sea }
import ./logbook { logbook_of }
import ./night { Diary, Night }
import ./player { open_game, open_saved_game, rack, visit_beach }

test "each day of a year has a beach of its own, which is the same whenever it's asked for" {
  var seen = Set<List<Square>>()
  for day in 20_800..21_165 {
    beach = site_for(Date.from_day_number(day)).beach
    expect beach == site_for(Date.from_day_number(day)).beach
    expect Set.of(beach.tents).size == 4 and not beach.tents.any(tent => beach.rocks.at(tent))
    expect has_only_open_sea(beach)
    seen.add(beach.tents)
  }

  expect seen.size == 365
}

test "the daily beach is in the list, and is still there after a reload" with test_tabs {
  set_time_limit(180s)
  tab = open_game()
  tab.click("Beaches")
  tab.click(css(".beach-card", showing: "Daily Sands"))
  letters = rack(tab)
  tab.reload()
  expect tab.is_visible("Daily Sands, 2027-03-01") and rack(tab) == letters
}

test "yesterday's night can be picked up again after a look at today's beach" with test_tabs {
  set_time_limit(180s)
  yesterday = site_named("Daily Sands, 2027-02-28") else panic("that's a date")
  tab = open_saved_game(logbook_of(Night(yesterday, diary: Diary { moves: [:swap] })))
  visit_beach(tab, "Daily Sands, 2027-03-01")
  tab.click("Beaches")
  tab.click(css(".chooser button", showing: "2027-02-28"))
  expect tab.is_visible(yesterday.name) and tab.is_enabled("New letters (2)")
}
