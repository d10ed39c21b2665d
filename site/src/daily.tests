import test_tabs { css }
import ./helpers { date_of, has_only_open_sea, seven_words }
import ./night { Diary, Night }
import ./player {
  beach_cards, dawn_stars, open_calendar, open_daily, open_game, open_night, play_night, rack,
  visit_beach,
}

test "each day of a year has a beach of its own, which is the same whenever it's asked for" {
  var seen = Set<List<Square>>()
  for day in 20_800..21_165 {
    beach = site_for(Date.from_day_number(day)).beach
    expect beach == site_for(Date.from_day_number(day)).beach
    expect Set.of(beach.tents).size == 4 and not beach.tents.any(tent => beach.rocks.at(tent))
    expect has_only_open_sea(beach)
    seen.add(beach.tents)
  }

  expect seen.size == 365
}

test "the daily beach is in the list, and is still there after a reload" with test_tabs {
  tab = open_game()
  visit_beach(tab, "Daily Sands")
  letters = rack(tab)
  tab.reload()
  expect tab.is_visible("Daily Sands, 2027-03-01") and rack(tab) == letters
}

test "yesterday's night can be picked up again after a look at today's beach" with test_tabs {
  yesterday = site_named("Daily Sands, 2027-02-28") else panic("that's a date")
  tab = open_night(Night(yesterday, diary: Diary { moves: [:swap] }))
  visit_beach(tab, "Daily Sands, 2027-03-01")
  open_calendar(tab, 1)
  tab.click("2027-02-28, begun")
  expect tab.is_visible(yesterday.name) and tab.is_enabled("New letters (2)")
}

fn par_on(date: Str) -> Int? { site_for(date_of(date)).par }

test par_on {
  "2025-12-31" => none
  "2026-01-01" => some(9)
  "2027-01-04" => some(6)
  "2027-01-05" => some(11)
  "2027-01-06" => some(7)
  "2029-01-01" => none
}

expect par_on(each("2027-01-02", "2028-02-29", "2028-12-31")) is some(par) and par <= 11

test "only a charted day shows a par, and says that it can be held" with test_tabs {
  (date, is_charted) = each(("2026-01-01", true), ("2025-12-31", false))
  tab = open_daily(date)
  expect tab.is_visible("Par: 9 words") == is_charted
  expect tab.has_text(css("aside"), "Par") == is_charted
  expect tab.has_text(css("aside"), "nobody knows") != is_charted
}

test "today's card shows its par" with test_tabs {
  tab = open_game()
  tab.click("Beaches")
  expect beach_cards(tab)[6] == "4 tents, par {par_on("2027-03-01") else 0}"
}

test "a day that's won over par earns two stars, and within it three" with test_tabs {
  set_time_limit(300s)
  tab = open_daily("2027-01-04")
  play_night(tab, seven_words)
  expect dawn_stars(tab) == "2 of 3 stars"
  expect tab.texts(css(".dawn p")) == ["You laid 7 words. Par is 6, with everyone dry."]
  tab.click("Try again")
  play_night(tab, seven_words[..6])
  expect dawn_stars(tab) == "3 of 3 stars"
}
