// The calendar of daily beaches.
import clock { FakeClock }
import test_tabs { css, open_blank_tab }
import time
import ./daily
import ./helpers { date_of, january_4, night_after_sleeping, seven_words }
import ./night { Diary, Night }
import ./player { beach_cards, open_calendar, open_game, open_night, remark, spell, visit_beach }

with test_tabs

test "the calendar runs from January 2026 to today, Monday first, and fits a phone" {
  set_time_limit(300s)
  tab = open_game()
  tab.resize(390, 844)
  open_calendar(tab, 0)
  expect tab.is_visible("March 2027") and tab.is_disabled("Next month")
  expect tab.texts(css(".day:enabled")) == ["1"] and tab.is_disabled("2027-03-02")

  for _ in 0..14 { tab.click("Previous month") }
  expect tab.is_visible("January 2026") and tab.is_disabled("Previous month")
  expect tab.texts(css(".weeks > small")).join(" ") == "Mon Tue Wed Thu Fri Sat Sun"
  (headings, days) =
    (tab.bounding_boxes(css(".weeks > small")), tab.bounding_boxes(css(".day:enabled")))
  expect days.size == 31 and not tab.overflows_horizontally(css(".chooser"))
  for at, day in days {
    // The 1st is a Thursday.
    expect day.x == headings[(at + 3) % 7].x
    expect day.x >= 0.0 and day.x + day.width <= 390.0 and day.width >= 40.0
  }

  tab.tap("2026-01-01")
  expect tab.is_visible("Daily Sands, 2026-01-01") and tab.is_visible("Par: 9 words")
}

test "today goes by the player's own clock" {
  tab = open_blank_tab()
  tab.set_time_zone("Pacific/Pago_Pago")
  tab.visit("/")
  open_calendar(tab, 0)
  expect tab.is_visible("February 2027") and tab.is_disabled("Next month")
}

const new_year_2029 = time.parse("2029-01-01T09:00:00Z") else panic("that's a time")

test "once the charted days have run out, today's beach still opens, and has no par"
    with Clock = FakeClock { ms: new_year_2029.ms() } {
  tab = open_game()
  open_calendar(tab, 0)
  expect tab.is_visible("January 2029") and beach_cards(tab)[6] == "4 tents, uncharted"
  tab.click(css(".beach-card", showing: "Daily Sands"))
  expect tab.is_visible("Daily Sands, 2029-01-01") and not tab.has_text(css("aside"), "Par")
}

test "the keys turn the months and pick a day, and none reaches the word in hand" {
  tab = open_game()
  spell(tab, "SAND")
  open_calendar(tab, 1)
  tab.focus("Next month")
  for key in ["enter", "enter", "s", "escape"] { tab.press(key) }
  expect remark(tab) == "SAND fits."

  open_calendar(tab, 0)
  tab.focus("Previous month")
  for key in ["enter", "tab", "tab", "tab", "enter"] { tab.press(key) }
  expect tab.is_visible("Daily Sands, 2027-02-02")
}

test "a day shows its stars, or that it's begun, and a visit leaves it untouched" {
  set_time_limit(300s)
  tab = open_night(night_after_sleeping(january_4, seven_words[..6]))
  open_calendar(tab, 2)
  tab.click("2027-01-05")
  tab.click("New letters (3)")
  open_calendar(tab, 2)
  tab.click("2027-01-06")
  open_calendar(tab, 2)
  expect tab.texts(css(".day"))[3..6] == ["4 ★★★", "5 begun", "6"]
  expect tab.is_visible("3 stars this month") and not tab.is_visible("Other days you've played")
}

test "yesterday's night can be picked up again after a look at today's beach" {
  yesterday = daily.site_for(date_of("2027-02-28"))
  tab = open_night(Night(yesterday, diary: Diary { moves: [:swap] }))
  visit_beach(tab, "Daily Sands, 2027-03-01")
  open_calendar(tab, 1)
  tab.click("2027-02-28, begun")
  expect tab.is_visible(yesterday.name) and tab.is_enabled("New letters (2)")
}
