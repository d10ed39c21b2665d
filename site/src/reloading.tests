// Which beach a tab opens on, when it's new and when it's reloaded.
import test_tabs { BrowserTab, css }
import ./logbook { fourth }
import ./player { open_daily, open_game, play_night, remark, visit_beach }

with test_tabs

fn beach_in(tab: BrowserTab) -> Text {
  tab.texts(css("aside .row h2, .dawn > small")).join("").replace("Dawn at ", "")
}

test "a reload stays on its tab's beach, and a new tab starts on the last that was used" {
  set_time_limit(300s)
  first = open_daily("2027-01-04")
  play_night(first, [])
  first.click("Show a wall that holds")
  second = open_game()
  visit_beach(second, "Soggy Bottom")
  second.click("New letters (3)")
  expect beach_in(open_game()) == "Soggy Bottom"

  first.reload()
  expect beach_in(first) == fourth and remark(first) == "Good morning. Nobody slept dry."
  first.click("Try again")
  second.reload()
  expect beach_in(second) == "Soggy Bottom" and second.is_enabled("New letters (2)")
}
