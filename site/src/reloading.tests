// What comes back after a reload, and which beach a new or a reloaded tab opens on.
import random
import test_tabs { BrowserTab, css }
import ./coast { sites }
import ./helpers { across, cove_words, january_4 }
import ./logbook { Logbook }
import ./player {
  countdown, lay, open_daily, open_game, play_night, rack, remark, store_logbook, visit_beach,
  will_hold,
}

with test_tabs

test "a night survives a reload, even in the middle of a tide" {
  set_time_limit(180s)
  tab = open_game()
  lay(tab, cove_words[..3])
  tab.reload()
  lay(tab, cove_words[3..])
  expect remark(tab) == will_hold
}

test "a reload doesn't bring back a word that was undone, a hint or a swap" {
  tab = open_game()
  lay(tab, [across(5, 8, "SAND")])
  tab.click("Undo")
  tab.reload()
  expect rack(tab) == "SDTRSNLEOA" and countdown(tab) == "Tide 1 in 3 words"
  tab.click("Hint (3)")
  tab.reload()
  expect tab.is_enabled("Hint (2)")
  tab.click("New letters (3)")
  tab.reload()
  expect rack(tab) == "SSLGNNFEEO" and tab.is_enabled("New letters (2)")
}

fn beach_in(tab: BrowserTab) -> Text {
  tab.texts(css("aside .row h2, .dawn > small")).join("").replace("Dawn at ", "")
}

test "a reload stays on its tab's beach, and a new tab starts on the last that was used" {
  set_time_limit(300s)
  first = open_daily("2027-01-04")
  play_night(first, [])
  first.click("Show a wall that holds")
  second = open_game()
  visit_beach(second, "Soggy Bottom")
  second.click("New letters (3)")
  expect beach_in(open_game()) == "Soggy Bottom"

  first.reload()
  expect beach_in(first) == january_4.name and remark(first) == "Good morning. Nobody slept dry."
  first.click("Try again")
  second.reload()
  expect beach_in(second) == "Soggy Bottom" and second.is_enabled("New letters (2)")
}

type Deed = open_anew | visit | swap

// Each tab takes every kind of step, in a drawn order, and they're all reloaded after each.
test "whatever the tabs do, each comes back to its own beach, with the night as it stands" {
  set_time_limit(600s)
  var dice = random.new(1)
  var tabs = List.filled_by(3, _ => open_game())
  var beaches = List.filled(3, 0), last_used = 0, swaps_left = List.filled(sites.size, 3)
  var steps = [0, 1, 2].flat_map(at => Deed.all.map(deed => (at, deed)))
  dice.shuffle(edit steps)
  for (at, deed) in steps {
    match deed {
      :open_anew => {
        tabs[at].close()
        tabs[at] = open_game()
        beaches[at] = last_used
      }
      :visit => {
        beaches[at] = (last_used + 1 + dice.below(sites.size - 1)) % sites.size
        visit_beach(tabs[at], sites[beaches[at]].name)
      }
      :swap => {
        tabs[at].click("New letters ({swaps_left[beaches[at]]})")
        swaps_left[beaches[at]] -= 1
      }
    }

    last_used = beaches[at]
    for number, tab in tabs {
      tab.reload()
      expect beach_in(tab) == sites[beaches[number]].name
      expect tab.is_visible("New letters ({swaps_left[beaches[number]]})")
    }
  }
}

test "a tab that remembers no beach, or one that doesn't exist, reloads on the last that was used" {
  set_time_limit(180s)
  (tab, other) = (open_game(), open_game())
  visit_beach(other, "Sea View")
  expect tab.stored(:session, "site") == "Bucket Cove"
  tab.store(:session, "site", each(none, some("Atlantis")))
  tab.reload()
  expect beach_in(tab) == "Sea View"
}

test "a tab that had no room to remember its beach doesn't go back to the one before" {
  tab = open_game()
  tab.set_storage_full(true)
  visit_beach(tab, "Sea View")
  tab.set_storage_full(false)
  store_logbook(tab, Logbook { last_site: "Two Creeks" })
  tab.reload()
  expect beach_in(tab) == "Two Creeks"
}
