import crc { crc32 }
import time { Date }
import ./coast { Site, sites }
import ./daily
import ./helpers { across, avoided_words_made, date_of, days_of, down, four_words }
import ./hints { suggest }

// A refused word fails the test.
fn is_sound(site: Site, model: [Placement]) -> Bool {
  var game = site.opening_game()
  for word in model {
    if not avoided_words_made(game, word).is_empty() { return false }

    // The page names each word by its own letters, so they have to be the whole run.
    if game.wall.whole_word(word) != text_of(word.word) { return false }
    game.play(:lay(word))
  }

  game.play(:turn_in)
  game.dry_tents() == site.beach.tents and model.size <= 9
}

test "each of the six beaches has a model that saves everyone within par, with no avoided word" {
  site = sites[each(0..sites.size)]
  expect model_for(site.name) is some(model)
    and is_sound(site, model)
    and model.size <= (site.par else 0)
}

test "every day of three years has a model that saves everyone, with no avoided word" {
  set_time_limit(300s)
  for date in days_of(each(2026, 2027, 2028)) {
    expect model_for("{date}") is some(model) and is_sound(daily.site_for(date), model)
  }
}

expect model_for(each("2025-12-31", "2029-01-01", "01-04", "Cove", "")) is none
expect model_for("2027-01-04") == four_words
expect line_for("Here", [across(0, 4, "AT"), down(14, 8, "TO")]) == "Here: 1,5>AT 15,9vTO"

// Returns none unless the hints save everyone in nine words.
fn win_by_hints(site: Site) -> List<Placement>? {
  var game = site.opening_game(), laid = List<Placement>()
  while not game.tents_at_risk().is_empty() {
    if laid.size == 9 { return none }
    hint = try suggest(game)
    game.play(:lay(hint))
    laid.push(hint)
  }

  if game.is_everyone_dry() { laid } else { none }
}

test "the six beaches' models are their hints" {
  set_time_limit(120s)
  site = sites[each(0..sites.size)]
  expect model_for(site.name) == win_by_hints(site)
}

// slow/models.sh covers every day.
test "where the hints win a day, they're its model" {
  set_time_limit(300s)
  var wins = 0
  for at in 0..12 {
    date = Date.from_day_number(date_of("2026-01-01").day_number() + 97 * at)
    words = win_by_hints(daily.site_for(date)) else continue
    expect model_for("{date}") == words
    wins += 1
  }

  expect wins >= 6
}

test "a day that the hints lose has a model too" {
  set_time_limit(120s)
  date = each("2027-01-02", "2028-02-29", "2028-12-31")
  expect win_by_hints(daily.site_for(date_of(date))) is none and model_for(date) is not none
}

// A different model would move a day's par, and the opening that someone has watched.
test "the models haven't changed" { expect crc32(0, model_file) == 3_076_596_236 }
