import ./coast { sites }
import ./daily
import ./helpers { across, bucket_cove, cove_words, days_of, january_4 }
import ./wording { about_step }

test "every charted beach can be watched, and no other" {
  set_time_limit(300s)
  for site in sites { expect walkthrough_of(site) is not none }
  for year in 2025..=2029 {
    for date in days_of(year) {
      expect (walkthrough_of(daily.site_for(date)) is not none) == (2026 <= year <= 2028)
    }
  }
}

test "a model that leaks, has a refused word or is over par isn't shown" {
  site = each(
    Site { ..bucket_cove, model: cove_words[..3] },
    Site { ..bucket_cove, model: cove_words + [across(0, 9, "ZOO")] },
    Site { ..bucket_cove, par: 3 },
  )
  expect walkthrough_of(site) is none
}

test "each step is named, from the empty beach to dawn" {
  var shown = walkthrough_of(january_4) else panic("it's charted")
  for (words, tides, caption) in [
    (0, 0, "This wall takes 4 words. Press Next to see the first."),
    (1, 0, "Word 1 of 4: STERNS."),
    (2, 0, "Word 2 of 4: IMPURE."),
    (3, 1, "Word 3 of 4: BURPED."),
    (4, 1, "Word 4 of 4: EXISTS."),
    (4, 4, "Then sleep till dawn. Tide 4 is held back, and everyone is dry."),
  ] {
    expect (shown.game().words_laid, shown.game().floods.size) == (words, tides)
    expect about_step(shown) == caption and shown.is_at_end() == (tides == 4)
    shown.go_on()
  }
}
