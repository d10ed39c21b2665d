// A saved night is its site's name and its moves, which are replayed until one is refused. So a
// change to a beach, to its letters or to the word list cuts people's nights short. The answers
// here were recorded from the program. If one has to change, deal with those saves first.
import crc { crc32 }
import json
import test_tabs { css }
import time { Date }
import ./beach { Beach, from_chart }
import ./coast { Site, sites }
import ./daily
import ./grid { all_squares }
import ./helpers { across, at, date_of, january_4, seven_words }
import ./logbook { Logbook, Score }
import ./night { Diary, Night }
import ./player {
  beach_cards, countdown, dawn_stars, lay, open_calendar, open_saved_game, open_stored_text,
  play_night, rack, remark, saved_logbook, was_cut_short, will_hold,
}
import ./words { all_words, text_of }

// PESTLE, a swap, SEPTA, CON, two more swaps, APE and THREAT.
const old_logbook = [
  `{"last_site":"Daily Sands, 2027-01-07","diaries":{"Daily Sands, 2027-01-07":{"moves":[`,
  `{"lay":{"start":{"column":7,"row":3},"direction":"across","word":[80,69,83,84,76,69]}},"swap",`,
  `{"lay":{"start":{"column":3,"row":4},"direction":"across","word":[83,69,80,84,65]}},`,
  `{"lay":{"start":{"column":2,"row":5},"direction":"across","word":[67,79,78]}},"swap","swap",`,
  `{"lay":{"start":{"column":12,"row":1},"direction":"down","word":[65,80,69]}},`,
  `{"lay":{"start":{"column":8,"row":1},"direction":"across","word":[84,72,82,69,65,84]}}],`,
  `"hints":[{"start":{"column":7,"row":3},"direction":"across","word":[80,69,83,84,76,69]}]}},`,
  `"bests":{"Bucket Cove":{"dry":3,"words":4}}}`,
].join("")

fn past_daily() -> Site {
  daily.site_named("Daily Sands, 2027-01-07") else panic("it's gone")
}

// The first rack, and the one after each swap.
fn deals(site: Site) -> Text {
  var night = Night(site)
  var racks = text_of(night.game.rack.letters)
  for _ in 0..3 {
    night.play(:swap)
    racks.add(" {text_of(night.game.rack.letters)}")
  }

  racks
}

fn checksum(charted: [Site]) -> u32 {
  var text = ""
  for site in charted {
    text.add("{site.name} {deals(site)} {json.encode(site.beach.tents)}")
    for square in all_squares {
      text.add("{site.beach.heights.at(square)}{site.beach.rocks.at(square)}")
    }
  }

  crc32(0, text)
}

test "the six beaches keep their names, their ground and the letters of every swap" {
  expect sites[..6].map(site => "{site.name}: {deals(site)}") == [
    "Bucket Cove: SDTRSNLEOA SSLGNNFEEO GSSLFHHOOA SGXDSPDIAE",
    "Soggy Bottom: VBWCTSYEAE PDSTTPSEOA YGWTCNNEOE MNSNMSPEUO",
    "The Stepping Stones: SMLDRGWOEO RNPLWLNAAE NDCTGTGAIE LFLTVMTEOO",
    "Sea View: YDYLCHTAEI TNRSXLNOOA PMMBTLNIAE VHRFYMXAOI",
    "Two Creeks: LTNSTGHIIA DFCTTLHIEA YTNNLTSOOE LVSCRWREEO",
    "Canute's Point: BNMRFLDOEU TTCSLHMOEO RXDSWTHAOO MNSBDRRIUO",
  ]
  expect checksum(sites[..6]) == 2_863_995_819
}

test "a past date keeps its beach" {
  drawn = from_chart("""
    0  0  0  0  0  0  0  0  0  0  0  0  0  0  0
    1  1  0  0  0  0  0  1  1  1  1  1  1  1  0
    1  1  1  0  0  0  1  1  1  1  1  2  2  1# 1
    2  2  1  0  0  1  1  2  2  2  2  2  2  2  1
    3  2  1  1  1  2  2  2  2# 2  3  3  3# 2  1
    3  2  2  2  2  2  2  2# 2  3  3  4  3  2  2
    3  3  2  2  2  3  3  3  3  4  4  4  3  3  3
    4  3  3  3  3  3  3  3  4  4  5  4  4  3  3
    4  3  3  4  4  3  3  4  4  5  5  5  4  4  4
    4  4  4  4  4  4  4  4  5  5  5  5  5  5  5
    """)
  expect past_daily().beach == Beach { ..drawn, tents: [at(1, 5), at(10, 4), at(8, 6), at(12, 8)] }
}

// A change to what counts as fair, or to the hints' count of sandbags, may move only a few days.
test "every day of 2027 keeps its beach and its letters" {
  first = date_of("2027-01-01").day_number()
  expect checksum(List.filled_by(365, day => daily.site_for(Date.from_day_number(first + day))))
    == 786_016_280
}

// Adding a word does no harm, but a night that used one which is taken out stops there.
test "the word list hasn't changed" {
  expect (all_words.size, crc32(0, all_words.join(" "))) == (52_411, 175_949_645)
}

test "an old save is dealt the same letters after each of its moves" {
  diary = json.decode<Logbook>(old_logbook).diaries["Daily Sands, 2027-01-07"]
  var night = Night(past_daily())
  var racks: List<Text> = [text_of(night.game.rack.letters)]
  for move in diary.moves {
    night.play(move)
    racks.push(text_of(night.game.rack.letters))
  }

  expect racks == [
    "PLMKTMSEEO", "HRMKNMXIAO", "HNSPTCSOAE", "HNKNSCSOEO", "HXKNSMSIEO", "RWTDGNFAAE",
    "RFKPTTHEIA", "RFKXTTHEIA", "SFKXSTBEIA",
  ]
}

// The page runs as JavaScript, and the tests above don't.
test "the page resumes an old save at its last move" with test_tabs {
  tab = open_stored_text(old_logbook)
  expect tab.texts(css("aside h2")) == ["Tide 2 after this word", "Daily Sands, 2027-01-07"]
  expect rack(tab) == "SFKXSTBEIA"
  expect tab.is_enabled("Hint (2)") and tab.is_disabled("New letters (0)")
  tab.click("Beaches")
  expect beach_cards(tab)[0] == "Best: 3 of 3 dry, in 4 words"
}

test "a night that used a word which has been removed stops there, and keeps its best"
    with test_tabs {
  (day, best) = ("Daily Sands, 2027-02-26", Score { dry: 4, words: 7 })
  var book = Logbook { last_site: day }
  book.diaries[day] = Diary { moves: [:lay(across(2, 3, "TRANSL"))] }
  book.bests[day] = best
  tab = open_saved_game(book)
  expect tab.texts(css("aside h2")) == ["Tide 1 in 3 words", day]
  expect remark(tab) == was_cut_short
  tab.click("New letters (3)")
  expect saved_logbook(tab).diaries[day].moves == [:swap] and saved_logbook(tab).bests[day] == best
}

// The page wrote this before it had a spade.
const old_four_words = [
  `{"last_site":"Daily Sands, 2027-01-04","diaries":{"Daily Sands, 2027-01-04":{"moves":[`,
  `{"lay":{"start":{"column":0,"row":4},"direction":"across","word":[83,84,69,82,78,83]}},`,
  `{"lay":{"start":{"column":5,"row":3},"direction":"across","word":[73,77,80,85,82,69]}},`,
  `{"lay":{"start":{"column":8,"row":2},"direction":"down","word":[66,85,82,80,69,68]}},`,
  `{"lay":{"start":{"column":8,"row":6},"direction":"across","word":[69,88,73,83,84,83]}}],`,
  `"hints":[]}},"bests":{},"stars":{},"watched":{}}`,
].join("")

test "a night from before the spade opens as it did, with the spade unused" with test_tabs {
  tab = open_stored_text(old_four_words)
  expect rack(tab) == "NMSNLLTUIU" and tab.is_visible("Dig (1)") and remark(tab) == will_hold
  tab.click("Undo")
  expect remark(tab) == "EXISTS fits." and countdown(tab) == "Tide 2 in 3 words"
}

const old_scores = [
  `{"last_site":"Bucket Cove","diaries":{},"bests":{"Daily Sands, 2027-01-04":{"dry":4,"words":9},`,
  `"Daily Sands, 2025-12-31":{"dry":2,"words":12}}}`,
].join("")

test "a day that was won before it had a par keeps its three stars" with test_tabs {
  set_time_limit(300s)
  tab = open_stored_text(old_scores)
  open_calendar(tab, 2)
  tab.click("2027-01-04, 3 of 3 stars")
  play_night(tab, seven_words)
  expect dawn_stars(tab) == "2 of 3 stars"
  expect saved_logbook(tab).bests[january_4.name] == Score { dry: 4, words: 7 }
  open_calendar(tab, 2)
  expect tab.texts(css(".day"))[3] == "4 ★★★"
}

test "a scored day from before the calendar is listed, and has no par and nothing to watch"
    with test_tabs {
  tab = open_stored_text(old_scores)
  tab.click("Beaches")
  expect tab.is_visible("Other days you've played")
    and tab.texts(css(".days button")) == ["2025-12-31"]
  tab.click("2025-12-31")
  play_night(tab, [])
  expect tab.texts(css(".dawn p")) == ["You laid 0 words."]
  expect tab.texts(css(".choices button")) == ["Try again", "Copy a postcard"]
}
