import ./coast { sites }
import ./game { Move }
import ./helpers {
  across, bucket_cove, cove_words, five_words, four_words, january_4, night_after_sleeping,
  seven_words,
}
import ./salvage { read_logbook }
import ./wall { Placement }

test "only a finished night is scored, and a worse one doesn't replace the best" {
  var book = Logbook {}
  book.record(Night(bucket_cove))
  expect book.bests.is_empty()
  for words in [3, 4, 1] {
    book.record(night_after_sleeping(bucket_cove, cove_words[..words]))
  }

  expect book.bests.get("Bucket Cove") == Score { dry: 3, words: 4 }
  expect book.resume(bucket_cove).game.words_laid == 1
    and book.resume(sites[1]).game.words_laid == 0
}

expect Score { dry: 3, words: 4 }.beats(Score { dry: 3, words: 5 })

test "stars go by who's dry, and then by par" {
  stars =
    [(0, 1), (2, 1), (3, 7), (3, 6)].map(((dry, words)) => Score { dry, words }.stars(bucket_cove))
  expect stars == [0, 1, 2, 3]
}

test "a score from before stars were saved has those that it had then" {
  (name, dry, words, count) = each(
    ("Daily Sands, 2027-01-04", 4, 12, 3),
    ("Daily Sands, 2027-01-04", 3, 2, 1),
    ("Daily Sands, 2027-01-04", 0, 0, 0),
    ("Bucket Cove", 3, 6, 3),
    ("Bucket Cove", 3, 7, 2),
    ("Sea View", 4, 5, 1),
  )
  var book = Logbook {}
  expect book.most_stars(name) is none
  book.bests[name] = Score { dry, words }
  expect book.most_stars(name) == count
}

test "a first win over par isn't taken for an old one, but an old one keeps its three" {
  var fresh = Logbook {}, old_book = Logbook {}
  old_book.bests[january_4.name] = Score { dry: 4, words: 9 }
  for words in [7, 0, 7] {
    fresh.record(night_after_sleeping(january_4, seven_words[..words]))
    old_book.record(night_after_sleeping(january_4, seven_words[..words]))
    expect fresh.most_stars(january_4.name) == 2 and old_book.most_stars(january_4.name) == 3
  }
}

type Deed = watch | lose | copy_model | win_over_par | win_afresh

test "in any order of watching, playing and reloading, copying is capped and no star is lost" (
  was_won_before: Bool,
  deeds: [Deed; 6],
) {
  set_time_limit(120s)
  var book = Logbook {}, most = 0, has_watched = false
  if was_won_before {
    book.bests[january_4.name] = Score { dry: 4, words: 9 }
    most = 3
  }

  for deed in deeds {
    (words, earned) = match deed {
      :watch | :lose => (List<Placement>(), 0)
      :copy_model => (four_words, if has_watched and most < 3 { 2 } else { 3 })
      :win_over_par => (seven_words, 2)
      :win_afresh => (five_words, 3)
    }

    night = night_after_sleeping(january_4, words)
    book.record(Night(night.site))
    book.record(night)
    if deed == :watch {
      book.mark_watched(night.site)
      has_watched = true
    }

    book = read_logbook(json.encode(book)) else Logbook {}
    most = max(most, earned)
    expect book.stars_for(night) == earned and book.most_stars(january_4.name) == most
  }
}

test "an opening is the first word laid, even after a swap, and not a later or a longer one" {
  (sterns, stern) = (Move.lay(across(3, 8, "STERNS")), Move.lay(across(0, 4, "STERN")))
  expect Diary { moves: [:swap, sterns] }.opens_with(four_words[0].word)
  expect not Diary { moves: [stern, sterns] }.opens_with(four_words[0].word)
  expect not Diary { moves: [sterns] }.opens_with(four_words[0].word[..5])
}
