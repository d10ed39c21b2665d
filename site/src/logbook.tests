import ./coast { sites, solutions }
import ./game { Move }

pub fn night_after(words: Int) -> Night {
  moves = solutions[0][..words].map(placement => Move.lay(placement)) + [Move.turn_in]
  Night(sites[0], diary: Diary { moves })
}

pub fn logbook_of(night: Night) -> Logbook {
  var book = Logbook {}
  book.record(night)
  book
}

test "only a finished night is scored, and a worse one doesn't replace the best" {
  var book = Logbook {}
  book.record(Night(sites[0]))
  expect book.bests.is_empty()
  for words in [3, 4, 1] { book.record(night_after(words)) }
  expect book.bests.get("Bucket Cove") == Score { dry: 3, words: 4 }
  expect book.resume(sites[0]).game.words_laid == 1 and book.resume(sites[1]).game.words_laid == 0
}

expect Score { dry: 3, words: 4 }.beats(Score { dry: 3, words: 5 })

test "stars go by who's dry, and then by par" {
  stars =
    [(0, 1), (2, 1), (3, 7), (3, 6)].map(((dry, words)) => Score { dry, words }.stars(sites[0]))
  expect stars == [0, 1, 2, 3]
}
