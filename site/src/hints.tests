// Which word the search suggests. The button that asks for one is in hint_button.tests.
import time { Date }
import ./daily
import ./game { test_game }
import ./grid { Direction, all_squares }
import ./helpers { across, at, avoided_words_made, bucket_cove, cove_words, down, test_cove }
import ./rack { Rack }
import ./words { all_words, is_vowel, letters_of }

test "the suggestion plugs the last leak" {
  var game = test_game([], "DMTHRNSAEO")
  game.play(:lay(across(4, 2, "DAM")))
  game.play(:lay(suggest(game) else panic("there's no suggestion")))
  game.play(:turn_in)
  expect game.dry_tents() == test_cove.tents
}

// This meets both rocks at a corner, which is as good as lying between them.
expect suggest(test_game([], "YRDA")) == across(4, 1, "DRY")
expect suggest(test_game([], "XVV")) is none

test "every choice is a move that the game allows" {
  var game = Game(test_cove, Rack(each(1, 2)))
  for _ in 0..4 {
    choices = distinct_choices(game)
    expect choices.all(choice => game.objection_to(choice) is none)
    game.play(:lay(choices[choices.size / 2]))
  }
}

test "following the hints through a daily beach makes no word that they avoid" (day: u16) {
  set_time_limit(120s)
  site = daily.site_for(Date.from_day_number(day))
  var game = site.opening_game()
  for _ in 0..3 {
    hint = suggest(game) else break
    expect avoided_words_made(game, hint) == []
    game.play(:lay(hint))
  }
}

test "no choice makes an avoided word, along its line or across it, where one is a letter away" {
  (word, letters) = each(("DAMN", "SEDO"), ("FAR", "TOS"), ("RIG", "FOI"), ("SPAN", "ERMIK"))
  game = test_game([each(across(9, 5, word), down(11, 3, word))], letters)
  choices = distinct_choices(game)
  expect not choices.is_empty()
  for choice in choices { expect avoided_words_made(game, choice) == [] }
}

test "there's no suggestion if only an avoided word fits" {
  game = test_game([], "PEE")
  expect game.objection_to(across(4, 2, "PEE")) is none and suggest(game) is none
}

test "an avoided word doesn't hide a later one of the same shape" {
  expect distinct_choices(test_game([], "FRTA")).has(across(3, 1, "RAFT"))
}

fn shape_of(placement: Placement) -> Placement {
  Placement {
    ..placement,
    word: placement.word.map(letter => if is_vowel(letter) { 'A' } else { 'B' }),
  }
}

test "every short word that a hint may lay has a choice of its shape" {
  set_time_limit(240s)
  var game = bucket_cove.opening_game()
  for placement in cove_words[..2] { game.play(:lay(placement)) }

  // This dig cuts SLANTS in two.
  if each(false, true) { game.play(:dig(at(5, 4))) }

  to_hand = game.rack.letters + all_squares.filter_map(square => game.wall.letter_at(square))
  var shapes = Set<Placement>()
  for word in all_words {
    if word.size > 6 or not letters_of(word).all(letter => to_hand.has(letter)) { continue }
    for start in all_squares {
      for direction in Direction.all {
        placement = Placement { start, direction, word: letters_of(word) }
        if game.objection_to(placement) is none and game.wall.whole_word(placement) == word {
          if avoided_words_made(game, placement) == [] { shapes.add(shape_of(placement)) }
        }
      }
    }
  }

  expect shapes.size > 100 and Set.of(distinct_choices(game).map(shape_of)) == shapes
}
