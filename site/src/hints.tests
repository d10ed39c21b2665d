import ./coast { sites, solutions }
import ./grid { Direction, all_squares }
import ./helpers { across, test_cove }
import ./rack { Rack, rack_of }
import ./words { all_words, is_vowel, letters_of }

test "the suggestion plugs the last leak" {
  var game = Game(test_cove, rack_of("DMTHRNSAEO"))
  game.play(:lay(across(4, 2, "DAM")))
  game.play(:lay(suggest(game) else panic("there's no suggestion")))
  game.play(:turn_in)
  expect game.dry_tents() == test_cove.tents
}

// This meets both rocks at a corner, which is as good as lying between them.
expect suggest(Game(test_cove, rack_of("YRDA"))) == across(4, 1, "DRY")
expect suggest(Game(test_cove, rack_of("XVV"))) is none

test "every choice is a move that the game allows" {
  var game = Game(test_cove, Rack(each(1, 2)))
  for _ in 0..4 {
    choices = distinct_choices(game)
    expect choices.all(choice => game.objection_to(choice) is none)
    game.play(:lay(choices[choices.size / 2]))
  }
}

fn shape_of(placement: Placement) -> Placement {
  Placement {
    ..placement,
    word: placement.word.map(letter => if is_vowel(letter) { 'A' } else { 'B' }),
  }
}

test "every short word that can be laid has a choice of its shape" {
  set_time_limit(120s)
  var game = Game(sites[0].beach, Rack(sites[0].seed))
  for placement in solutions[0][..2] { game.play(:lay(placement)) }

  to_hand = game.rack.letters + all_squares.filter_map(square => game.wall.letter_at(square))
  var shapes = Set<Placement>()
  for word in all_words {
    if word.size > 6 or not letters_of(word).all(letter => to_hand.has(letter)) { continue }
    for start in all_squares {
      for direction in Direction.all {
        placement = Placement { start, direction, word: letters_of(word) }
        if game.objection_to(placement) is none and game.wall.whole_word(placement) == word {
          shapes.add(shape_of(placement))
        }
      }
    }
  }

  expect shapes.size > 100 and Set.of(distinct_choices(game).map(shape_of)) == shapes
}
