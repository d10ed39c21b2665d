import ./helpers { across, test_cove }
import ./rack { Rack, rack_of }

test "the suggestion plugs the last leak" {
  var game = Game(test_cove, rack_of("DMTHRNSAEO"))
  game.play(:lay(across(4, 2, "DAM")))
  game.play(:lay(suggest(game) else panic("there's no suggestion")))
  game.play(:turn_in)
  expect game.dry_tents() == test_cove.tents
}

// This meets both rocks at a corner, which is as good as lying between them.
expect suggest(Game(test_cove, rack_of("YRDA"))) == across(4, 1, "DRY")
expect suggest(Game(test_cove, rack_of("XVV"))) is none

test "every choice is a move that the game allows" {
  var game = Game(test_cove, Rack(each(1, 2)))
  for _ in 0..4 {
    choices = distinct_choices(game)
    expect choices.all(choice => game.objection_to(choice) is none)
    game.play(:lay(choices[choices.size / 2]))
  }
}
