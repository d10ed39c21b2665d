import ./helpers { across, at, down, leaky_game, test_cove, wall_of }
import ./rack { test_rack }
import ./words { text_of }

// Lays a word, after slipping its letters onto the rack.
fn Game.conjure(edit self, placement: Placement) {
  @rack = test_rack(text_of(placement.word))
  @play(:lay(placement))
}

fn new_game() -> Game { Game(test_cove, test_rack("DMTHRYSAEO")) }

// A game in the test cove, with these words laid and these letters on the rack. This can't be in
// helpers.tests, since only this module may change a game's rack.
pub fn test_game(placements: [Placement], letters: Str) -> Game {
  var game = new_game()
  for placement in placements { game.conjure(placement) }
  game.rack = test_rack(letters)
  game
}

test "the tide comes in after every third word, and the fourth tide ends the night" {
  var game = new_game()
  var tides = List<Int>()
  for placement in [
    across(0, 8, "AT"), across(0, 8, "ATE"), down(2, 7, "BE"), down(2, 7, "BET"),
    across(2, 9, "TO"), across(2, 9, "TON"), across(2, 9, "TONE"), across(2, 9, "TONER"),
    across(2, 9, "TONERS"), across(2, 7, "BY"), down(7, 8, "IS"), down(0, 7, "MA"),
  ] {
    game.conjure(placement)
    tides.push(game.floods.size)
  }

  expect tides == [0, 0, 1, 1, 1, 2, 2, 2, 3, 3, 3, 4]
  expect test_cove.tents.map(tent => soaked_by(game.floods, tent)) == [some(1), some(3), none]
  expect game.play(:swap) fails Refusal.night_is_over
}

test "a tent that was flooded stays soaked, though the leak is plugged afterward" {
  var game = new_game()
  for placement in [across(4, 2, "DAM"), down(6, 2, "ME"), down(6, 2, "MET"), down(5, 1, "HA")] {
    game.conjure(placement)
  }

  game.play(:turn_in)
  expect not game.floods[3].is_wet(at(4, 4))
  expect game.is_over() and game.dry_tents() == [at(5, 5), at(8, 6)]
}

test "a preview counts a draft only if it can be laid" {
  game = new_game()
  expect not game.preview(across(4, 2, "DRY"), 1).is_wet(at(4, 4))
  expect game.preview(across(4, 2, each("DRT", "CRY")), 1).is_wet(at(4, 4))
  expect game.objection_to(across(4, 2, "CRY")) == :not_on_rack('C')
}

test "a crossing letter needn't be on the rack" {
  var game = new_game()
  game.conjure(across(4, 2, "GUM"))
  game.rack = test_rack("P")
  game.play(:lay(down(5, 2, "UP")))
  expect game.words_laid == 2
}

test "a crossing letter isn't spent, even if the rack has one too" {
  var game = new_game()
  game.conjure(down(0, 7, "JAM"))

  // J and Z are never dealt, so a slot can't be refilled with the one that it lost.
  game.rack = test_rack("JZZZA")
  game.play(:lay(across(0, 7, "JAZZ")))
  held = text_of(game.rack.letters)
  expect held[0] == 'J' and not held[1..3].has('Z') and held[3] == 'Z'
}

test "there are three swaps, and they don't bring the tide nearer" {
  var game = new_game()
  for _ in 0..3 { game.play(:swap) }
  expect game.rack.letters != new_game().rack.letters and game.words_until_tide() == 3
  expect game.play(:swap) fails Refusal.no_swaps_left
}

test "a tent that's already soaked isn't at risk, and nor is one that no tide reaches" {
  expect new_game().tents_at_risk() == [at(4, 4), at(5, 5)]
  game = leaky_game()
  expect game.tents_at_risk() == [at(5, 5)] and game.dry_tents() == [at(5, 5), at(8, 6)]
}

test "there's one dig, and one that's refused doesn't spend it" {
  var game = test_game([across(0, 8, "CARTS")], "DMT")
  expect game.play(:dig(each(at(5, 8), at(0, 0), at(4, 4)))) fails Refusal.nothing_to_dig
  expect game.play(:dig(at(1, 8))) fails Refusal.misfit(:breaks_a_word("RTS"))
  game.play(:dig(at(4, 8)))
  expect game.wall == wall_of([across(0, 8, "CART")]) and game.words_until_tide() == 2
  expect game.play(:dig(at(3, 8))) fails Refusal.no_digs_left
}

test "a dig lets later tides in, but not one that has been held back" {
  var game = test_game([across(4, 2, "DRY"), down(6, 2, "YE"), down(6, 2, "YET")], "H")
  game.play(:dig(at(5, 2)))
  expect game.is_everyone_dry() and game.floods.size == 1
  game.play(:turn_in)
  expect test_cove.tents.map(tent => soaked_by(game.floods, tent)) == [some(2), some(3), none]
}

test "there's no digging once the night is over" {
  var game = test_game([across(0, 8, "CARTS")], "DMT")
  game.play(:turn_in)
  expect game.play(:dig(at(4, 8))) fails Refusal.night_is_over
}
