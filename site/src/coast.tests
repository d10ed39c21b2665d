import ./campers { Camper }
import ./helpers { has_only_open_sea, solutions }

test "every tent on every beach can be kept dry within par" {
  index = each(0..sites.size)
  site = sites[index]
  var game = site.opening_game()
  for placement in solutions[index] { game.play(:lay(placement)) }
  game.play(:turn_in)
  expect game.dry_tents() == site.beach.tents
  expect site.par is some(par) and game.words_laid <= par
}

test "with no wall, every tent is flooded" {
  site = sites[each(0..sites.size)]
  var game = site.opening_game()
  game.play(:turn_in)
  expect game.dry_tents() == []
}

test "each beach has its own name to be saved under, no pond, and a camper for every tent" {
  site = sites[each(0..sites.size)]
  expect sites.count(other => other.name == site.name) == 1
  expect has_only_open_sea(site.beach) and 1 <= site.beach.tents.size <= Camper.all.size
}
