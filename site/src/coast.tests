import ./beach { has_only_open_sea }
import ./campers { Camper }
import ./game { Game }
import ./helpers { across, down }
import ./rack { Rack }
import ./wall { Placement }

pub const solutions: List<List<Placement>> = [
  [across(4, 4, "SLANTS"), across(9, 5, "ORDERS"), across(1, 5, "RELOAD"), down(12, 3, "AGENTS")],
  [
    across(11, 5, "CYST"), down(11, 1, "ASPECT"), across(6, 4, "BROWSE"), across(1, 5, "ACTIVE"),
    down(4, 3, "DAINTY"), down(8, 2, "EMOTES"),
  ],
  [
    across(8, 3, "DROWSE"), across(5, 2, "LEGION"), down(5, 2, "LADDER"), across(0, 4, "GOWNED"),
    down(13, 2, "LETHAL"), down(4, 3, "TEAM"),
  ],
  [
    across(1, 2, "ETHYL"), across(4, 3, "OAR"), across(6, 4, "EVENS"), down(8, 4, "EDGY"),
    across(0, 4, "CLIMB"), across(9, 3, "OILMAN"),
  ],
  [
    across(7, 6, "LIGHTS"), down(6, 1, "ALTARS"), across(5, 2, "ALDER"), down(8, 1, "CENT"),
    across(3, 5, "STAR"), across(5, 4, "LAITY"), across(0, 4, "RHEA"), across(12, 7, "ONE"),
  ],
  [
    across(6, 2, "BLONDE"), down(12, 2, "RATTLE"), down(8, 1, "POSSUM"), across(3, 4, "FORUMS"),
    down(3, 4, "FIDGET"), down(4, 1, "DODO"), across(7, 8, "BOWERS"), down(10, 5, "DINES"),
  ],
]

test "every tent on every beach can be kept dry within par" {
  index = each(0..sites.size)
  site = sites[index]
  var game = Game(site.beach, Rack(site.seed))
  for placement in solutions[index] { game.play(:lay(placement)) }
  game.play(:turn_in)
  expect game.dry_tents() == site.beach.tents
  expect site.par is some(par) and game.words_laid <= par
}

test "with no wall, every tent is flooded" {
  site = sites[each(0..sites.size)]
  var game = Game(site.beach, Rack(site.seed))
  game.play(:turn_in)
  expect game.dry_tents() == []
}

test "each beach has its own name to be saved under, no pond, and a camper for every tent" {
  site = sites[each(0..sites.size)]
  expect sites.count(other => other.name == site.name) == 1
  expect has_only_open_sea(site.beach) and 1 <= site.beach.tents.size <= Camper.all.size
}
