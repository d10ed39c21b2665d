// Suggests a word. It looks just one move ahead, so a patient player can do better.
import ./choices { distinct_choices }
import ./game { Game }
import ./gaps { sandbags_needed }
import ./wall { Placement, is_tactful }

// A soaked tent outweighs any number of gaps.
const cost_of_soaking = 10_000

// What a gap costs if the next tide would find it, and then if each later one would.
const cost_of_gap = [8, 4, 3, 2]

// Returns none if no word fits, apart from those that hints avoid.
pub fn suggest(game: Game) -> Placement? {
  claim if result is some(hint) { is_tactful(hint, game.wall) }

  costed =
    distinct_choices(game).filter_map(placement => (try cost_after(game, placement), placement))

  // Of two that are as good, the longer gives later words more to hold on to.
  costed.min_by(((cost, placement)) => (cost, -placement.word.size))?.1
}

pub fn cost_after(game: Game, placement: Placement) -> Int? {
  var after = copy game
  after.play(:lay(placement)) catch _ { return none }

  dry = after.dry_tents()
  var cost = cost_of_soaking * (after.beach.tents.size - dry.size)
  for wait, gaps in sandbags_needed(after.beach, after.wall, dry)[after.floods.size..] {
    cost += gaps * cost_of_gap[wait]
  }

  cost
}
