// Where the water goes.
import ./beach { Beach, Tide }
import ./grid { Grid, Square, all_squares, are_beside, lists_every_square }
import ./wall { Wall }
import ./words { is_vowel }

part proofs/flood

// All that decides a flood.
pub data Shore { beach: Beach, wall: Wall, tide: Tide }

// How many steps the water takes from the sea to each square, or none where it stays dry.
pub type Flood { pub readonly steps: Grid<Size?> }
  claim leads_back(@steps)

// The water got to each square from one beside it, which it had reached a step before.
spec fn leads_back(steps: Grid<Size?>) -> Bool {
  opaque

  every square: Square {
    if steps.at(square) is some(count) and count > 0 {
      any other: Square { are_beside(square, other) and steps.at(other) == count - 1 }
    }
  }
}

pub fn Flood.is_wet(self, square: Square) -> Bool { @steps.at(square) is not none }

pub spec fn is_low_ground_or_vowel(shore: Shore, square: Square) -> Bool {
  letter = shore.wall.letters.at(square)
  is_bare = letter == ' ' and not shore.beach.rocks.at(square)
  (is_bare and shore.beach.heights.at(square) <= shore.tide)
    or letter is 'A' | 'E' | 'I' | 'O' | 'U'
}

// Whether the sea can get here in just this many steps, each of them across the side of a square.
pub spec fn is_reached_in(shore: Shore, square: Square, steps: Int) -> Bool {
  if steps <= 0 { return shore.beach.heights.at(square) == 0 }
  is_low_ground_or_vowel(shore, square) and any other: Square {
    are_beside(other, square) and is_reached_in(shore, other, steps - 1)
  }
}

pub spec fn is_joined_to_sea(shore: Shore, square: Square) -> Bool {
  any steps: Int { is_reached_in(shore, square, steps) }
}

// It covers just what is joined to the sea, and it starts nowhere else.
pub spec fn is_flood_of(flood: Flood, shore: Shore) -> Bool {
  every square: Square {
    flood.is_wet(square) == is_joined_to_sea(shore, square)
      and (flood.steps.at(square) != 0 or shore.beach.is_sea(square))
  }
}

// A vowel soaks up water however high it lies.
pub fn Shore.lets_water_in(self, square: Square) -> Bool {
  claim result == is_low_ground_or_vowel(self, square)

  if @wall.has_letter(square) { return is_vowel(@wall.letters.at(square)) }
  @beach.heights.at(square) <= @tide and not @beach.rocks.at(square)
}

pub fn Shore.flood(self) -> Flood {
  claim every square: Square { result.is_wet(square) == is_joined_to_sea(self, square) }
  claim every square: Square { result.steps.at(square) != 0 or @beach.is_sea(square) }

  // Nobody with a dry square on each side gets wet, whatever lies at their corners.
  claim every square: Square {
    if result.is_wet(square) and not @beach.is_sea(square) {
      any other: Square { are_beside(other, square) and result.is_wet(other) }
    }
  }

  flood = spread(self)
  proof is_exact(self, flood)
  flood
}

// A wall that keeps out one tide keeps out every lower one.
pub proof fn higher_tides_reach_farther(shore: Shore, higher: Tide, square: Square) {
  require shore.tide <= higher
  claim if is_joined_to_sea(shore, square) {
    is_joined_to_sea(Shore { ..shore, tide: higher }, square)
  }

  prove every steps: Int {
    if is_reached_in(shore, square, steps) {
      is_reached_in(Shore { ..shore, tide: higher }, square, steps)
    }
  } by {
    routes_stay_open(shore, higher, steps)
  }
}

fn spread(shore: Shore) -> Flood {
  claim is_earned(shore, result) and is_settled(shore, result)

  var flood = Flood { steps: Grid.filled(none) }
  var queue = all_squares.filter(square => shore.beach.is_sea(square))
  proof lists_every_square()
  for at, square in queue {
    invariant every other: Square { flood.is_wet(other) == queue[..at].has(other) }
    invariant every other: Square { (flood.steps.at(other) else 0) == 0 }

    flood.steps.set(square, 0)
  }

  var next = 0
  while next < queue.size {
    // The water has the whole sea, and nothing that it has no route to.
    invariant is_earned(shore, flood) and covers_the_sea(shore, flood)
    invariant every square: Square {
      if flood.is_wet(square) { queue.has(square) }
    }

    invariant every at in 0..next { has_spilled_over(shore, flood, queue[at]) }

    queue.append(flood.spill_from(queue[next], shore))
    next += 1
  }

  flood
}

// Returns the squares that have just become wet.
fn Flood.spill_from(edit self, from: Square, shore: Shore) -> List<Square> {
  proved require is_earned(shore, self)
  claim is_earned(shore, self) and has_spilled_over(shore, self, from)
  claim every square: Square {
    @is_wet(square) == ((old self).is_wet(square) or result.has(square))
  }

  steps = @steps.at(from) else panic("water can't spill from a dry square")
  reached = from.neighbors().filter(square => shore.lets_water_in(square) and not @is_wet(square))
  for at, square in reached {
    invariant every other: Square {
      @steps.at(other)
        == if reached[..at].has(other) { some(steps + 1) } else { (old @steps).at(other) }
    }

    @steps.set(square, steps + 1)
  }

  reached
}

// A shortest way for the water to reach a square, beginning in the sea. It's empty for a dry one.
pub fn Flood.route_to(self, square: Square) -> List<Square> {
  claim if @is_wet(square) { result.last() == square } else { result.is_empty() }

  // It starts where the water does, keeps to wet squares, and never takes a diagonal.
  claim every at, stop in result { @steps.at(stop) == at }
  claim every at in 1..result.size { are_beside(result[at - 1], result[at]) }

  steps = @steps.at(square) else return []
  before =
    square.neighbors().first_where(other => @steps.at(other) == steps - 1) else return [square]
  @route_to(before) + [square]
}

// A trail starts in the sea, and never shows water crossing a sandbag, a rock or bare high ground.
pub proof fn trails_show_real_leaks(shore: Shore, flood: Flood, tent: Square) {
  require is_flood_of(flood, shore)
  claim if flood.route_to(tent) returns route {
    every at, stop in route {
      shore.beach.is_sea(stop) or (at > 0 and is_low_ground_or_vowel(shore, stop))
    }
  }
}
