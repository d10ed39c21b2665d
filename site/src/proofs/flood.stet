part of flood

// Each wet square really can be reached in the number of steps that it's marked with.
spec fn is_earned(shore: Shore, flood: Flood) -> Bool {
  every square: Square {
    if flood.steps.at(square) is some(steps) { is_reached_in(shore, square, steps) }
  }
}

spec fn has_spilled_over(shore: Shore, flood: Flood, from: Square) -> Bool {
  every square: Square {
    if are_beside(from, square) and is_low_ground_or_vowel(shore, square) { flood.is_wet(square) }
  }
}

spec fn covers_the_sea(shore: Shore, flood: Flood) -> Bool {
  every square: Square {
    if shore.beach.is_sea(square) { flood.is_wet(square) }
  }
}

// The water has nowhere left to go.
spec fn is_settled(shore: Shore, flood: Flood) -> Bool {
  covers_the_sea(shore, flood) and every square: Square {
    if flood.is_wet(square) { has_spilled_over(shore, flood, square) }
  }
}

proof fn reached_is_wet(shore: Shore, flood: Flood, steps: Int) {
  require is_settled(shore, flood)
  claim every square: Square {
    if is_reached_in(shore, square, steps) { flood.is_wet(square) }
  }

  if steps > 0 { reached_is_wet(shore, flood, steps - 1) }
}

proof fn is_exact(shore: Shore, flood: Flood) {
  require is_earned(shore, flood) and is_settled(shore, flood)
  claim every square: Square { flood.is_wet(square) == is_joined_to_sea(shore, square) }

  prove every steps: Int {
    every square: Square {
      if is_reached_in(shore, square, steps) { flood.is_wet(square) }
    }
  } by {
    reached_is_wet(shore, flood, steps)
  }
}

proof fn routes_stay_open(shore: Shore, higher: Tide, steps: Int) {
  require shore.tide <= higher
  claim every square: Square {
    if is_reached_in(shore, square, steps) {
      is_reached_in(Shore { ..shore, tide: higher }, square, steps)
    }
  }

  if steps > 0 { routes_stay_open(shore, higher, steps - 1) }
}
