// A new beach for each date. It's sized to be fair, but only a charted one is known to be winnable.
import math { tau }
import random { Rng }
import time { Date }
import ./beach { Beach, Height, dune_height }
import ./coast { Site }
import ./gaps { sandbags_needed }
import ./grid { Grid, Square, all_squares, columns }
import ./models { model_for }
import ./wall { Wall }

const name_prefix = "Daily Sands, "
const tent_heights = [2, 3, 3, 4]
const rock_heights = [1, 2, 2, 3]
const words_to_spare = 2

pub const tent_count = tent_heights.size

// The fewest and the most sandbags that each tide may call for. These match the easier drawn
// beaches.
const fair_needs = [(0, 0), (2, 4), (6, 9), (9, 12)]

pub fn site_for(date: Date) -> Site {
  claim if result.model is some(words) { result.par == words.size + 2 } else { result.par is none }

  model = model_for("{date}")
  par = model.map(words => words.size + words_to_spare)
  notice = if model is none {
    "The sand shifts every day, and nobody knows whether this one can be held."
  } else {
    "The sand shifts every day, but this one can be held."
  }

  var dice = random.new(date.day_number())
  loop {
    if rough_beach(edit dice) is some(beach) and is_fair(beach) {
      return Site { name: name_for(date), notice, seed: date.day_number(), par, model, beach }
    }
  }
}

pub fn name_for(date: Date) -> Text { "{name_prefix}{date}" }

// A name is enough to rebuild its beach, so a game can be resumed after midnight.
pub fn site_named(name: Str) -> Site? { site_for(try date_in(name)) }

// Returns none unless it's the name of a daily beach.
pub fn date_in(name: Str) -> Date? { Date.parse(try name.strip_prefix(name_prefix)) }

fn is_fair(beach: Beach) -> Bool {
  for at, needed in sandbags_needed(beach, Wall(), beach.tents) {
    (fewest, most) = fair_needs[at]
    if needed < fewest or needed > most { return false }
  }

  true
}

fn rough_beach(edit dice: Rng) -> Beach? {
  var beach = Beach { heights: rough_heights(edit dice), rocks: Grid.filled(false), tents: [] }
  for height in tent_heights {
    square = try dice.choice(clear_spots(beach, height, distance: 3))
    beach.tents.push(square)
  }

  for height in rock_heights {
    square = try dice.choice(clear_spots(beach, height))
    beach.rocks.set(square, true)
  }

  beach
}

// A slope up from the sea, bent into bays by one long wave and one short one.
fn rough_heights(edit dice: Rng) -> Grid<Height> {
  (long_phase, short_phase) = (tau * dice.float(), tau * dice.float())
  bays = 0.3 + 0.4 * dice.float()
  var heights: Grid<Height> = Grid.filled(0)
  for square in all_squares.filter(square => square.row > 0) {
    (x, y) = (F64(square.column), F64(square.row))
    inland = y + 1.5 * (bays * x + long_phase).sin() + 0.7 * (1.1 * x + 0.5 * y + short_phase).sin()
    heights.set(square, (0.5 * inland + 0.45).to_int_clamped(0, dune_height))
  }

  heights
}

// The squares of this height that are away from the sides, and at least this far from every tent.
fn clear_spots(beach: Beach, height: Int, distance: Int = 2) -> List<Square> {
  all_squares.filter(square => {
    beach.heights.at(square) == height
      and 0 < square.column < columns - 1
      and beach.tents.all(tent => tent.steps_to(square) >= distance)
  })
}
