// The sample beaches, walls and nights that the tests share. Columns and rows count from 0 here.
// The steps of a page test are in player.tests.
import time { Date }
import ./beach { Beach, from_chart }
import ./choices { distinct_choices }
import ./coast { Site, sites }
import ./daily
import ./game { Game, Move, test_game }
import ./grid { Direction, Square, all_squares }
import ./logbook { Logbook }
import ./night { Diary, Night }
import ./wall { Placement, Wall }
import ./words { is_avoided, letters_of }

pub fn at(column: Int, row: Int) -> Square { Square { column, row } }

pub fn date_of(text: Str) -> Date { Date.parse(text) else panic("that isn't a date") }

pub fn days_of(year: Int) -> List<Date> { date_of("{year}-01-01").through(date_of("{year}-12-31")) }

pub fn across(column: Int, row: Int, word: Str) -> Placement {
  Placement { start: at(column, row), direction: :across, word: letters_of(word) }
}

pub fn down(column: Int, row: Int, word: Str) -> Placement {
  Placement { start: at(column, row), direction: :down, word: letters_of(word) }
}

// A gap three squares wide leads to two tents. The third is in a hollow, which meets the low ground
// only at a corner.
pub const test_cove = from_chart("""
  0  0  0  0  0  0  0  0  0  0  0  0  0  0  0
  1  1  1  1  1  1  1  1  1  1  1  1  1  1  1
  5  5  5  1# 1  1  1  1# 5  5  5  5  5  5  5
  5  5  5  5  1  1  1  5  5  5  5  5  5  5  5
  5  5  5  5  1^ 2  2  5  5  5  5  5  5  5  5
  5  5  5  5  3  3^ 3  5  5  5  5  5  5  5  5
  5  5  5  5  5  5  5  1  1^ 5  5  5  5  5  5
  5  5  5  5  5  5  5  5  5  5  5  5  5  5  5
  5  5  5  5  5  5  5  5  5  5  5  5  5  5  5
  5  5  5  5  5  5  5  5  5  5  5  5  5  5  5
  """)

// Builds a wall in the test cove.
pub fn wall_of(placements: [Placement]) -> Wall {
  var built = Wall()
  for placement in placements { built = built.with_word(placement, test_cove) }
  built
}

// The first tide has come through the A of DAM, and an H would plug it.
pub fn leaky_game() -> Game {
  test_game([across(4, 2, "DAM"), down(6, 2, "ME"), down(6, 2, "MET")], "H")
}

pub const bucket_cove = sites[0]
pub const soggy_bottom = sites[1]

// For each of the six beaches, words that keep everyone dry within par.
pub const solutions: List<List<Placement>> = [
  [across(4, 4, "SLANTS"), across(9, 5, "ORDERS"), across(1, 5, "RELOAD"), down(12, 3, "AGENTS")],
  [
    across(11, 5, "CYST"), down(11, 1, "ASPECT"), across(6, 4, "BROWSE"), across(1, 5, "ACTIVE"),
    down(4, 3, "DAINTY"), down(8, 2, "EMOTES"),
  ],
  [
    across(8, 3, "DROWSE"), across(5, 2, "LEGION"), down(5, 2, "LADDER"), across(0, 4, "GOWNED"),
    down(13, 2, "LETHAL"), down(4, 3, "TEAM"),
  ],
  [
    across(1, 2, "ETHYL"), across(4, 3, "OAR"), across(6, 4, "EVENS"), down(8, 4, "EDGY"),
    across(0, 4, "CLIMB"), across(9, 3, "OILMAN"),
  ],
  [
    across(7, 6, "LIGHTS"), down(6, 1, "ALTARS"), across(5, 2, "ALDER"), down(8, 1, "CENT"),
    across(3, 5, "STAR"), across(5, 4, "LAITY"), across(0, 4, "RHEA"), across(12, 7, "ONE"),
  ],
  [
    across(6, 2, "BLONDE"), down(12, 2, "RATTLE"), down(8, 1, "POSSUM"), across(3, 4, "FORUMS"),
    down(3, 4, "FIDGET"), down(4, 1, "DODO"), across(7, 8, "BOWERS"), down(10, 5, "DINES"),
  ],
]

// SLANTS, ORDERS, RELOAD and AGENTS.
pub const cove_words = solutions[0]

pub const january_4 = daily.site_for(date_of("2027-01-04"))

// The model for January 4.
pub const four_words: List<Placement> = [
  across(0, 4, "STERNS"), across(5, 3, "IMPURE"), down(8, 2, "BURPED"), across(8, 6, "EXISTS"),
]

// The last letter of STERNS, without which that wall leaks.
pub const keystone = at(5, 4)

// This wins January 4 within par, from another opening.
pub const five_words: List<Placement> = [
  across(3, 3, "SMITES"), down(8, 3, "SPRUCE"), across(0, 4, "TRIO"), down(5, 2, "MINION"),
  across(7, 6, "MUSTER"),
]

// This wins that day too, but is a word over par.
pub const seven_words: List<Placement> =
  four_words + [down(0, 4, "STILLS"), across(0, 6, "INDIUM"), across(0, 8, "LABOUR")]

pub fn moves_laying(words: [Placement]) -> List<Move> { words.map(word => Move.lay(word)) }

pub fn night_after_laying(site: Site, words: [Placement]) -> Night {
  Night(site, diary: Diary { moves: moves_laying(words) })
}

// Lays the words, and then sleeps till dawn.
pub fn night_after_sleeping(site: Site, words: [Placement]) -> Night {
  Night(site, diary: Diary { moves: moves_laying(words) + [Move.turn_in] })
}

// Nine little words at the back of Soggy Bottom leave everyone soaked, with a tide still to come.
pub fn soaked_night() -> Night {
  var night = Night(soggy_bottom)
  for _ in 0..9 {
    word = distinct_choices(night.game).min_by(word => (word.word.size, -word.start.row))
    night.play(:lay(word else panic("no word fits")))
  }

  night
}

pub fn logbook_of(night: Night) -> Logbook {
  var book = Logbook {}
  if not book.save(night, Diary {}) { panic("an empty logbook refused a night") }
  book
}

// The flood's proof takes every square of height 0 for the sea, so a beach mustn't have a pond. It
// has none if each such square leads straight out to the top or a side.
pub fn has_only_open_sea(beach: Beach) -> Bool {
  land = all_squares.filter(square => not beach.is_sea(square))
  all_squares.filter(square => beach.is_sea(square)).all(sea => {
    is_shut_in = land.any(other => other.column == sea.column and other.row < sea.row)
      and land.any(other => other.row == sea.row and other.column < sea.column)
      and land.any(other => other.row == sea.row and other.column > sea.column)
    not is_shut_in and not beach.rocks.at(sea) and not beach.tents.has(sea)
  })
}

// Lays the word, and reads both ways through each letter that it added.
pub fn avoided_words_made(game: Game, placement: Placement) -> List<Text> {
  wall = game.wall.with_word(placement, game.beach)
  var made = List<Text>()
  for tile in game.wall.new_tiles(placement) {
    for direction in Direction.all {
      run = wall.whole_word(Placement { start: tile.square, direction, word: [tile.letter] })
      if is_avoided(run) and not made.has(run) { made.push(run) }
    }
  }

  made
}
