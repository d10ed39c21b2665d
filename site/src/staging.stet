// Turns the state of play into a scene to paint.
import ./beach { last_tide }
import ./campers { camper_in }
import ./draft { cursor }
import ./flood { Flood }
import ./game { words_per_tide }
import ./grid { Square, all_squares }
import ./paint/scene { Scene }
import ./paint/tents { Mood, Pitch }
import ./paint/tiles { Piece, Standing }
import ./paint/water { Leak }
import ./session
import ./tides
import ./wall { Tile }

live preview: Flood? = if session.has_preview {
  session.outlook.floods[session.tide_shown - 1]
} else {
  none
}

// The night wears on with each word, and with each tide that's slept through.
live hour = max(F64(session.outlook.past), F64(session.game.words_laid) / F64(words_per_tide))
  / F64(last_tide)

pub live scene = Scene {
  beach: session.game.beach,
  pitches: List.filled_by(session.game.beach.tents.size, number => pitch(number)),
  hour: @hour,
  tidemark: if session.is_dawn { session.game.floods.last() } else { none },
  preview: @preview,
  surge: tides.surge,
  leaks: if session.has_preview {
    session.game.beach.tents.filter_map(tent => leak_to(tent))
  } else {
    []
  },
  laid: laid_pieces(),
  in_hand: if session.can_play { pieces_in_hand() } else { [] },
  cursor: if session.can_play { cursor(session.draft) } else { none },
  direction: session.draft.direction,
}

fn pitch(number: Int) -> Pitch {
  square = session.game.beach.tents[number]
  Pitch { square, camper: camper_in(number), mood: mood_in(square) }
}

fn looks_wet(square: Square) -> Bool {
  if tides.surge is some(surge) { return surge.has_reached(square) }
  @preview?.is_wet(square) else false
}

fn mood_in(tent: Square) -> Mood {
  if session.outlook.fate_of(tent) is :soaked(_) { return :soaked }
  if session.is_dawn { return :rested }
  if not looks_wet(tent) { return :asleep }
  if tides.is_coming_in { :soaked } else { :threatened }
}

fn leak_to(tent: Square) -> Leak? {
  :threatened(tide) = session.outlook.fate_of(tent) else return none
  Leak { route: session.outlook.floods[tide - 1].route_to(tent), is_urgent: looks_wet(tent) }
}

fn piece(tile: Tile, standing: Standing) -> Piece {
  Piece { tile, standing, is_wet: looks_wet(tile.square) }
}

fn laid_pieces() -> List<Piece> {
  all_squares.filter_map(
    square => piece(Tile { square, letter: try session.game.wall.letter_at(square) }, :laid)
  )
}

fn pieces_in_hand() -> List<Piece> {
  tiles =
    session.draft.tiles().filter(tile => session.game.wall.letter_at(tile.square) != tile.letter)
  slots = session.game.rack.slots_for(tiles.map(tile => tile.letter))
  List.filled_by(tiles.size, at => piece(tiles[at], standing_of(tiles[at], slots[at])))
}

fn standing_of(tile: Tile, slot: Int?) -> Standing {
  if session.objection is none { return :fits }
  is_free =
    session.game.beach.is_open_sand(tile.square) and not session.game.wall.has_letter(tile.square)
  if is_free and slot is not none { :pending } else { :impossible }
}
