// Turns the state of play into a scene to paint.
import ./beach { last_tide }
import ./campers { camper_in }
import ./draft { cursor }
import ./flood { Flood }
import ./game { words_per_tide }
import ./grid { Square, all_squares }
import ./hand
import ./paint/scene { Scene }
import ./paint/tents { Mood, Pitch }
import ./paint/tiles { Piece, Standing }
import ./paint/water { Leak }
import ./shown
import ./tides
import ./wall { Tile }

live preview: Flood? = if shown.has_preview { hand.outlook.floods[shown.tide - 1] } else { none }

// The night wears on with each word, and with each tide that's slept through.
live hour =
  max(F64(shown.tides_seen), F64(shown.game.words_laid) / F64(words_per_tide)) / F64(last_tide)

pub live scene = Scene {
  beach: shown.game.beach,
  pitches: List.filled_by(shown.game.beach.tents.size, number => pitch(number)),
  hour: @hour,
  tidemark: if shown.is_dawn { shown.game.floods.last() } else { none },
  preview: @preview,
  surge: tides.surge,
  leaks: if shown.has_preview {
    shown.game.beach.tents.filter_map(tent => leak_to(tent))
  } else {
    []
  },
  laid: laid_pieces(),
  in_hand: if shown.can_play { pieces_in_hand() } else { [] },
  cursor: if shown.can_play { cursor(hand.draft) } else { none },
  direction: hand.draft.direction,
}

fn pitch(number: Int) -> Pitch {
  square = shown.game.beach.tents[number]
  Pitch { square, camper: camper_in(number), mood: mood_in(square) }
}

fn looks_wet(square: Square) -> Bool {
  if tides.surge is some(surge) { return surge.has_reached(square) }
  @preview?.is_wet(square) else false
}

fn mood_in(tent: Square) -> Mood {
  if hand.outlook.fate_of(tent) is :soaked(_) { return :soaked }
  if shown.is_dawn { return :rested }
  if not looks_wet(tent) { return :asleep }
  if tides.is_coming_in { :soaked } else { :threatened }
}

fn leak_to(tent: Square) -> Leak? {
  :threatened(tide) = hand.outlook.fate_of(tent) else return none
  Leak { route: hand.outlook.floods[tide - 1].route_to(tent), is_urgent: looks_wet(tent) }
}

fn piece(tile: Tile, standing: Standing) -> Piece {
  Piece { tile, standing, is_wet: looks_wet(tile.square) }
}

fn laid_pieces() -> List<Piece> {
  all_squares.filter_map(
    square => piece(Tile { square, letter: try shown.game.wall.letter_at(square) }, :laid)
  )
}

fn pieces_in_hand() -> List<Piece> {
  tiles = hand.draft.tiles().filter(tile => shown.game.wall.letter_at(tile.square) != tile.letter)
  slots = shown.game.rack.slots_for(tiles.map(tile => tile.letter))
  List.filled_by(tiles.size, at => piece(tiles[at], standing_of(tiles[at], slots[at])))
}

fn standing_of(tile: Tile, slot: Int?) -> Standing {
  if hand.objection is none { return :fits }
  is_free =
    shown.game.beach.is_open_sand(tile.square) and not shown.game.wall.has_letter(tile.square)
  if is_free and slot is not none { :pending } else { :impossible }
}
