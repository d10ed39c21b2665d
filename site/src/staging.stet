// Turns the state of play into a scene to paint.
import ./campers { camper_in }
import ./draft { cursor }
import ./grid { all_squares }
import ./paint/scene { Scene }
import ./paint/tents { Pitch }
import ./paint/tiles { Piece, Standing }
import ./session
import ./wall { Tile }

pub live scene = Scene {
  beach: session.game.beach,
  pitches: List.filled_by(session.game.beach.tents.size, number => pitch(number)),
  laid: laid_pieces(),
  in_hand: if session.can_play { pieces_in_hand() } else { [] },
  cursor: if session.can_play { cursor(session.draft) } else { none },
  direction: session.draft.direction,
}

fn pitch(number: Int) -> Pitch {
  Pitch { square: session.game.beach.tents[number], camper: camper_in(number), mood: :asleep }
}

fn piece(tile: Tile, standing: Standing) -> Piece { Piece { tile, standing } }

fn laid_pieces() -> List<Piece> {
  all_squares.filter_map(
    square => piece(Tile { square, letter: try session.game.wall.letter_at(square) }, :laid)
  )
}

fn pieces_in_hand() -> List<Piece> {
  tiles =
    session.draft.tiles().filter(tile => session.game.wall.letter_at(tile.square) != tile.letter)
  slots = session.game.rack.slots_for(tiles.map(tile => tile.letter))
  List.filled_by(tiles.size, at => piece(tiles[at], standing_of(tiles[at], slots[at])))
}

fn standing_of(tile: Tile, slot: Int?) -> Standing {
  if session.objection is none { return :fits }
  is_free =
    session.game.beach.is_open_sand(tile.square) and not session.game.wall.has_letter(tile.square)
  if is_free and slot is not none { :pending } else { :impossible }
}
