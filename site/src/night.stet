// A game with its history. A site's letters always come in the same order, so the moves are all
// that it takes to rebuild a game, whether to undo one or to resume it.
import json { Json }
import ./coast { Site }
import ./game { Game, Move, words_per_tide }
import ./hints { suggest }
import ./rack { Rack }
import ./wall { Placement }

const hints_per_night = 3

pub data Diary is Json { moves: List<Move> = [], hints: List<Placement> = [] }

pub type Night { pub readonly site: Site, pub readonly diary: Diary, pub readonly game: Game }

// Replays a diary, as far as its moves are allowed.
pub fn Night.new(take site: Site, take diary: Diary = Diary {}) -> Night {
  var night = Night {
    site,
    diary: Diary { hints: diary.hints },
    game: Game(site.beach, Rack(site.seed)),
  }

  for move in diary.moves {
    night.play(move) catch _ { break }
  }

  night
}

pub fn Night.play(edit self, move: Move) {
  @game.play(move)
  @diary.moves.push(move)
}

// A word can be taken back until a tide or a swap has followed it.
pub fn Night.word_to_undo(self) -> Placement? {
  :lay(placement) = (try @diary.moves.last()) else return none
  if @game.words_until_tide() == words_per_tide { none } else { placement }
}

pub fn Night.undo(edit self) -> Placement? {
  placement = try @word_to_undo()
  _ = @diary.moves.pop()
  self = Night(@site, diary: @diary)
  placement
}

pub fn Night.hints_left(self) -> Int { max(hints_per_night - @diary.hints.size, 0) }

// Seeing the same hint again costs nothing.
pub fn Night.take_hint(edit self) -> Placement? {
  if @hints_left() == 0 { return none }
  placement = try suggest(@game)
  if not @diary.hints.has(placement) { @diary.hints.push(placement) }
  placement
}
