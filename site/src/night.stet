// A game with its history. A site's letters always come in the same order, so the moves are all
// that it takes to rebuild a game, whether to undo one or to resume it.
import json { Json }
import ./coast { Site }
import ./game { Game, Move, can_lay, has_stayed_dry, will_flood, words_per_tide }
import ./hints { suggest }
import ./rack { is_balanced }
import ./wall { Placement, is_tactful }
import ./words { Letter }

const hints_per_night = 3

pub data Diary is Json { moves: List<Move> = [], hints: List<Placement> = [] }

// Where it's laid doesn't matter, and nor do any swaps before it.
pub fn Diary.opens_with(self, word: [Letter]) -> Bool {
  claim result == any at, move in @moves {
    move is :lay(first)
      and first.word == word
      and every earlier in 0..at { @moves[earlier] is not :lay(_) }
  }

  for move in @moves {
    if move is :lay(first) { return first.word == word }
  }

  false
}

pub type Night { pub readonly site: Site, pub readonly diary: Diary, pub readonly game: Game }
  // The diary is all that it takes to rebuild the game.
  claim replayed(@site, @diary.moves) is some(rebuilt) and identical(rebuilt, @game)
  claim @game.beach == @site.beach and is_balanced(@game.rack.letters)
  // A night never has two digs, and one that has had none still has its spade.
  claim @diary.moves.count(move => move is :dig(_)) + @game.digs_left == 1

// The game that these moves lead to, or none if one of them is refused.
pub spec fn replayed(site: Site, moves: [Move]) -> Game? {
  last = moves.last() else return at_dusk(site)
  after_move(try replayed(site, moves[..moves.size - 1]), last)
}

// A claim can't make a call that edits or may panic, so `replayed` goes through these two.
fn at_dusk(site: Site) -> Game? { site.opening_game() }

fn after_move(game: Game, move: Move) -> Game? {
  var after = copy game
  after.play(move) catch _ { return none }
  after
}

// Replays a diary, as far as its moves are allowed.
pub fn Night.new(take site: Site, take diary: Diary = Diary {}) -> Night {
  claim result.site == site and result.diary.hints == diary.hints
  claim result.diary.moves.is_prefix_of(diary.moves)

  // A diary that the game could have written is never cut short.
  claim if replayed(site, diary.moves) is not none { result.diary.moves == diary.moves }

  var night = Night { site, diary: Diary { hints: diary.hints }, game: site.opening_game() }

  for at, move in diary.moves {
    invariant night.diary.moves == (old diary.moves)[..at]

    proof earlier_moves_replay(night.site, old diary.moves, at + 1)
    night.play(move) catch _ { break }
  }

  night
}

pub fn Night.play(edit self, move: Move) {
  claim succeeds == (after_move(old @game, move) is not none)
  claim if fails { identical(self, old self) } else { @diary.moves == old @diary.moves + [move] }
  claim @site == old @site and @diary.hints == old @diary.hints

  @game.play(move)
  @diary.moves.push(move)
}

// A word can be taken back until a tide, a swap or a dig has followed it.
pub fn Night.word_to_undo(self) -> Placement? {
  claim if @diary.moves.last() is some(:lay(word)) and @game.words_laid % 3 != 0 {
    result == word
  } else {
    result is none
  }

  :lay(placement) = (try @diary.moves.last()) else return none
  if @game.words_until_tide() == words_per_tide { none } else { placement }
}

pub fn Night.undo(edit self) -> Placement? {
  claim result == (old self).word_to_undo()
  claim if result is some(word) {
    old @diary.moves == @diary.moves + [Move.lay(word)]
  } else {
    identical(self, old self)
  }

  // Undoing never takes back a tide, or gives back a swap, a hint or the spade.
  claim @game.floods == old @game.floods and @game.swaps_left == old @game.swaps_left
  claim @game.digs_left == old @game.digs_left
  claim @site == old @site and @diary.hints == old @diary.hints

  placement = try @word_to_undo()
  var diary = @diary
  _ = diary.moves.pop()
  self = Night(@site, diary: diary)
  placement
}

pub fn Night.hints_left(self) -> Int { max(hints_per_night - @diary.hints.size, 0) }

// The most recently paid hint that can be laid now.
pub fn Night.last_hint(self) -> Placement? {
  for hint in reverse @diary.hints {
    if @game.objection_to(hint) is none { return hint }
  }

  none
}

// Whether sleeping now would flood a tent that's still dry.
spec fn is_anyone_at_risk(game: Game) -> Bool {
  any tent in game.beach.tents { has_stayed_dry(game.floods, tent) and will_flood(game, tent) }
}

// Whether a hint is needed, and there's one left or one to see again.
pub fn Night.can_hint(self) -> Bool {
  spec has_one_that_fits = any hint in @diary.hints { can_lay(@game, hint) }
  claim result == (is_anyone_at_risk(@game) and (@diary.hints.size < 3 or has_one_that_fits))

  if @game.is_over() or @game.tents_at_risk().is_empty() { return false }
  @hints_left() > 0 or @last_hint() is not none
}

// Seeing the same hint again costs nothing.
pub fn Night.take_hint(edit self) -> Placement? {
  spec paid = old @diary.hints
  claim identical(@game, old @game) and @diary.moves == old @diary.moves

  // Only someone who's at risk gets one: the search's while any are left, and after that the most
  // recently paid one that can be laid.
  claim if not is_anyone_at_risk(@game) {
    result is none
  } else if paid.size < 3 {
    result == suggest(@game)
  } else {
    result == paid.last_where(hint => can_lay(@game, hint))
  }

  // Only a new hint is paid for. It's never a fourth, and never makes a word that hints avoid.
  claim if result is some(hint) and not paid.has(hint) {
    @diary.hints == paid + [hint] and paid.size < 3 and is_tactful(hint, @game.wall)
  } else {
    @diary.hints == paid
  }

  if not @can_hint() { return none }
  if @hints_left() == 0 { return @last_hint() }
  placement = try suggest(@game)
  if not @diary.hints.has(placement) { @diary.hints.push(placement) }
  placement
}

proof fn earlier_moves_replay(site: Site, moves: [Move], count: Int) {
  require 0 <= count <= moves.size
  claim if replayed(site, moves) is not none { replayed(site, moves[..count]) is not none }

  if count < moves.size { earlier_moves_replay(site, moves[..moves.size - 1], count) }
}
