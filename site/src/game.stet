// One night on a beach: words are laid, and the tide comes in after every third.
import json { Json }
import ./beach { Beach, Tide, last_tide }
import ./flood { Flood, Shore, higher_tides_reach_farther, is_flood_of, is_joined_to_sea }
import ./grid { Square }
import ./rack { Rack, can_supply, is_balanced, is_refill_of }
import ./wall {
  Misfit, Placement, Wall, has_room, has_two_letters, interlocks, is_dug_from, is_written_over,
  leaves_only_words,
}
import ./words { Letter }

part proofs/game

pub const words_per_tide = 3
pub const swaps_per_night = 3
const digs_per_night = 1

pub type Move = lay(Placement) | swap | turn_in | dig(Square)
pub Move is Json

pub type Refusal =
  | misfit(Misfit)
  | not_on_rack(Letter)
  | no_swaps_left
  | no_digs_left
  | nothing_to_dig
  | night_is_over

pub type Game {
  pub readonly beach: Beach,
  pub readonly wall: Wall = Wall(),
  pub readonly rack: Rack,
  pub readonly words_laid: Size = 0,
  pub readonly swaps_left: Size = swaps_per_night,
  pub readonly digs_left: Size = digs_per_night,

  // One for each tide that has come in.
  pub readonly floods: List<Flood> = [],
  has_turned_in: Bool = false,
}
  claim @floods.size <= last_tide
  // The tide comes in after every third word.
  claim @floods.size == if @has_turned_in { last_tide } else { @words_laid / 3 }
  // No letter is ever on a tent, on a rock or in the sea.
  claim every square: Square { not @wall.has_letter(square) or @beach.is_open_sand(square) }
  // A dig never clears the beach, so only the first word can go anywhere.
  claim @words_laid == 0 or not @wall.is_empty()
  claim @digs_left == 0 or (@digs_left == 1 and (@wall.is_empty() or has_two_letters(@wall)))

pub fn Game.new(take beach: Beach, take rack: Rack) -> Game {
  claim result.beach == beach and result.rack.letters == rack.letters
  claim result.words_laid == 0 and result.floods.is_empty() and result.swaps_left == 3
  claim result.digs_left == 1
  claim every square: Square { not result.wall.has_letter(square) }

  Game { beach, rack }
}

// Returns none once the night is over.
pub fn Game.next_tide(self) -> Tide? {
  claim if @floods.size < 4 { result == @floods.size + 1 } else { result is none }

  Tide.of(@floods.size + 1)
}

pub fn Game.is_over(self) -> Bool {
  claim result == (@floods.size == 4)

  @next_tide() is none
}

pub fn Game.words_until_tide(self) -> Int {
  claim 1 <= result <= 3 and (@words_laid + result) % 3 == 0

  words_per_tide - @words_laid % words_per_tide
}

// A word's letters, without those that it crosses.
pub spec fn new_letters(placement: Placement, wall: Wall) -> [Letter] {
  placement.tiles().filter(tile => not wall.has_letter(tile.square)).map(tile => tile.letter)
}

pub spec fn can_lay(game: Game, placement: Placement) -> Bool {
  opaque

  can_supply(game.rack.letters, new_letters(placement, game.wall))
    and game.wall.with_word(placement, game.beach) succeeds
}

pub spec fn can_dig(game: Game, hole: Square) -> Bool {
  game.digs_left > 0 and game.wall.has_letter(hole) and leaves_only_words(hole, game.wall)
}

pub spec fn is_allowed(game: Game, move: Move) -> Bool {
  game.floods.size < last_tide and match move {
    :lay(placement) => can_lay(game, placement)
    :swap => game.swaps_left > 0
    :turn_in => true
    :dig(hole) => can_dig(game, hole)
  }
}

// The wall as it would be with this word in it.
fn Game.wall_with(self, placement: Placement) -> Wall {
  claim succeeds == can_lay(self, placement)

  if @rack.first_missing(@letters_needed(placement)) is some(letter) {
    fail Refusal.not_on_rack(letter)
  }

  @wall.with_word(placement, @beach) catch misfit { fail Refusal.misfit(misfit) }
}

pub fn Game.letters_needed(self, placement: Placement) -> List<Letter> {
  @wall.new_tiles(placement).map(tile => tile.letter)
}

pub fn Game.objection_to(self, placement: Placement) -> Refusal? {
  claim (result is none) == can_lay(self, placement)

  _ = @wall_with(placement) catch refusal { return refusal }
  none
}

// The wall as it would be with this square dug out.
fn Game.wall_without(self, hole: Square) -> Wall {
  claim succeeds == can_dig(self, hole)

  if @digs_left == 0 { fail Refusal.no_digs_left }
  if not @wall.has_letter(hole) { fail Refusal.nothing_to_dig }
  @wall.without_letter(hole) catch misfit { fail Refusal.misfit(misfit) }
}

pub fn Game.objection_to_digging(self, hole: Square) -> Refusal? {
  claim (result is none) == can_dig(self, hole)

  _ = @wall_without(hole) catch refusal { return refusal }
  none
}

// What a tide would flood if the draft were laid. A draft that can't be laid counts for nothing.
pub fn Game.preview(self, draft: Placement, tide: Tide) -> Flood {
  claim if can_lay(self, draft) {
    is_flood_of(result, Shore { beach: @beach, wall: @wall.with_word(draft, @beach), tide })
  } else {
    result == @forecast(tide)
  }

  wall = @wall_with(draft) catch _ { return @forecast(tide) }
  Shore { beach: @beach, wall, tide }.flood()
}

// What a tide would flood if the wall stayed as it is.
pub fn Game.forecast(self, tide: Tide) -> Flood {
  claim is_flood_of(result, Shore { beach: @beach, wall: @wall, tide })

  Shore { beach: @beach, wall: @wall, tide }.flood()
}

pub fn Game.play(edit self, move: Move) {
  claim succeeds == is_allowed(old self, move)
  claim if fails { identical(self, old self) }
  claim @beach == old @beach

  // No move dries out a tent that has been flooded.
  claim @floods.size >= old @floods.size and every at, flood in old @floods { @floods[at] == flood }

  // Every third word brings the flood that was previewed for it.
  claim if succeeds and move is :lay(placement) and @words_laid % 3 == 0 {
    (old self).next_tide() is some(due)
      and @floods == old @floods + [(old self).preview(placement, due)]
  }

  // Whichever tide a word was previewed for, that's the tide's flood once the word is laid.
  claim if succeeds and move is :lay(placement) {
    every shown: Tide {
      if (old self).preview(placement, shown) returns previewed {
        is_flood_of(previewed, Shore { beach: @beach, wall: @wall, tide: shown })
      }
    }
  }

  // A word lands where it was put, joins the wall, and takes just its new letters from the rack.
  claim if succeeds and move is :lay(placement) {
    is_written_over(@wall.letters, placement, old @wall)
      and has_room(placement, old @wall, @beach)
      and interlocks(placement, old @wall)
      and is_refill_of(@rack.letters, old @rack.letters, new_letters(placement, old @wall))
      and @words_laid == old @words_laid + 1
      and @floods.size == @words_laid / 3
      and @swaps_left == old @swaps_left
  }

  // A swap changes nothing but the rack, and how many swaps are left.
  claim if succeeds and move is :swap {
    identical(self, Game { ..old self, rack: @rack, swaps_left: @swaps_left })
      and @swaps_left == old @swaps_left - 1
      and is_balanced(@rack.letters)
  }

  // A dig empties one square. The rack, its later draws, the floods and the count of words stay.
  claim if succeeds and move is :dig(hole) {
    identical(self, Game { ..old self, wall: @wall, digs_left: @digs_left })
      and is_dug_from(@wall.letters, hole, old @wall)
  }

  // Only a dig spends the spade, and no move gives it back.
  claim @digs_left == old @digs_left - (if succeeds and move is :dig(_) { 1 } else { 0 })

  // Sleeping brings the floods that were forecast, and changes nothing else.
  claim if succeeds and move is :turn_in {
    identical(self, Game { ..old self, floods: @floods, has_turned_in: true })
      and every tide: Tide {
        if tide > old @floods.size { @floods[tide - 1] == (old self).forecast(tide) }
      }
  }

  // Sleeping soaks the tents that were said to be at risk, and no others.
  claim if succeeds and move is :turn_in and (old self).tents_at_risk() returns at_risk {
    every tent in @beach.tents {
      at_risk.has(tent) == (has_stayed_dry(old @floods, tent) and not has_stayed_dry(@floods, tent))
    }
  }

  tide = @next_tide() else fail Refusal.night_is_over
  match move {
    :lay(placement) => @lay(placement, tide)
    :swap => @swap()
    :turn_in => @turn_in()
    :dig(hole) => @dig(hole)
  }
}

fn Game.lay(edit self, placement: Placement, tide: Tide) {
  proved require @next_tide() == tide
  claim succeeds == can_lay(old self, placement)
  claim if succeeds {
    @wall == (old @wall).with_word(placement, @beach)
      and is_refill_of(@rack.letters, old @rack.letters, new_letters(placement, old @wall))
  }

  claim if fails { identical(self, old self) } else { @words_laid == old @words_laid + 1 }

  // The flood that arrives is the one that was previewed, and it meets the wall that now stands.
  claim if succeeds and @words_laid % 3 == 0 {
    @floods == old @floods + [(old self).preview(placement, tide)]
      and @floods[tide - 1] == @forecast(tide)
  } else {
    @floods == old @floods
  }

  wall = @wall_with(placement)
  used = @letters_needed(placement)
  @rack.spend(used)
  @wall = wall
  if @words_until_tide() == 1 { @floods.push(@forecast(tide)) }
  @words_laid += 1
}

fn Game.swap(edit self) {
  if @swaps_left == 0 { fail Refusal.no_swaps_left }
  @swaps_left -= 1
  @rack.swap_all()
}

fn Game.dig(edit self, hole: Square) {
  @wall = @wall_without(hole)
  @digs_left -= 1
}

// Lays no more words, and lets the remaining tides come.
fn Game.turn_in(edit self) {
  claim @floods.size == last_tide
  claim every tide: Tide {
    @floods[tide - 1]
      == if tide <= old @floods.size { (old @floods)[tide - 1] } else { (old self).forecast(tide) }
  }

  claim every tent: Square {
    has_stayed_dry(@floods, tent)
      == (has_stayed_dry(old @floods, tent) and not will_flood(old self, tent))
  }

  var floods = @floods
  while floods.size < last_tide {
    invariant follows_forecast(floods, self)

    floods.push(@forecast(floods.size + 1))
  }

  @floods = floods
  @has_turned_in = true
}

pub spec fn has_stayed_dry(floods: [Flood], tent: Square) -> Bool {
  every flood in floods { not flood.is_wet(tent) }
}

// Whether any tide that's still to come would reach a tent, if the wall stayed as it is.
pub spec fn will_flood(game: Game, tent: Square) -> Bool {
  any tide: Tide {
    tide > game.floods.size
      and is_joined_to_sea(Shore { beach: game.beach, wall: game.wall, tide }, tent)
  }
}

pub spec fn is_first_to_reach(floods: [Flood], tide: Int, tent: Square) -> Bool {
  1 <= tide <= floods.size
    and floods[tide - 1].is_wet(tent)
    and every earlier in 0..tide - 1 { not floods[earlier].is_wet(tent) }
}

// The first tide that got into a tent, or none if it has stayed dry.
pub fn soaked_by(floods: [Flood], tent: Square) -> Int? {
  claim (result is none) == every flood in floods { not flood.is_wet(tent) }
  claim if result is some(tide) { is_first_to_reach(floods, tide, tent) }

  floods.find_where(flood => flood.is_wet(tent)).map(at => at + 1)
}

pub fn Game.dry_tents(self) -> List<Square> {
  claim result == @beach.tents.filter(tent => has_stayed_dry(@floods, tent))

  @beach.tents.filter(tent => soaked_by(@floods, tent) is none)
}

pub fn Game.is_everyone_dry(self) -> Bool {
  claim result == every tent in @beach.tents { has_stayed_dry(@floods, tent) }

  @dry_tents() == @beach.tents
}

// The tents that are dry so far, but won't be at dawn if the wall stays as it is.
pub fn Game.tents_at_risk(self) -> List<Square> {
  claim if not @is_over() {
    result == @dry_tents().filter(tent => will_flood(self, tent))
  }

  proof last_tide_decides(self)
  highest = @forecast(last_tide)
  @dry_tents().filter(tent => highest.is_wet(tent))
}
