// A model night that's being watched, a move at a time.
import ./coast { Site }
import ./game { Game, Move, has_stayed_dry }
import ./night { Diary, Night, replayed }

// `step` is how many of the moves have been shown.
pub type Walkthrough { pub readonly model: Night, pub readonly step: Size = 0 }
  claim @step <= @model.diary.moves.size
  // Whatever models.txt says, no wall is shown unless it keeps everyone dry until dawn, within par.
  claim @model.game.floods.size == 4
  claim every tent in @model.site.beach.tents { has_stayed_dry(@model.game.floods, tent) }
  claim @model.site.par is some(par) and @model.game.words_laid <= par

// Returns none unless the site has a model that holds.
pub fn walkthrough_of(site: Site) -> Walkthrough? {
  claim if result is some(found) { found.model.site == site and found.step == 0 }
  claim if result is some(found) {
    site.model is some(words)
      and found.model.diary.moves == words.map(word => Move.lay(word)) + [Move.turn_in]
  }

  moves = (try site.model).map(word => Move.lay(word)) + [Move.turn_in]
  model = Night(site, diary: Diary { moves })
  if model.diary.moves != moves or not model.game.is_over() { return none }
  if not model.game.is_everyone_dry() or model.game.words_laid > (try site.par) { return none }
  Walkthrough { model }
}

pub fn Walkthrough.game(self) -> Game {
  // It's just what a player would have after the same moves, from the same letters.
  claim replayed(@model.site, @model.diary.moves[..@step]) is some(played)
    and identical(played, result)

  Night(@model.site, diary: Diary { moves: @model.diary.moves[..@step] }).game
}

// Returns none on the empty beach.
pub fn Walkthrough.last_move(self) -> Move? { @model.diary.moves[..@step].last() }

pub fn Walkthrough.is_at_end(self) -> Bool { @step == @model.diary.moves.size }

pub fn Walkthrough.go_on(edit self) {
  claim identical(@model, old @model) and @step == min(old @step + 1, @model.diary.moves.size)

  if not @is_at_end() { @step += 1 }
}

pub fn Walkthrough.go_back(edit self) {
  claim identical(@model, old @model) and @step == max(old @step - 1, 0)

  if @step > 0 { @step -= 1 }
}
