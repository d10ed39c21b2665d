import ./coast { sites, solutions }
import ./helpers { across }

pub fn after_words(count: Int) -> Night {
  Night(sites[0], diary: Diary {
    moves: solutions[0][..count].map(placement => Move.lay(placement)),
  })
}

test "undoing a word restores the wall and the rack" {
  count = each(1, 2, 4)
  var night = after_words(count)
  earlier = after_words(count - 1).game
  expect night.undo() == solutions[0][count - 1]
  expect night.game.wall == earlier.wall and night.game.rack.letters == earlier.rack.letters
  expect night.game.floods == after_words(count).game.floods
}

test "a tide can't be undone, and nor can a swap" {
  var flooded = after_words(each(0, 3))
  expect flooded.undo() is none

  var night = after_words(1)
  night.play(each(Move.swap, Move.turn_in))
  expect night.undo() is none
}

test "a diary is replayed only as far as it keeps the rules" {
  night = Night(sites[0], diary: Diary { moves: [:swap, :lay(across(4, 4, "ZZZ")), :swap] })
  expect night.diary.moves == [:swap]
}

test "there are three hints, and a repeat is free" {
  var night = after_words(0)
  for left in [2, 1, 0] {
    hint = night.take_hint() else panic("there's no hint")
    expect night.take_hint() == hint
    expect night.hints_left() == left
    night.play(:lay(hint))
  }

  expect night.take_hint() is none
}
