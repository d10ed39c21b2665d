import random
import time { Date }
import ./campers { camper_in }
import ./choices { distinct_choices }
import ./coast { sites, solutions }
import ./daily
import ./grid { all_squares }
import ./helpers { across }
import ./postcard { postcard }
import ./wording { about_good_draft }

pub fn after_words(count: Int) -> Night {
  Night(sites[0], diary: Diary {
    moves: solutions[0][..count].map(placement => Move.lay(placement)),
  })
}

test "undoing a word restores the wall and the rack" {
  count = each(1, 2, 4)
  var night = after_words(count)
  earlier = after_words(count - 1).game
  expect night.undo() == solutions[0][count - 1]
  expect night.game.wall == earlier.wall and night.game.rack.letters == earlier.rack.letters
  expect night.game.floods == after_words(count).game.floods
}

test "a tide can't be undone, and nor can a swap" {
  var flooded = after_words(each(0, 3))
  expect flooded.undo() is none

  var night = after_words(1)
  night.play(each(Move.swap, Move.turn_in))
  expect night.undo() is none
}

test "a diary is replayed only as far as it keeps the rules" {
  night = Night(sites[0], diary: Diary { moves: [:swap, :lay(across(4, 4, "ZZZ")), :swap] })
  expect night.diary.moves == [:swap]
}

test "there are three hints, and a repeat is free" {
  var night = after_words(0)
  for left in [2, 1, 0] {
    hint = night.take_hint() else panic("there's no hint")
    expect night.take_hint() == hint
    expect night.hints_left() == left
    night.play(:lay(hint))
  }

  expect night.take_hint() is none
}

test "a coarse hint in an old save is only given again as the last of three" {
  site = daily.site_named("Daily Sands, 2027-01-05") else panic("that's a date")
  (coarse, paid) = (across(3, 3, "DAMN"), each(1, 2, 3))
  var night = Night(site, diary: Diary { hints: List.filled(paid, coarse) })
  expect (night.take_hint() == coarse) == (paid == 3)
}

// The proofs cover only calls that return, so this also looks for a panic.
test "in a night of random words, each warning names just its victims and no trail wanders" (
  day: u16,
) {
  set_time_limit(120s)
  var dice = random.new(day)
  var night = Night(sites.get(day % 12) else daily.site_for(Date.from_day_number(day)))
  while not night.game.is_over() {
    before = copy night.game
    word = dice.choice(distinct_choices(before)) else break
    night.play(:lay(word))
    for number, tent in before.beach.tents {
      is_victim = before.dry_tents().has(tent) and not night.game.dry_tents().has(tent)
      expect about_good_draft(word, before).contains(camper_in(number).called) == is_victim
    }
  }

  // A trail is a shortest one if no wet square is more than a step behind one beside it.
  for flood in night.game.floods {
    for square in all_squares.filter(square => flood.is_wet(square)) {
      length = flood.route_to(square).size
      expect (length == 1) == night.site.beach.is_sea(square)
      expect square.neighbors().all(other => flood.route_to(other).size <= length + 1)
    }
  }

  expect postcard(night).lines().size == 12
}
