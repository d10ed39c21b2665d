import random
import time { Date }
import ./campers { camper_in }
import ./choices { distinct_choices }
import ./coast { sites }
import ./daily
import ./grid { Square, all_squares, columns, rows }
import ./helpers { across, at, bucket_cove, cove_words, date_of, night_after_laying }
import ./postcard { postcard }
import ./wording { about_good_draft }
import ./words { all_words }

test "undoing a word restores the wall and the rack" {
  count = each(1, 2, 4)
  var night = night_after_laying(bucket_cove, cove_words[..count])
  earlier = night_after_laying(bucket_cove, cove_words[..count - 1]).game
  expect night.undo() == cove_words[count - 1]
  expect night.game.wall == earlier.wall and night.game.rack.letters == earlier.rack.letters
  expect night.game.floods == night_after_laying(bucket_cove, cove_words[..count]).game.floods
}

test "a tide can't be undone, and nor can a swap" {
  var flooded = night_after_laying(bucket_cove, cove_words[..each(0, 3)])
  expect flooded.undo() is none

  var night = night_after_laying(bucket_cove, cove_words[..1])
  night.play(each(Move.swap, Move.turn_in))
  expect night.undo() is none
}

test "a diary is replayed only as far as it keeps the rules" {
  night = Night(bucket_cove, diary: Diary { moves: [:swap, :lay(across(4, 4, "ZZZ")), :swap] })
  expect night.diary.moves == [:swap]
}

test "a dig can't be undone, and undoing a later word doesn't give the spade back" {
  var night = night_after_laying(bucket_cove, cove_words[..1])
  night.play(:dig(at(9, 4)))
  dug = copy night.game.wall
  expect night.undo() is none
  night.play(:lay(cove_words[0]))
  expect night.undo() == cove_words[0] and night.undo() is none
  expect night.game.wall == dug and night.game.digs_left == 0
}

test "a diary with two digs is replayed only as far as the second" {
  moves: List<Move> = [:lay(cove_words[0]), :dig(at(9, 4)), :lay(cove_words[0]), :dig(at(9, 4))]
  expect Night(bucket_cove, diary: Diary { moves }).diary.moves == moves[..3]
}

test "there are three hints, and a repeat is free" {
  var night = Night(bucket_cove)
  for left in [2, 1, 0] {
    hint = night.take_hint() else panic("there's no hint")
    expect night.take_hint() == hint
    expect night.hints_left() == left
    night.play(:lay(hint))
  }

  expect night.take_hint() is none
}

test "a coarse hint in an old save is only given again as the last of three" {
  site = daily.site_for(date_of("2027-01-05"))
  (coarse, paid) = (across(3, 3, "DAMN"), each(1, 2, 3))
  var night = Night(site, diary: Diary { hints: List.filled(paid, coarse) })
  expect (night.take_hint() == coarse) == (paid == 3)
}

// The proofs cover only calls that return, so this also looks for a panic.
test "in a night of random words, each warning names just its victims and no trail wanders" (
  day: u16,
) {
  set_time_limit(120s)
  var dice = random.new(day)
  var night = Night(sites.get(day % 12) else daily.site_for(Date.from_day_number(day)))
  while not night.game.is_over() {
    before = copy night.game
    word = dice.choice(distinct_choices(before)) else break
    night.play(:lay(word))
    for number, tent in before.beach.tents {
      is_victim = before.dry_tents().has(tent) and not night.game.dry_tents().has(tent)
      expect about_good_draft(word, before).contains(camper_in(number).called) == is_victim
    }
  }

  // A trail is a shortest one if no wet square is more than a step behind one beside it.
  for flood in night.game.floods {
    for square in all_squares.filter(square => flood.is_wet(square)) {
      length = flood.route_to(square).size
      expect (length == 1) == night.site.beach.is_sea(square)
      expect square.neighbors().all(other => flood.route_to(other).size <= length + 1)
    }
  }

  expect postcard(night).lines().size == 12
}

// Writes out each row and column with one square bare, and looks up what's between the gaps.
fn spells_words_without(game: Game, hole: Square) -> Bool {
  lines = List.filled_by(rows, row => all_squares.filter(square => square.row == row))
    + List.filled_by(columns, column => all_squares.filter(square => square.column == column))
  lines.all(line => {
    marks = line.map(square => if square == hole { u8(' ') } else { game.wall.letters.at(square) })
    marks.utf8_lossy().words().list().all(run => run.size == 1 or all_words.has(run))
  })
}

test "a letter of a model's wall can be dug out just if what's left spells words" {
  set_time_limit(120s)
  site = sites[each(0..6)]
  words = site.model else panic("it's charted")
  before = night_after_laying(site, words)
  var outcomes = Set<Bool>()
  for hole in all_squares.filter(square => before.game.wall.has_letter(square)) {
    after = Night(site, diary: Diary { moves: before.diary.moves + [Move.dig(hole)] }).game
    is_dug = after.digs_left == 0
    expect is_dug == spells_words_without(before.game, hole)
    expect all_squares.filter(
      square => after.wall.letter_at(square) != before.game.wall.letter_at(square)
    ) == if is_dug { [hole] } else { [] }
    outcomes.add(is_dug)
  }

  expect outcomes.size == 2
}
