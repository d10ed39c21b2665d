import ./helpers { across, at, down, test_cove, wall_of }

fn after_sand(placement: Placement) -> Wall { wall_of([across(0, 8, "SAND"), placement]) }

test "words cross, extend and lie alongside each other" {
  built =
    wall_of([across(0, 8, "SAND"), down(1, 7, "CAT"), across(4, 8, "Y"), across(3, 9, "OOZE")])
  expect built.letters.cells[7..].map(row => row[..7].utf8_lossy())
    == [" C     ", "SANDY  ", " T OOZE"]
}

test "a crossing letter isn't a new tile" {
  expect wall_of([across(0, 8, "SAND")]).new_tiles(down(1, 7, "CAT")).map(tile => tile.square)
    == [at(1, 7), at(1, 9)]
}

test "every run that a word makes has to be a word" {
  expect wall_of([across(0, 8, "SNAD")]) fails Misfit.not_a_word("SNAD")
  expect after_sand(across(3, 9, "TO")) fails Misfit.not_a_word("DT")
  expect after_sand(down(4, 7, "AT")) fails Misfit.not_a_word("SANDT")
  expect after_sand(across(4, 8, "CAT")) fails Misfit.not_a_word("SANDCAT")
  expect wall_of([down(14, 8, "XZ")]) fails Misfit.not_a_word("XZ")
}

test "a word stays on open sand" {
  expect wall_of([each(across(12, 8, "SAND"), down(0, 7, "SAND"))]) fails Misfit.off_the_beach
  expect wall_of([
    each(down(0, 0, "AT"), across(2, 2, "AT"), across(4, 4, "AT")),
  ]) fails Misfit.not_sand(_)
}

test "a word has to add to the wall, and interlock with it" {
  expect wall_of([across(0, 8, "A")]) fails Misfit.too_short
  expect after_sand(across(0, 8, "SAND")) fails Misfit.nothing_new
  expect after_sand(down(1, 7, "COT")) fails Misfit.clash(_)

  // This one meets the D only at a corner.
  expect after_sand(across(4, 7, "AT")) fails Misfit.not_joined
}

test "a dig may leave the wall in pieces, and a word may then touch any of them" {
  pieces = wall_of([across(0, 8, "CARS"), down(3, 7, "ASK")]).without_letter(at(3, 8))
  expect pieces.letters.cells[7..].map(row => row[..5].utf8_lossy()) == ["   A ", "CAR  ", "   K "]
  _ = pieces.with_word(each(down(1, 7, "HAT"), across(3, 7, "AN"), across(3, 9, "KIT")), test_cove)
}

test "every run that a dig leaves has to be a word, on either side and both ways" {
  built = wall_of([across(0, 8, "CARS"), down(3, 5, "KISS"), across(3, 6, "INTO")])
  for (hole, run) in [(at(1, 8), "RS"), (at(6, 6), "INT"), (at(3, 5), "ISS"), (at(3, 8), "KIS")] {
    expect built.without_letter(hole) fails Misfit.breaks_a_word(run)
  }
}

test "a word still has to touch a wall that's down to one letter" {
  last = wall_of([across(0, 8, "AT")]).without_letter(at(1, 8))
  expect last.with_word(across(4, 8, "AT"), test_cove) fails Misfit.not_joined
}
