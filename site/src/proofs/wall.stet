part of wall

// A first word brings two letters of its own, and a later one is put beside an old letter.
proof fn leaves_two_letters(placement: Placement, before: Wall, after: Wall) {
  require stays_on_the_beach(placement) and interlocks(placement, before)
  require is_written_over(after.letters, placement, before)
  claim has_two_letters(after)

  if every square: Square { not before.has_letter(square) } {
    prove placement.start.moved(placement.direction, 1) is some(second)
      and second != placement.start
      and letter_on(placement, second) == placement.word[1]
      and after.has_letter(second)
  }
}
