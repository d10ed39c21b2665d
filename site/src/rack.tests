import ./words { letters_of }

// This can't be in helpers.tests, since only this module may choose a rack's letters.
pub fn test_rack(letters: Str) -> Rack {
  Rack { letters: letters_of(letters), dice: random.new(0) }
}

expect not (consonants + vowels).has(each('J', 'Q', 'Z'))

test "a letter that's wanted twice has to be there twice" {
  rack = test_rack("STTRNDMAEO")
  expect rack.slots_for(letters_of("TOOT")) == [some(1), some(9), none, some(2)]
  expect rack.first_missing(letters_of("TOOT")) == 'O'
  expect rack.first_missing(letters_of("TOTE")) is none
}

test "spending replaces only what was used, and keeps seven consonants and three vowels" (
  seed: Int,
  turns: List<(u8, u8)>,
) {
  var rack = Rack(seed)
  expect rack.letters == Rack(seed).letters
  for (first, count) in turns {
    before = rack.letters
    used = before[first % 6..][..count % 6]
    slots = rack.slots_for(used)
    rack.spend(used)
    for slot, letter in rack.letters {
      expect is_vowel(letter) == (slot >= 7)
      expect slots.has(slot) or letter == before[slot]
      expect rack.letters.count(held => held == letter) <= 2
    }
  }
}
