// The player's letters. A vowel is always replaced by a vowel, and a consonant by a consonant, so a
// rack never silts up with one kind.
import random
import ./words { Letter, is_vowel }

pub const rack_size = 10
const consonant_count = 7

// A letter is repeated to make it likelier.
const consonants = "BBCCCDDDDFFGGGHHHKLLLLLMMMNNNNNNPPPRRRRRRSSSSSSSTTTTTTTVWWXYY"
const vowels = "AAAAEEEEEIIIOOOOU"

pub type Rack { pub readonly letters: List<Letter>, dice: random.Rng }

// The same seed and the same moves always give the same letters.
pub fn Rack.new(seed: Int) -> Rack {
  var rack = Rack { letters: [], dice: random.new(seed) }
  rack.swap_all()
  rack
}

pub fn Rack.swap_all(edit self) {
  @letters.clear()
  for slot in 0..rack_size {
    letter = @draw(if slot < consonant_count { consonants } else { vowels })
    @letters.push(letter)
  }
}

// Never gives a third copy of a letter.
fn Rack.draw(edit self, pool: Str) -> Letter {
  choices = pool.bytes.filter(letter => @letters.count(held => held == letter) < 2)
  choices[@dice.below(choices.size)]
}

// The slot that supplies each of these letters, or none where the rack has run out of it.
pub fn Rack.slots_for(self, wanted: [Letter]) -> List<Int?> {
  var slots = List<Int?>()
  for letter in wanted { slots.push(@unused_slot(letter, slots)) }
  slots
}

fn Rack.unused_slot(self, letter: Letter, used: [Int?]) -> Int? {
  for slot, held in @letters {
    if held == letter and not used.has(slot) { return slot }
  }

  none
}

pub fn Rack.first_missing(self, wanted: [Letter]) -> Letter? {
  wanted[try @slots_for(wanted).find(none)]
}

pub fn Rack.spend(edit self, used: [Letter]) {
  for found in @slots_for(used) {
    slot = found else panic("that letter isn't on the rack")
    letter = @draw(if is_vowel(@letters[slot]) { vowels } else { consonants })
    @letters[slot] = letter
  }
}
