// The player's letters. A vowel is always replaced by a vowel, and a consonant by a consonant, so a
// rack never silts up with one kind.
import random
import ./words { Letter, is_vowel }

part proofs/rack

pub const rack_size = 10
const consonant_count = 7

// A letter is repeated to make it likelier.
const consonants = "BBCCCDDDDFFGGGHHHKLLLLLMMMNNNNNNPPPRRRRRRSSSSSSSTTTTTTTVWWXYY"
const vowels = "AAAAEEEEEIIIOOOOU"

pub type Rack { pub readonly letters: List<Letter>, dice: random.Rng }

// A letter that's wanted twice has to be held twice.
pub spec fn can_supply(held: [Letter], wanted: [Letter]) -> Bool {
  every letter: Letter { wanted.count_of(letter) <= held.count_of(letter) }
}

// A letter that's wanted N times takes the first N slots that hold it.
pub spec fn is_taken(held: [Letter], slot: Int, wanted: [Letter]) -> Bool {
  0 <= slot < held.size and held[..slot].count_of(held[slot]) < wanted.count_of(held[slot])
}

// The slots that weren't taken keep their letters, and the others keep their kind.
pub spec fn is_refill_of(now: [Letter], held: [Letter], used: [Letter]) -> Bool {
  now.size == held.size and every slot, letter in held {
    is_vowel(now[slot]) == is_vowel(letter) and (is_taken(held, slot, used) or now[slot] == letter)
  }
}

// Seven consonants, and then three vowels.
pub spec fn is_balanced(held: [Letter]) -> Bool {
  held.size == 10 and every slot, letter in held { is_vowel(letter) == (slot >= 7) }
}

// The same seed and the same moves always give the same letters.
pub fn Rack.new(seed: Int) -> Rack {
  claim is_balanced(result.letters)

  var rack = Rack { letters: [], dice: random.new(seed) }
  rack.swap_all()
  rack
}

pub fn Rack.swap_all(edit self) {
  claim is_balanced(@letters)

  @letters.clear()
  for slot in 0..rack_size {
    letter = @draw(if slot < consonant_count { consonants } else { vowels })
    @letters.push(letter)
  }
}

// Never gives a third copy of a letter.
fn Rack.draw(edit self, pool: Str) -> Letter {
  claim pool.bytes.has(result) and @letters == old @letters

  choices = pool.bytes.filter(letter => @letters.count(held => held == letter) < 2)
  choices[@dice.below(choices.size)]
}

// The slot that supplies each of these letters, or none where the rack has run out of it.
pub fn Rack.slots_for(self, wanted: [Letter]) -> List<Int?> {
  claim are_slots_for(result, @letters, wanted)

  var slots = List<Int?>()
  for at, letter in wanted {
    // The slots so far are just those that the letters so far take.
    invariant are_slots_for(slots, @letters, wanted[..at])

    slot = @unused_slot(letter, slots)
    proof one_more_slot(slots, @letters, wanted[..at], letter, slot)
    slots.push(slot)
  }

  slots
}

fn Rack.unused_slot(self, letter: Letter, used: [Int?]) -> Int? {
  claim is_first_unused(result, @letters, letter, used)

  for slot, held in @letters {
    if held == letter and not used.has(slot) { return slot }
  }

  none
}

pub fn Rack.first_missing(self, wanted: [Letter]) -> Letter? {
  claim (result is none) == can_supply(@letters, wanted)

  wanted[try @slots_for(wanted).find(none)]
}

pub fn Rack.spend(edit self, used: [Letter]) {
  claim is_refill_of(@letters, old @letters, used)

  for found in @slots_for(used) {
    slot = found else panic("that letter isn't on the rack")
    letter = @draw(if is_vowel(@letters[slot]) { vowels } else { consonants })
    @letters[slot] = letter
  }
}
