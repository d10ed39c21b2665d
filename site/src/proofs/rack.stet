part of rack

spec fn are_slots_for(slots: [Int?], held: [Letter], wanted: [Letter]) -> Bool {
  slots.size == wanted.size
    and slots.has(none) != can_supply(held, wanted)
    and every slot: Int { slots.has(slot) == is_taken(held, slot, wanted) }
}

spec fn is_first_unused(found: Int?, held: [Letter], letter: Letter, used: [Int?]) -> Bool {
  (if found is some(slot) {
    0 <= slot < held.size and held[slot] == letter and not used.has(slot)
  } else {
    true
  }) and every slot in 0..(found else held.size) { held[slot] != letter or used.has(slot) }
}

proof fn counts_grow(held: [Letter], letter: Letter, end: Int) {
  require 0 <= end <= held.size
  claim every slot in 0..end {
    if held[slot] == letter { held[..slot].count_of(letter) < held[..end].count_of(letter) }
  }

  if end > 0 { counts_grow(held, letter, end - 1) }
}

proof fn counts_skip_nothing(held: [Letter], letter: Letter, end: Int, limit: Int) {
  require 0 <= end <= held.size and limit >= 0
  require every slot in 0..end {
    held[slot] != letter or held[..slot].count_of(letter) < limit
  }

  claim held[..end].count_of(letter) <= limit

  if end > 0 { counts_skip_nothing(held, letter, end - 1, limit) }
}

proof fn one_more_slot(
  slots: [Int?],
  held: [Letter],
  wanted: [Letter],
  letter: Letter,
  found: Int?,
) {
  require are_slots_for(slots, held, wanted) and is_first_unused(found, held, letter, slots)
  claim are_slots_for(slots + [found], held, wanted + [letter])

  counts_skip_nothing(held, letter, found else held.size, wanted.count_of(letter))
  prove every end in 0..=held.size {
    every slot in 0..end {
      if held[slot] == letter { held[..slot].count_of(letter) < held[..end].count_of(letter) }
    }
  } by {
    counts_grow(held, letter, end)
  }

  counts_grow(held, letter, held.size)
  prove every other: Letter {
    (wanted + [letter]).count_of(other) == wanted.count_of(other) + Int(other == letter)
  }

  prove (found is none) == (wanted.count_of(letter) >= held.count_of(letter))
  prove every slot: Int {
    is_taken(held, slot, wanted + [letter]) == (is_taken(held, slot, wanted) or found == slot)
  }

  prove can_supply(held, wanted + [letter]) == (can_supply(held, wanted) and found is not none)
}
