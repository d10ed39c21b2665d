part of rack

spec fn are_slots_for(slots: [Int?], held: [Letter], wanted: [Letter]) -> Bool {
  slots.size == wanted.size
    and slots.has(none) != can_supply(held, wanted)
    and every slot: Int { slots.has(slot) == is_taken(held, slot, wanted) }
}

spec fn is_first_unused(found: Int?, held: [Letter], letter: Letter, used: [Int?]) -> Bool {
  end = found else held.size
  (found is none or (0 <= end < held.size and held[end] == letter and not used.has(end)))
    and every slot in 0..end { held[slot] != letter or used.has(slot) }
}

// If each copy of a letter has fewer than `limit` before it, there are at most `limit` in all.
proof fn counts_skip_nothing(held: [Letter], letter: Letter, end: Int, limit: Int) {
  require 0 <= end <= held.size and limit >= 0
  require every slot in 0..end {
    held[slot] != letter or held[..slot].count_of(letter) < limit
  }

  claim held[..end].count_of(letter) <= limit

  if end > 0 { counts_skip_nothing(held, letter, end - 1, limit) }
}

proof fn one_more_slot(
  slots: [Int?],
  held: [Letter],
  wanted: [Letter],
  letter: Letter,
  found: Int?,
) {
  require are_slots_for(slots, held, wanted) and is_first_unused(found, held, letter, slots)
  claim are_slots_for(slots + [found], held, wanted + [letter])

  counts_skip_nothing(held, letter, found else held.size, wanted.count_of(letter))

  // Each copy has more before it than the last had, so wanting one more takes just one more slot.
  prove every end in 0..=held.size {
    every slot in 0..end {
      if held[slot] == letter { held[..slot].count_of(letter) < held[..end].count_of(letter) }
    }
  }
}
