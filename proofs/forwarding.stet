// How the proofs read a table's memory, and the lemmas about that.
part of forwarding

spec fn slots_in(memory: [u8]) -> Int { memory.size / slot_size }

spec fn key_in(memory: [u8], slot: Int) -> Int {
  opaque

  claim result >= 0

  if 0 <= slot < slots_in(memory) { Int(memory.load_le32(slot * slot_size)) } else { 0 }
}

spec fn entry_in(memory: [u8], slot: Int, k: Int) -> Int {
  opaque
  if not (0 <= slot < slots_in(memory) and 0 <= k < policy_count) { return 0 }
  Int(memory.load_le32(slot * slot_size + 4 + 4 * k))
}

spec fn home_of(start: Int, slots: Int) -> Int {
  opaque

  claim slots <= 0 or 0 <= result < slots

  if 0 <= start <= units.max_granules and 0 <= slots <= 1 << 56 {
    first_slot(start, slots)
  } else {
    0
  }
}

// The number of slots that a search for `start` passes before it gets to this one.
spec fn distance(memory: [u8], start: Int, slot: Int) -> Int {
  home = home_of(start, slots_in(memory))
  if slot >= home { slot - home } else { slot + slots_in(memory) - home }
}

spec fn is_anothers(memory: [u8], start: Int, slot: Int) -> Bool {
  key_in(memory, slot) != 0 and key_in(memory, slot) != start + 1
}

spec fn is_slot_for(memory: [u8], start: Int, slot: Int) -> Bool {
  opaque
  0 <= slot < slots_in(memory)
    and not is_anothers(memory, start, slot)
    and every other in 0..slots_in(memory) {
      if distance(memory, start, other) < distance(memory, start, slot) {
        is_anothers(memory, start, other)
      }
    }
}

proof fn finds_the_only_slot(memory: [u8], start: Granules, slot: Int) {
  require is_sound(memory) and is_slot_for(memory, start, slot)
  claim every other in 0..slots_in(memory) { other == slot or key_in(memory, other) != start + 1 }
  claim every k in 0..policy_count {
    start_in(memory, start, k)
      == if key_in(memory, slot) == 0 { Int(start) } else { entry_in(memory, slot, k) }
  }
}

proof fn fills_one_slot(before: [u8], after: [u8], start: Granules, slot: Int) {
  require is_sound(before) and is_slot_for(before, start, slot) and after.size == before.size
  require key_in(after, slot) == start + 1
  require every i in 0..after.size { i / slot_size == slot or after[i] == before[i] }
  claim is_sound(after) and vacancies(after) >= vacancies(before) - 1
  claim every other: Granules {
    every k in 0..policy_count {
      start_in(after, other, k)
        == if other == start { entry_in(after, slot, k) } else { start_in(before, other, k) }
    }
  }

  prove every other in 0..slots_in(after) {
    other == slot or key_in(after, other) == key_in(before, other)
  }

  prove every other in 0..slots_in(after) {
    every k in 0..policy_count {
      other == slot or entry_in(after, other, k) == entry_in(before, other, k)
    }
  }

  finds_the_only_slot(after, start, slot)
}

pub proof fn zeros_are_sound(memory: [u8]) {
  require every byte in memory { byte == 0 }
  claim vacancies(memory) == memory.size / slot_size
  claim is_sound(memory) and every start: Granules {
    every k in 0..policy_count { start_in(memory, start, k) == start }
  }
}
