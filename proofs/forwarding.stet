// How the proofs read a table's memory, and the lemmas about that.
part of forwarding

spec fn slots_in(memory: [u8]) -> Int { memory.size / slot_size }

spec fn key_in(memory: [u8], slot: Int) -> Int {
  opaque

  claim result >= 0

  if 0 <= slot < slots_in(memory) { Int(memory.load_le32(slot * slot_size)) } else { 0 }
}

spec fn entry_in(memory: [u8], slot: Int, k: Int) -> Int {
  opaque
  if not (0 <= slot < slots_in(memory) and 0 <= k < policy_count) { return 0 }
  Int(memory.load_le32(slot * slot_size + 4 + 4 * k))
}

spec fn home_of(salt: Salt, start: Int, slots: Int) -> Int {
  opaque

  claim slots <= 0 or 0 <= result < slots

  if 0 <= start <= units.max_granules and 0 <= slots <= 1 << 56 {
    first_slot(salt, start, slots)
  } else {
    0
  }
}

// The number of slots that a search for `start` passes before it gets to this one.
spec fn distance(memory: [u8], salt: Salt, start: Int, slot: Int) -> Int {
  home = home_of(salt, start, slots_in(memory))
  if slot >= home { slot - home } else { slot + slots_in(memory) - home }
}

spec fn is_anothers(memory: [u8], start: Int, slot: Int) -> Bool {
  key_in(memory, slot) != 0 and key_in(memory, slot) != start + 1
}

spec fn is_slot_for(memory: [u8], salt: Salt, start: Int, slot: Int) -> Bool {
  opaque
  0 <= slot < slots_in(memory)
    and not is_anothers(memory, start, slot)
    and every other in 0..slots_in(memory) {
      if distance(memory, salt, start, other) < distance(memory, salt, start, slot) {
        is_anothers(memory, start, other)
      }
    }
}

proof fn finds_the_only_slot(memory: [u8], salt: Salt, start: Granules, slot: Int) {
  require is_sound(memory, salt) and is_slot_for(memory, salt, start, slot)
  claim every other in 0..slots_in(memory) { other == slot or key_in(memory, other) != start + 1 }
  claim has(memory, start) == (key_in(memory, slot) != 0)
  claim every k in 0..policy_count {
    start_in(memory, start, k)
      == if key_in(memory, slot) == 0 { Int(start) } else { entry_in(memory, slot, k) }
  }
}

proof fn fills_one_slot(before: [u8], after: [u8], salt: Salt, start: Granules, slot: Int) {
  require is_sound(before, salt)
    and is_slot_for(before, salt, start, slot)
    and after.size == before.size
  require key_in(after, slot) == start + 1
  require every i in 0..after.size { i / slot_size == slot or after[i] == before[i] }
  claim is_sound(after, salt)
    and vacancies(after) == vacancies(before) - Int(not has(before, start))
  claim every other: Granules { has(after, other) == (other == start or has(before, other)) }
  claim every other: Granules {
    every k in 0..policy_count {
      start_in(after, other, k)
        == if other == start { entry_in(after, slot, k) } else { start_in(before, other, k) }
    }
  }

  prove every other in 0..slots_in(after) {
    other == slot or key_in(after, other) == key_in(before, other)
  }

  prove every other in 0..slots_in(after) {
    every k in 0..policy_count {
      other == slot or entry_in(after, other, k) == entry_in(before, other, k)
    }
  }

  finds_the_only_slot(before, salt, start, slot)
  finds_the_only_slot(after, salt, start, slot)
}

spec fn first_vacancy(memory: [u8]) -> Int {
  opaque

  claim vacancies(memory) == 0 or 0 <= result < slots_in(memory) and key_in(memory, result) == 0

  range_list(0, slots_in(memory)).first_where(slot => key_in(memory, slot) == 0) else 0
}

// The search for the entry in `slot` goes through `other` on its way.
spec fn passes(memory: [u8], salt: Salt, slot: Int, other: Int) -> Bool {
  start = key_in(memory, slot) - 1
  distance(memory, salt, start, other) < distance(memory, salt, start, slot)
}

// Going round from `own`, every slot before `end` has an entry whose search doesn't pass `own`.
spec fn is_bypassed_up_to(memory: [u8], salt: Salt, own: Int, end: Int) -> Bool {
  end != own and every slot in 0..slots_in(memory) {
    if (if own < end { own < slot < end } else { own < slot or slot < end }) {
      key_in(memory, slot) != 0 and not passes(memory, salt, slot, own)
    }
  }
}

spec fn has_swapped(before: [u8], after: [u8], a: Int, b: Int) -> Bool {
  after.size == before.size
    and (every slot in 0..slots_in(after) {
      key_in(after, slot) == key_in(before, swapped(slot, a, b))
    })
    and every slot in 0..slots_in(after) {
      every k in 0..policy_count {
        entry_in(after, slot, k) == entry_in(before, swapped(slot, a, b), k)
      }
    }
}

spec fn swapped(slot: Int, a: Int, b: Int) -> Int {
  if slot == a { b } else if slot == b { a } else { slot }
}

proof fn finds_its_entry(memory: [u8], salt: Salt, slot: Int) {
  spec start = key_in(memory, slot) - 1

  require is_sound(memory, salt) and key_in(memory, slot) != 0

  claim 0 <= start <= units.max_granules
    and is_slot_for(memory, salt, start, slot)
    and has(memory, start)
  claim every other in 0..slots_in(memory) { other == slot or key_in(memory, other) != start + 1 }
  claim every k in 0..policy_count { start_in(memory, start, k) == entry_in(memory, slot, k) }
}

// An entry that's moved back along its own search is still found, and so is the one that it
// changes places with.
proof fn moves_back(
  before: [u8],
  after: [u8],
  salt: Salt,
  start: Granules,
  own: Int,
  slot: Int,
  vacant: Int,
) {
  require is_sound(before, salt) and key_in(before, own) == start + 1 and key_in(before, slot) != 0
  require 0 <= vacant < slots_in(before) and key_in(before, vacant) == 0
  require is_bypassed_up_to(before, salt, own, slot) and passes(before, salt, slot, own)
  require has_swapped(before, after, own, slot)
  claim is_sound(after, salt) and vacancies(after) == vacancies(before)
  claim keeps_the_others(before, after, start)

  finds_its_entry(before, salt, own)
  finds_its_entry(before, salt, slot)
  prove every at in 0..slots_in(after) { (key_in(after, at) == 0) == (key_in(before, at) == 0) }
  prove is_slot_for(after, salt, start, slot)
  prove is_slot_for(after, salt, key_in(before, slot) - 1, own)
  prove every at in 0..slots_in(after) {
    if at != own and at != slot and key_in(before, at) != 0 {
      is_slot_for(after, salt, key_in(before, at) - 1, at)
    }
  }

  prove every other: Granules { has(after, other) == has(before, other) }
  prove every other: Granules {
    every k in 0..policy_count { start_in(after, other, k) == start_in(before, other, k) }
  } by {
    if range_list(0, slots_in(before)).first_where(at => key_in(before, at) == other + 1)
        is some(at) {
      finds_its_entry(after, salt, swapped(at, own, slot))
    }
  }
}

// No search passes a slot if none does before the next vacancy, so that slot can be emptied.
proof fn empties_one_slot(
  before: [u8],
  after: [u8],
  salt: Salt,
  start: Granules,
  own: Int,
  vacant: Int,
) {
  require is_sound(before, salt) and key_in(before, own) == start + 1 and after.size == before.size
  require 0 <= vacant < slots_in(before) and key_in(before, vacant) == 0
  require is_bypassed_up_to(before, salt, own, vacant) and key_in(after, own) == 0
  require every i in 0..after.size { i / slot_size == own or after[i] == before[i] }
  claim is_sound(after, salt) and vacancies(after) == vacancies(before) + 1
  claim not has(after, start) and keeps_the_others(before, after, start)
  claim every k in 0..policy_count { start_in(after, start, k) == start }

  finds_its_entry(before, salt, own)
  prove every other in 0..slots_in(after) {
    other == own or key_in(after, other) == key_in(before, other)
  }

  prove every other in 0..slots_in(after) {
    every k in 0..policy_count {
      other == own or entry_in(after, other, k) == entry_in(before, other, k)
    }
  }

  prove every at in 0..slots_in(after) {
    if at != own and key_in(before, at) != 0 {
      is_slot_for(after, salt, key_in(before, at) - 1, at)
    }
  } by {
    finds_its_entry(before, salt, at)
    prove not passes(before, salt, at, vacant)
    prove not passes(before, salt, at, own)
  }
}

pub proof fn zeros_are_sound(memory: [u8], salt: Salt) {
  require every byte in memory { byte == 0 }
  claim vacancies(memory) == memory.size / slot_size
  claim every start: Granules { not has(memory, start) }
  claim is_sound(memory, salt) and every start: Granules {
    every k in 0..policy_count { start_in(memory, start, k) == start }
  }
}
