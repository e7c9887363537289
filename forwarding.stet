// A hash table from where a block really is to where each ghost put it. It only has the live blocks
// that were allocated since the ghosts copied the zone. An older one is in the same place for
// everybody.
part proofs/forwarding

import ./policies { policy_count }
import ./units { Granules }

// A block's start in each ghost.
pub type Starts = [u32; policy_count]

// A slot has the real start plus one, or 0 if it's vacant, and then the Starts.
pub const slot_size = 4 + 4 * policy_count

const golden_ratio: u64 = 0x9e37_79b9_7f4a_7c15  // Its fraction, in 64 bits.

// What a table mixes into its hash. Each call on one table has to be given the same.
pub type Salt { bits: u64 }

// Secrets that are nearly alike would crowd nearly the same starts, so each bit is first spread
// over all the others.
pub fn Salt.new(secret: u64) -> Salt {
  var bits = secret
  for _ in 0..3 { bits = (bits ^ (bits >> 32)) *% golden_ratio }
  Salt { bits }
}

// A table's memory is zeros at first. It has more slots than `max_blocks`, so it never fills.
pub fn memory_size(max_blocks: Size) -> Size { (max_blocks * 3 / 2 + 1) * slot_size }

internal fn put(edit memory: [u8], salt: Salt, start: Granules, starts: Starts) {
  proved require is_sound(memory, salt) and vacancies(memory) >= 1
  claim never panics
  claim is_sound(memory, salt)
    and vacancies(memory) == vacancies(old memory) - Int(not has(old memory, start))
  claim has(memory, start) and keeps_the_others(old memory, memory, start)
  claim every other: Granules {
    every k in 0..policy_count {
      start_in(memory, other, k)
        == if other == start { Int(starts[k]) } else { start_in(old memory, other, k) }
    }
  }

  at = slot_for(memory, salt, start)
  edit slot = memory[at..at + slot_size]
  slot.store_le32(0, key_of(start))
  for k in 0..policy_count { slot.store_le32(4 + 4 * k, starts[k]) }
  prove every k in 0..policy_count { entry_in(memory, at / slot_size, k) == starts[k] }
  proof fills_one_slot(old memory, memory, salt, start, at / slot_size)
}

internal fn get(memory: [u8], salt: Salt, start: Granules) -> Starts {
  proved require is_sound(memory, salt) and vacancies(memory) >= 1
  claim never panics
  claim every k in 0..policy_count { result[k] == start_in(memory, start, k) }

  at = slot_for(memory, salt, start)
  proof finds_the_only_slot(memory, salt, start, at / slot_size)
  slot = memory[at..at + slot_size]
  var starts = [u32(start); policy_count]
  if slot.load_le32(0) != 0 {
    for k in 0..policy_count { starts[k] = slot.load_le32(4 + 4 * k) }
  }

  starts
}

// Removes a block's entry, and returns whether it had one. This leaves no marker behind, so the
// table is as good as new however many blocks come and go.
internal fn remove(edit memory: [u8], salt: Salt, start: Granules) -> Bool {
  proved require is_sound(memory, salt) and vacancies(memory) >= 1
  claim never panics
  claim result == has(old memory, start)
  claim is_sound(memory, salt) and vacancies(memory) == vacancies(old memory) + Int(result)
  claim not has(memory, start) and keeps_the_others(old memory, memory, start)
  claim every k in 0..policy_count { start_in(memory, start, k) == start }

  slots = memory.size / slot_size
  var own = slot_for(memory, salt, start) / slot_size
  proof finds_the_only_slot(memory, salt, start, own)
  if memory.load_le32(own * slot_size) == 0 { return false }

  // A vacancy here would cut short any search that passes it. So the entry first changes places
  // with each later one whose search does.
  var slot = next_slot(own, slots)
  spec vacant = first_vacancy(memory)
  loop {
    invariant is_sound(memory, salt) and vacancies(memory) == vacancies(old memory)
    invariant keeps_the_others(old memory, memory, start) and key_in(memory, own) == start + 1
    invariant slot < slots
      and key_in(memory, vacant) == 0
      and is_bypassed_up_to(memory, salt, own, slot)
    decreases steps_between(slot, vacant, slots)

    prove key_in(memory, slot) == memory.load_le32(slot * slot_size)
    key = memory.load_le32(slot * slot_size)
    if key == 0 { break }
    home = first_slot(salt, Int(key) - 1, slots)
    prove home == home_of(salt, key - 1, slots)
    if steps_between(home, own, slots) < steps_between(home, slot, slots) {
      spec before = memory
      swap_slots(edit memory, own, slot)
      proof moves_back(before, memory, salt, start, own, slot, vacant)
      own = slot
    }

    slot = next_slot(slot, slots)
  }

  spec before = memory
  memory.store_le32(own * slot_size, 0)
  proof empties_one_slot(before, memory, salt, start, own, slot)
  true
}

inline fn swap_slots(edit memory: [u8], a: Size, b: Size) {
  proved require a < slots_in(memory) and b < slots_in(memory) and a != b
  claim never panics
  claim has_swapped(old memory, memory, a, b)

  var held = [u8(0); slot_size]
  held.copy_from(memory.chunk(a, slot_size))
  memory.copy_items(b * slot_size, a * slot_size, slot_size)
  memory.chunk(b, slot_size).copy_from(held)
}

// A search goes round from the last slot to the first.
fn next_slot(slot: Size, slots: Size) -> Size {
  if slot + 1 == slots { 0 } else { slot + 1 }
}

fn steps_between(from: Size, to: Size, slots: Size) -> Int {
  if to >= from { to - from } else { to + slots - from }
}

fn key_of(start: Granules) -> u32 { u32(start + 1) }

// Returns the position of the block's slot, or of the vacant one where it belongs.
fn slot_for(memory: [u8], salt: Salt, start: Granules) -> Size {
  proved require vacancies(memory) >= 1
  claim never panics
  claim result % slot_size == 0 and is_slot_for(memory, salt, start, result / slot_size)

  slots = memory.size / slot_size
  var slot = first_slot(salt, start, slots)
  for probes in 0..slots {
    invariant probes == slots or 0 <= slot < slots and distance(memory, salt, start, slot) == probes
    invariant every other in 0..slots {
      if distance(memory, salt, start, other) < probes { is_anothers(memory, start, other) }
    }

    prove key_in(memory, slot) == memory.load_le32(slot * slot_size)
    key = memory.load_le32(slot * slot_size)
    if key == 0 or key == key_of(start) { return slot * slot_size }
    slot = next_slot(slot, slots)
  }

  panic("the table always has a vacant slot")
}

// Blocks of one size have evenly spaced starts. One multiplication leaves them evenly spaced, which
// for some sizes crowds them into neighboring slots, so the product is folded and multiplied again.
inline fn first_slot(salt: Salt, start: Granules, slots: Size) -> Size {
  claim slots == 0 or result < slots

  spread = (u64(start) ^ salt.bits) *% golden_ratio
  Int(((spread ^ (spread >> 32)) *% golden_ratio).mul_high(u64(slots)))
}

// Where ghost `k` has the block that's really at `start`.
pub spec fn start_in(memory: [u8], start: Int, k: Int) -> Int {
  opaque
  slot = range_list(0, slots_in(memory)).first_where(slot => key_in(memory, slot) == start + 1)
    else return start
  entry_in(memory, slot, k)
}

pub spec fn has(memory: [u8], start: Int) -> Bool {
  opaque
  any slot in 0..slots_in(memory) { key_in(memory, slot) == start + 1 }
}

// Only the entry for `start` may have come, gone or changed.
pub spec fn keeps_the_others(before: [u8], after: [u8], start: Int) -> Bool {
  (every other: Granules { other == start or has(after, other) == has(before, other) })
    and every other: Granules {
      every k in 0..policy_count {
        other == start or start_in(after, other, k) == start_in(before, other, k)
      }
    }
}

pub spec fn vacancies(memory: [u8]) -> Int {
  range_list(0, slots_in(memory)).count(slot => key_in(memory, slot) == 0)
}

// Each entry is in the slot where a search for it would stop.
pub spec fn is_sound(memory: [u8], salt: Salt) -> Bool {
  opaque
  every slot in 0..slots_in(memory) {
    key = key_in(memory, slot)
    key == 0 or key - 1 <= units.max_granules and is_slot_for(memory, salt, key - 1, slot)
  }
}
