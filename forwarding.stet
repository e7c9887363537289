// A hash table from where a block really is to where each ghost put it. It only has the blocks that
// were allocated during a trial, since an older one is in the same place for everybody.
//
// Nothing is ever removed. A freed block's entry can't be looked up again until a new block gets
// that start, which overwrites it. So a table with more slots than a trial has requests never
// fills.
import ./policies { policy_count }
import ./units { Granules }

// A block's start in each ghost.
pub type Starts = [u32; policy_count]

// A slot has the real start plus one, or 0 if it's vacant, and then the Starts.
const slot_size = 4 + 4 * policy_count

// A table's memory is zeros at first.
pub fn memory_size(max_blocks: u32) -> Size { (Int(max_blocks) * 3 / 2 + 1) * slot_size }

pub fn put(edit memory: [u8], start: Granules, starts: Starts) {
  at = slot_for(memory, start)
  edit slot = memory[at..at + slot_size]
  slot.store_le32(0, key_of(start))
  for k in 0..policy_count { slot.store_le32(4 + 4 * k, starts[k]) }
}

pub fn get(memory: [u8], start: Granules) -> Starts {
  at = slot_for(memory, start)
  slot = memory[at..at + slot_size]
  var starts = [u32(start); policy_count]
  if slot.load_le32(0) != 0 {
    for k in 0..policy_count { starts[k] = slot.load_le32(4 + 4 * k) }
  }

  starts
}

fn key_of(start: Granules) -> u32 { u32(start + 1) }

// Returns the position of the block's slot, or of the vacant one where it belongs.
fn slot_for(memory: [u8], start: Granules) -> Size {
  slots = memory.size / slot_size
  var slot = Int((u64(start) *% 0x9e37_79b9_7f4a_7c15).mul_high(u64(slots)))
  for _ in 0..slots {
    key = memory.load_le32(slot * slot_size)
    if key == 0 or key == key_of(start) { return slot * slot_size }
    slot = if slot + 1 == slots { 0 } else { slot + 1 }
  }

  panic("a trial has fewer requests than the table has slots")
}
