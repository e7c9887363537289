// How the proofs read a ledger's memory, and the lemmas about that.
part of ledger

spec fn chunks_in(memory: [u8]) -> Int { memory.size / record_size }

spec fn starts_in(memory: [u8], chunk: Int) -> u64 {
  opaque
  if 0 <= chunk < chunks_in(memory) { memory.load_le64(chunk * record_size) } else { 0 }
}

spec fn lasts_in(memory: [u8], chunk: Int) -> u64 {
  opaque
  if 0 <= chunk < chunks_in(memory) { memory.load_le64(chunk * record_size + lasts_at) } else { 0 }
}

spec fn is_start(memory: [u8], at: Int) -> Bool {
  opaque
  has_bit(starts_in(memory, at / granules_per_chunk), at % granules_per_chunk)
}

spec fn is_last(memory: [u8], at: Int) -> Bool {
  opaque
  has_bit(lasts_in(memory, at / granules_per_chunk), at % granules_per_chunk)
}

spec fn overhang(memory: [u8], chunk: Int) -> u32 {
  opaque
  if 0 <= chunk < chunks_in(memory) {
    memory.load_le32(chunk * record_size + overhang_at)
  } else {
    0
  }
}

pub proof fn zeros_are_sound(ledger: Ledger, memory: [u8]) {
  require every byte in memory { byte == 0 }
  require every at: Int { not ledger.blocks.covers(at) }
  claim ledger.is_sound(memory)
}

// `lasts` has the bits from `start` up. The first of them ends the block, or else it runs on.
proof fn first_last_ends_the_block(ledger: Ledger, memory: [u8], start: Granules, lasts: u64) {
  require ledger.is_sound(memory) and start / granules_per_chunk < chunks_in(memory)
  require lasts == lasts_in(memory, start / granules_per_chunk) >> (start % granules_per_chunk)
  claim if ledger.blocks.covering(start) is some(block) and block.start == start {
    block.size
      == if lasts == 0 {
        Int(overhang(memory, start / granules_per_chunk))
      } else {
        lasts.trailing_zeros() + 1
      }
  }

  prove every k in 0..granules_per_chunk - start % granules_per_chunk {
    has_bit(lasts, k) == is_last(memory, start + k)
  }

  if ledger.blocks.covering(start) is some(block) and block.start == start {
    prove every k in 0..min(block.size - 1, granules_per_chunk) { not has_bit(lasts, k) }
    if start % granules_per_chunk + block.size <= granules_per_chunk {
      prove has_bit(lasts, block.size - 1)
    }
  }
}

// No other block that starts in the same chunk can run on too.
proof fn overhang_is_its_own(ledger: Ledger, memory: [u8], start: Granules, size: Granules) {
  require ledger.is_sound(memory)
  claim if start / granules_per_chunk < chunks_in(memory)
      and start % granules_per_chunk + size > granules_per_chunk {
    (not ledger.blocks.has(start, size) or overhang(memory, start / granules_per_chunk) == size)
      and (not ledger.blocks.is_clear(start, start + size)
        or overhang(memory, start / granules_per_chunk) == 0)
  }
}
