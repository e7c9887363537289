// Which blocks of a real zone are live, and how large they are. It's kept apart from the contents,
// so nothing that a caller writes can pass for a block.
//
// Each chunk has a record, with a bit for each block that starts in it, and a bit for the last
// granule of each of those that ends in it too. At most one runs on, and the record has its size.
import ./units { Granules, Pages, bit_of, chunk_of }

const lasts_at = 8
const overhang_at = 16
const record_size = 20

// A ledger's memory is this many bytes, which are zeros at first.
pub fn memory_size(pages: Pages) -> Size { pages * units.chunks_per_page * record_size }

// Returns the size of the block that starts here, if there's one.
pub inline fn size_of(memory: [u8], start: Granules) -> Granules? {
  at = chunk_of(start) * record_size
  record = memory[at..at + record_size]
  if (record.load_le64(0) & bit_of(start)) == 0 { return none }
  lasts = record.load_le64(lasts_at) >> (start & 63)
  if lasts == 0 { Int(record.load_le32(overhang_at)) } else { lasts.trailing_zeros() + 1 }
}

// Enters a block that isn't in the ledger, or strikes out one that is.
pub inline fn toggle(edit memory: [u8], start: Granules, size: Granules) {
  require size >= 1

  at = chunk_of(start) * record_size
  edit record = memory[at..at + record_size]
  record.store_le64(0, record.load_le64(0) ^ bit_of(start))
  last = start + size - 1
  if chunk_of(last) == chunk_of(start) {
    record.store_le64(lasts_at, record.load_le64(lasts_at) ^ bit_of(last))
  } else {
    record.store_le32(overhang_at, record.load_le32(overhang_at) ^ u32(size))
  }
}
