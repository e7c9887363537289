// What a heap promises about its blocks. The theorems come first, and then the definitions that
// they and the claims in audition.stet are written in. None of this is compiled.
part of audition

// No two live blocks overlap, in any heap that the calls above can make.
pub proof fn blocks_never_overlap(heap: Heap, low: Int, high: Int) {
  require heap.is_live(low) and heap.is_live(high) and low < high
  claim low + heap.block_size(low) <= high

  // Each is inside its own zone, and the blocks of one zone are a Spans, which keeps them apart.
  blocks_stay_in_their_zones(heap, low)
  blocks_stay_in_their_zones(heap, high)
}

// `bytes` lends just a live block's own part of the contents.
pub proof fn lends_only_live_blocks(heap: Heap, offset: Int) {
  claim if heap.is_live(offset) {
    heap.bytes(offset) == heap.contents()[offset..offset + heap.block_size(offset)]
  } else {
    heap.bytes(offset) fails :not_a_block
  }
}

// After a shrink, every block that was live lends what it did before, up to its new size.
pub proof fn shrinking_loses_nothing(
  before: Heap,
  after: Heap,
  offset: Int,
  size: Int,
  block: Int,
) {
  require 0 < size <= before.block_size(offset) and changes_one_block(before, after, offset, size)
  require after.contents() == before.contents() and before.is_live(block)
  claim after.bytes(block)
    == if block == offset { before.bytes(block)[..size] } else { before.bytes(block) }
}

// The part of the region that blocks are handed out from.
pub spec fn Heap.contents(self) -> [u8] { @region[..min(@plan.books_at, @region.size)] }

// The size in bytes of the live block that starts at an offset, or 0 if there's none.
pub spec fn Heap.block_size(self, offset: Int) -> Int {
  opaque

  claim result >= 0

  if offset < 0 or offset % granule_size != 0 { return 0 }
  zone = @zones.get(offset / @plan.zone_size) else return 0
  zone.books.blocks().size_at(offset % @plan.zone_size / granule_size) * granule_size
}

pub spec fn Heap.is_live(self, offset: Int) -> Bool { @block_size(offset) > 0 }

// These bytes are aligned and inside the zone, and no live block has any of them.
pub spec fn Heap.is_gap(self, zone: Int, offset: Int, size: Int) -> Bool {
  opaque
  offset % granule_size == 0
    and zone * @plan.zone_size <= offset
    and offset + size <= (zone + 1) * @plan.zone_size
    and every other: Int {
      not @is_live(other) or other + @block_size(other) <= offset or offset + size <= other
    }
}

pub spec fn Heap.has_gap(self, zone: Int, size: Int) -> Bool {
  any offset: Size { @is_gap(zone, offset, size) }
}

// The block at `offset` now has this size, or is gone if that's 0. No other has come, gone or
// moved.
pub spec fn changes_one_block(before: Heap, after: Heap, offset: Int, size: Int) -> Bool {
  every other: Int {
    after.block_size(other) == if other == offset { size } else { before.block_size(other) }
  }
}

// A request leaves the other zones' books alone. Unless one of them was in a trial, it changes
// nothing else about them either, so a zone that's passed over stays just as it was.
pub spec fn keeps_to_its_zone(before: Heap, after: Heap, served: Int) -> Bool {
  after.zones.size == before.zones.size and every k, zone in before.zones {
    if k != served {
      after.plan.books_in(after.region, k) == before.plan.books_in(before.region, k)
        and (identical(after.zones[k], zone) or (before.is_in_trial and k == before.auditioned))
    }
  }
}
