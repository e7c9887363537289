// The lemmas that go from a zone's granules to the region's offsets.
part of audition

spec fn Heap.offset_of(self, zone: Int, start: Int) -> Int {
  zone * @plan.zone_size + start * granule_size
}

proof fn finds_its_zone(heap: Heap, zone: Int, start: Int) {
  spec offset = heap.offset_of(zone, start)

  require 0 <= zone < heap.zones.size and 0 <= start * granule_size < heap.plan.zone_size

  claim offset / heap.plan.zone_size == zone
    and offset % heap.plan.zone_size == start * granule_size
  claim offset % granule_size == 0 and 0 <= offset < heap.plan.books_at
  claim heap.block_size(offset) == heap.zones[zone].books.blocks().size_at(start) * granule_size
}

proof fn blocks_stay_in_their_zones(heap: Heap, offset: Int) {
  spec zone = offset / heap.plan.zone_size
  spec start = offset % heap.plan.zone_size / granule_size

  claim if heap.is_live(offset) {
    0 <= zone < heap.zones.size
      and offset == heap.offset_of(zone, start)
      and heap.zones[zone].books.blocks().has(start, heap.block_size(offset) / granule_size)
      and heap.block_size(offset) % granule_size == 0
      and offset + heap.block_size(offset) <= (zone + 1) * heap.plan.zone_size <= heap.plan.books_at
  }

  if heap.is_live(offset) {
    books.blocks_are_inside(heap.zones[zone].books, heap.plan.books_in(heap.region, zone), start)
  }
}

proof fn fills_a_gap(heap: Heap, zone: Int, start: Int, size: Int) {
  spec offset = heap.offset_of(zone, start)

  require 0 <= zone < heap.zones.size and start >= 0 and size >= 1
  require (start + size) * granule_size <= heap.plan.zone_size
  require heap.zones[zone].books.blocks().is_clear(start, start + size)

  claim heap.is_gap(zone, offset, size * granule_size)

  finds_its_zone(heap, zone, start)
  prove every other: Int {
    not heap.is_live(other)
      or other + heap.block_size(other) <= offset
      or offset + size * granule_size <= other
  } by {
    blocks_stay_in_their_zones(heap, other)
  }
}

proof fn is_full(heap: Heap, zone: Int, size: Int) {
  require 0 <= zone < heap.zones.size and size >= 1
  require every start in 0..=heap.zones[zone].books.holes.capacity - size {
    not heap.zones[zone].books.blocks().is_clear(start, start + size)
  }

  claim not heap.has_gap(zone, size * granule_size)

  blocks = heap.zones[zone].books.blocks()
  prove every offset: Size { not heap.is_gap(zone, offset, size * granule_size) } by {
    start = (offset - zone * heap.plan.zone_size) / granule_size
    prove every at in start..start + size { not blocks.covers(at) } by {
      if blocks.covering(at) is some(block) { finds_its_zone(heap, zone, block.start) }
    }

    prove blocks.is_clear(start, start + size)
  }
}

proof fn changes_one_offset(before: Heap, after: Heap, zone: Int, start: Int, size: Int) {
  require after.plan == before.plan and 0 <= zone < before.zones.size
  require 0 <= start * granule_size < before.plan.zone_size
  require every k in 0..before.zones.size {
    every at: Granules {
      after.zones[k].books.blocks().size_at(at)
        == if k == zone and at == start { size } else { before.zones[k].books.blocks().size_at(at) }
    }
  }

  claim changes_one_block(before, after, before.offset_of(zone, start), size * granule_size)

  prove every other: Int {
    other == before.offset_of(zone, start) or after.block_size(other) == before.block_size(other)
  } by {
    unfold after.block_size(other)
  }
}
