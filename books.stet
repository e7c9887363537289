// A real zone's books, which are its map of holes and its ledger of blocks. Only this module
// changes them, so the two always agree.
import ./holes { HoleMap }
import ./ledger { Ledger }
import ./policies { Policy }
import ./spans { Spans }
import ./units { Granules, Pages, granules_per_chunk, granules_per_page }

// Each method takes the books' memory, which has the map and then the ledger.
pub type Books { pub readonly holes: HoleMap, pub readonly ledger: Ledger }

// The books' memory is this many bytes, which are zeros at first.
pub fn memory_size(pages: Pages) -> Size {
  HoleMap.new(pages).memory_size() + ledger.memory_size(pages)
}

pub fn Books.new(pages: Pages) -> Books {
  claim result.holes.capacity == pages * granules_per_page and result.is_new()
  claim result.holes.memory_size() + ledger.memory_size(pages) == memory_size(pages)

  Books { holes: HoleMap.new(pages), ledger: Ledger.new() }
}

// Returns the start of a new block, or none if no gap is large enough.
internal inline fn Books.allocate(
  edit self,
  edit memory: [u8],
  policy: Policy,
  size: Granules,
) -> Granules? {
  require size >= 1
  proved require @is_sound(memory)
  claim never panics except [units.tally]
  claim @is_sound(memory) and @holes.capacity == old @holes.capacity
  claim if result is some(start) {
    start + size <= @holes.capacity
      and (old self).blocks().is_clear(start, start + size)
      and @blocks().is_with((old self).blocks(), start, size)
  } else {
    identical(self, old self)
      and memory == old memory
      and every start in 0..=@holes.capacity - size {
        any at in start..start + size { @blocks().covers(at) }
      }
  }

  claim (old @holes).after_place((old self).map_in(old memory), policy, size) is some(outcome)
    and outcome.is_left_in(@holes, @map_in(memory))
    and outcome.start == result

  map_size = @holes.memory_size()
  placed = try @holes.place(edit memory[..map_size], policy, size)
  @ledger.enter(edit memory[map_size..], placed.start, size)
  placed.start
}

// Cuts a block down to its first `kept` granules, and gives the rest back. Keeping none frees it.
internal inline fn Books.cut(
  edit self,
  edit memory: [u8],
  start: Granules,
  size: Granules,
  kept: Granules,
) {
  require kept < size
  proved require @is_sound(memory) and @blocks().has(start, size)
  claim never panics
  claim @is_sound(memory) and @holes.capacity == old @holes.capacity
  claim @blocks().is_cut_from((old self).blocks(), start, size, kept)
  claim (old @holes).after_release((old self).map_in(old memory), start + kept, size - kept)
      is some(outcome)
    and outcome.is_left_in(@holes, @map_in(memory))

  map_size = @holes.memory_size()
  prove @holes.is_used(start + size - 1)
  @ledger.strike_out(edit memory[map_size..], start, size)
  if kept > 0 { @ledger.enter(edit memory[map_size..], start, kept) }
  @holes.release(edit memory[..map_size], start + kept, size - kept)
}

// Returns the size of the block that starts here, if there's one.
internal inline fn Books.size_of(self, memory: [u8], start: Granules) -> Granules? {
  proved require @is_sound(memory)
  claim if result is some(size) {
    @blocks().has(start, size)
  } else {
    not @blocks().starts_at(start)
  }

  @ledger.size_of(memory[@holes.memory_size()..], start)
}

// The zone's live blocks.
pub spec fn Books.blocks(self) -> Spans { @ledger.blocks }

pub spec fn Books.map_in(self, memory: [u8]) -> [u8] { memory.first_items(@holes.memory_size()) }

pub spec fn Books.is_new(self) -> Bool {
  @holes.is_new() and every at: Int { not @blocks().covers(at) }
}

// The map takes a granule to be used exactly when the ledger has a block there.
pub spec fn Books.is_sound(self, memory: [u8]) -> Bool {
  opaque
  map_size = @holes.memory_size()
  memory.size == map_size + @holes.capacity / granules_per_chunk * ledger.record_size
    and @holes.is_sound(memory[..map_size])
    and @ledger.is_sound(memory[map_size..])
    and every at: Int { @holes.is_used(at) == @blocks().covers(at) }
}

pub proof fn zeros_are_sound(books: Books, memory: [u8], pages: Pages) {
  require books.is_new() and books.holes.capacity == pages * granules_per_page
  require memory.size == books.holes.memory_size() + ledger.memory_size(pages)
    and every byte in memory { byte == 0 }
  claim books.is_sound(memory)

  holes.zeros_are_sound(books.holes, memory[..books.holes.memory_size()])
  ledger.zeros_are_sound(books.ledger, memory[books.holes.memory_size()..])
}

pub proof fn map_is_sound(books: Books, memory: [u8]) {
  require books.is_sound(memory)
  claim books.holes.memory_size() <= memory.size and books.holes.is_sound(books.map_in(memory))
  claim every at: Int { books.holes.is_used(at) == books.blocks().covers(at) }
}

pub proof fn blocks_are_inside(books: Books, memory: [u8], at: Int) {
  require books.is_sound(memory)
  claim if books.blocks().covering(at) is some(block) { block.end() <= books.holes.capacity }

  if books.blocks().covering(at) is some(block) { prove books.holes.is_used(block.end() - 1) }
}
