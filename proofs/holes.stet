// What ties a map's tree to its holes, and the lemmas about that.
part of holes

pub spec fn HoleMap.is_new(self) -> Bool {
  @top == 0 and @tree.root == Summary {} and every at: Int { not @edges.holes.covers(at) }
}

spec fn HoleMap.has_hole(self, hole: Hole) -> Bool { @edges.holes.has(hole.start, hole.size) }

spec fn HoleMap.has_sound_parts(self, memory: [u8]) -> Bool {
  memory.size == @tree_at + @tree.size
    and @edges.is_sound(memory[..@tree_at])
    and @tree.is_sound(memory[@tree_at..])
}

// The number of the first `pages` pages that are wholly inside a hole.
spec fn pages_inside(holes: Spans, pages: Int) -> Int {
  claim 0 <= result <= max(pages, 0)

  if pages <= 0 { return 0 }
  is_inside = holes.covering((pages - 1) * granules_per_page) is some(hole)
    and hole.end() >= pages * granules_per_page
  pages_inside(holes, pages - 1) + Int(is_inside)
}

spec fn HoleMap.leaf(self, memory: [u8], chunk: Int) -> Summary {
  @tree.leaf(memory[min(@tree_at, memory.size)..], chunk)
}

spec fn HoleMap.only_changed_leaf(
  self,
  before: HoleMap,
  before_memory: [u8],
  memory: [u8],
  chunk: Int,
) -> Bool {
  identical(self, HoleMap { ..before, tree: @tree }) and every other in 0..@tree.chunks {
    other == chunk or @leaf(memory, other) == before.leaf(before_memory, other)
  }
}

spec fn starts_such_a_hole(holes: Spans, at: Int, want: Want) -> Bool {
  opaque
  holes.covering(at) is some(hole) and hole.start == at and want.accepts(hole.size)
}

spec fn describes(summary: Summary, holes: Spans, chunk: Int) -> Bool {
  opaque
  every want: Want {
    summary.offers(want)
      == any at in 64 * chunk..64 * chunk + 64 { starts_such_a_hole(holes, at, want) }
  }
}

// A chunk's summary is still right if the same holes start in it.
proof fn keeps_summaries(before: Spans, after: Spans, summary: Summary, chunk: Int) {
  require describes(summary, before, chunk)
  require every at in 64 * chunk..64 * chunk + 64 { after.size_at(at) == before.size_at(at) }
  claim describes(summary, after, chunk)
}

// If the chunk has just gained a hole, that only has to be merged in.
proof fn gains_a_hole(before: Spans, after: Spans, summary: Summary, hole: Hole) {
  spec chunk = hole.start / 64

  require describes(summary, before, chunk) and hole.size >= 1
  require before.size_at(hole.start) == 0 and after.size_at(hole.start) == hole.size
  require every at in 64 * chunk..64 * chunk + 64 {
    at == hole.start or after.size_at(at) == before.size_at(at)
  }

  claim describes(summary.merged(Summary.of_hole(hole.size)), after, chunk)
}

proof fn only_the_top_has_room(map: HoleMap, memory: [u8], size: Granules) {
  require map.is_sound(memory) and size > map.tree.root.largest
  claim if size > map.capacity - map.top { not map.has_room_for(size) }

  prove every start in 0..map.top { not map.is_free(start, size) } by {
    if map.edges.holes.covering(start) is some(hole) {
      edges.holes_never_touch(map.edges, memory[..map.tree_at], start)
      prove map.is_used(hole.end())
      prove describes(map.leaf(memory, hole.start / 64), map.edges.holes, hole.start / 64)
      prove starts_such_a_hole(map.edges.holes, hole.start, :at_least(hole.size))
      summaries.root_offers_each_leaf(
        map.tree,
        memory[map.tree_at..],
        hole.start / 64,
        :at_least(hole.size),
      )
    }
  }
}

proof fn is_blank_above_the_top(map: HoleMap, memory: [u8], used: Int) {
  require map.is_sound(memory) and map.top <= 64 * used
  claim memory.size == map.tree_at + map.tree.size and map.top <= map.capacity
  claim map.tree.is_sound(memory[map.tree_at..])
    and map.tree.is_blank_from(memory[map.tree_at..], used)
  claim every i in used * edges.record_size..map.tree_at { memory[i] == 0 }

  edges.unused_records_are_zeros(map.edges, memory[..map.tree_at], used)
  prove every chunk in used..map.tree.chunks { map.leaf(memory, chunk) == Summary {} } by {
    prove describes(map.leaf(memory, chunk), map.edges.holes, chunk)
    summaries.blank_offers_nothing(map.leaf(memory, chunk))
  }
}

pub proof fn zeros_are_sound(map: HoleMap, memory: [u8]) {
  require map.is_new() and memory.size == map.memory_size() and every byte in memory { byte == 0 }
  claim map.is_sound(memory) and every at: Int { not map.is_used(at) }

  edges.zeros_are_sound(map.edges, memory[..map.tree_at])
  summaries.zeros_are_sound(map.tree, memory[map.tree_at..])
}

// An edit may summarize two chunks again, and add one hole. If that's in another chunk, it has to
// be announced.
proof fn is_sound_again(
  before: HoleMap,
  before_memory: [u8],
  map: HoleMap,
  memory: [u8],
  first: Int,
  second: Int,
  added: Hole,
) {
  spec holes = map.edges.holes

  require before.is_sound(before_memory)
    and map.has_sound_parts(memory)
    and map.capacity == before.capacity
  require every at in 0..map.capacity {
    at / 64 == first
      or at / 64 == second
      or if at == added.start and added.size > 0 {
        before.edges.holes.size_at(at) == 0 and holes.size_at(at) == added.size
      } else {
        holes.size_at(at) == before.edges.holes.size_at(at)
      }
  }

  require every chunk in 0..map.tree.chunks {
    was = before.leaf(before_memory, chunk)
    if chunk == first or chunk == second {
      describes(map.leaf(memory, chunk), holes, chunk)
    } else if chunk == added.start / 64 and added.size > 0 {
      map.leaf(memory, chunk) == was.merged(Summary.of_hole(added.size))
    } else {
      map.leaf(memory, chunk) == was
    }
  }

  claim map.is_sound(memory)

  prove every chunk in 0..map.tree.chunks { describes(map.leaf(memory, chunk), holes, chunk) } by {
    was = before.leaf(before_memory, chunk)
    if chunk != first and chunk != second {
      if chunk == added.start / 64 and added.size > 0 {
        gains_a_hole(before.edges.holes, holes, was, added)
      } else {
        keeps_summaries(before.edges.holes, holes, was, chunk)
      }
    }
  }
}

proof fn adds_its_whole_pages(without: Spans, with_hole: Spans, hole: Hole, pages: Int) {
  require without.is_clear(hole.start, hole.start + hole.size)
    and with_hole.is_with(without, hole.start, hole.size)
  require 0 <= pages <= units.max_pages
  decreases pages
  claim pages_inside(with_hole, pages)
    == pages_inside(without, pages) + max(
      min((hole.start + hole.size) / granules_per_page, pages)
        - hole.start.ceil_div(granules_per_page),
      0,
    )

  if pages > 0 { adds_its_whole_pages(without, with_hole, hole, pages - 1) }
}

// A page below the top is either inside a hole or in use.
proof fn counts_each_page(map: HoleMap, pages: Int) {
  require 0 <= pages <= map.pages()
  decreases pages
  claim map.used_pages(pages) + pages_inside(map.edges.holes, pages)
    == min(map.top.ceil_div(granules_per_page), pages)

  if pages > 0 {
    counts_each_page(map, pages - 1)
    start = (pages - 1) * granules_per_page
    if map.edges.holes.covering(start) is some(hole) { prove map.is_used(hole.end()) }
  }
}

proof fn no_hole_fills_a_zone(map: HoleMap, memory: [u8]) {
  require map.is_sound(memory)
  claim map.tree.root.largest < units.max_granules

  whole = Want.at_least(units.max_granules)
  prove every chunk in 0..map.tree.chunks { not map.leaf(memory, chunk).offers(whole) } by {
    prove describes(map.leaf(memory, chunk), map.edges.holes, chunk)
  }

  summaries.root_only_offers_leaves(map.tree, memory[map.tree_at..], whole)
}

pub proof fn same_capacity_same_size(map: HoleMap, memory: [u8], other: HoleMap) {
  require map.is_sound(memory) and other.capacity == map.capacity
  claim other.memory_size() == memory.size
}
