// Where a zone's holes are. This knows nothing of contents, so the same map serves a real zone and
// a ghost of one.
//
// A hole is a gap below `top`, the end of the highest block. Holes never touch each other or the
// top, since a release merges them. The map's memory has the holes' edges, and then the summary
// tree.
import ./edges { Edges, Hole }
import ./policies { Policy }
import ./summaries { Summary, Tree, Want, class_of }
import ./units { Chunk, Granules, Pages, chunk_of, granules_per_chunk, granules_per_page }

// A request's own size class may have any number of holes that are just too small. Best fit moves
// on after this many, so that every search stays logarithmic.
const max_misfits = 8

fn whole_pages(hole: Hole) -> Size {
  max(hole.end() / granules_per_page - hole.start.ceil_div(granules_per_page), 0)
}

// Where a block was put. `steps` counts the tree nodes and holes that the search looked at.
pub data Placement { start: Granules, steps: Size }

// Each method takes the map's memory, which is `memory_size()` bytes that are zeros at first.
pub type HoleMap {
  capacity: Granules,
  edges: Edges,
  tree: Tree,
  tree_at: Size,
  top: Granules = 0,
  rover: Granules = 0,    // The end of the last block that was placed, under any policy.
  empty_pages: Size = 0,  // The pages that are wholly inside a hole.
}

pub fn HoleMap.new(pages: Pages) -> HoleMap {
  chunks = pages * units.chunks_per_page
  HoleMap {
    capacity: pages * granules_per_page,
    edges: Edges.new(),
    tree: Tree.new(chunks),
    tree_at: chunks * edges.record_size,
  }
}

pub fn HoleMap.memory_size(self) -> Size { @tree_at + @tree.size }

// Becomes a copy of a map of the same size. A map's memory is all zeros
// above its top, so the time that this takes depends on the two tops and not on the zone's size.
pub fn HoleMap.copy_from(edit self, edit memory: [u8], source: HoleMap, source_memory: [u8]) {
  require @capacity == source.capacity

  chunks = max(@top, source.top).ceil_div(granules_per_chunk)
  memory[..chunks * edges.record_size].copy_from(source_memory[..chunks * edges.record_size])
  @tree.copy_from(edit memory[@tree_at..], source.tree, source_memory[@tree_at..], chunks)
  self = source
}

// Returns the number of pages that hold part of a block.
pub fn HoleMap.footprint(self) -> Size { @top.ceil_div(granules_per_page) - @empty_pages }

// Finds room for a block. The block goes at the bottom of a hole, or on the
// top if no hole is large enough. If it doesn't fit there either, nothing changes.
pub simd fn HoleMap.place(
  edit self,
  edit memory: [u8],
  policy: Policy,
  size: Granules,
) -> Placement? {
  require size >= 1
  claim if result is none { identical(self, old self) and memory == old memory }

  if size > @tree.root.largest {
    if size > @capacity - @top { return none }
    @top += size
    @rover = @top
    return Placement { start: @top - size, steps: 0 }
  }

  var steps: Size = 0
  hole = @choose(memory, policy, size, edit steps)
  @rover = hole.start + size

  rest = Hole { start: hole.start + size, size: hole.size - size }
  @erase(edit memory, hole)
  if rest.size > 0 {
    @write(edit memory, rest)
    if chunk_of(rest.start) != chunk_of(hole.start) { @announce(edit memory, rest) }
  }

  @summarize(edit memory, chunk_of(hole.start))
  Placement { start: hole.start, steps }
}

// Gives a block's room back. The caller has to know that there's such a block.
pub simd fn HoleMap.release(edit self, edit memory: [u8], start: Granules, size: Granules) {
  require size >= 1, start + size <= @top

  end = start + size
  below = @edges.hole_ending_at(memory[..@tree_at], start)
  if below is some(hole) { @erase(edit memory, hole) }
  bottom = below?.start else start

  if end == @top {
    @top = bottom
    if below is not none { @summarize(edit memory, chunk_of(bottom)) }
    return
  }

  above = @edges.hole_starting_at(memory[..@tree_at], end)
  if above is some(hole) { @erase(edit memory, hole) }
  merged = Hole { start: bottom, size: end - bottom + (above?.size else 0) }
  @write(edit memory, merged)

  // The merged hole goes in first, so that summaries high in the tree don't dip and rise again.
  if below is none {
    @announce(edit memory, merged)
  } else {
    @summarize(edit memory, chunk_of(bottom))
  }

  if above is not none and (below is none or chunk_of(end) != chunk_of(bottom)) {
    @summarize(edit memory, chunk_of(end))
  }
}

// Some hole has to be large enough.
inline fn HoleMap.choose(
  self,
  memory: [u8],
  policy: Policy,
  size: Granules,
  edit steps: Size,
) -> Hole {
  preferred = match policy {
    :first_fit => none
    :next_fit => @lowest_from(memory, :at_least(size), @rover, edit steps)
    :best_fit => @snuggest(memory, size, edit steps)
    :worst_fit => some(@lowest(memory, :at_least(@tree.root.largest), edit steps))
  }

  preferred else @lowest(memory, :at_least(size), edit steps)
}

// Returns a hole of the smallest class that fits. It's none if the only holes that fit are in the
// request's own class, behind too many that don't.
inline fn HoleMap.snuggest(self, memory: [u8], size: Granules, edit steps: Size) -> Hole? {
  class = class_of(size)
  classes = @tree.root.classes >> class
  if (classes & 1) != 0 {
    var hole = @lowest(memory, :in_class(class), edit steps)
    for _ in 1..max_misfits {
      if hole.size >= size { break }
      hole = @lowest_from(memory, :in_class(class), hole.end(), edit steps) else break
    }

    if hole.size >= size { return hole }
  }

  larger = classes >> 1
  if larger == 0 { return none }
  @lowest(memory, :in_class(class + 1 + larger.trailing_zeros()), edit steps)
}

// Returns the lowest such hole that starts at or above `from`.
inline fn HoleMap.lowest_from(
  self,
  memory: [u8],
  want: Want,
  from: Granules,
  edit steps: Size,
) -> Hole? {
  if from >= @top { return none }
  for hole in @edges.holes_in(memory[..@tree_at], chunk_of(from)) {
    if hole.start < from { continue }
    steps += 1
    if want.accepts(hole.size) { return hole }
  }

  chunk = try @tree.next(memory[@tree_at..], want, chunk_of(from), edit steps)
  @lowest_in(memory, chunk, want, edit steps)
}

// Returns the lowest such hole, which the tree's root has to show that there is.
inline fn HoleMap.lowest(self, memory: [u8], want: Want, edit steps: Size) -> Hole {
  @lowest_in(memory, @tree.first(memory[@tree_at..], want, edit steps), want, edit steps)
}

inline fn HoleMap.lowest_in(
  self,
  memory: [u8],
  chunk: Chunk,
  want: Want,
  edit steps: Size,
) -> Hole {
  for hole in @edges.holes_in(memory[..@tree_at], chunk) {
    steps += 1
    if want.accepts(hole.size) { return hole }
  }

  panic("a summary promised a hole that its chunk doesn't have")
}

// `write` and `erase` leave the tree to the caller, who then calls `announce` or `summarize`.
inline fn HoleMap.write(edit self, edit memory: [u8], hole: Hole) {
  @edges.write(edit memory[..@tree_at], hole)
  @empty_pages += whole_pages(hole)
}

inline fn HoleMap.erase(edit self, edit memory: [u8], hole: Hole) {
  @edges.erase(edit memory[..@tree_at], hole)
  @empty_pages -= whole_pages(hole)
}

// Tells the tree of a new hole.
inline fn HoleMap.announce(edit self, edit memory: [u8], hole: Hole) {
  @tree.add(edit memory[@tree_at..], chunk_of(hole.start), Summary.of_hole(hole.size))
}

// Works out a chunk's summary again, after it has lost a hole.
inline fn HoleMap.summarize(edit self, edit memory: [u8], chunk: Chunk) {
  var summary = Summary {}
  for hole in @edges.holes_in(memory[..@tree_at], chunk) {
    summary = summary.merged(Summary.of_hole(hole.size))
  }

  @tree.set(edit memory[@tree_at..], chunk, summary)
}
