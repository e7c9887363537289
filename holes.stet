// Where a zone's holes are. This knows nothing of contents, so the same map serves a real zone and
// a ghost of one.
//
// A hole is a gap below `top`, the end of the highest block. Holes never touch each other or the
// top, since a release merges them. The map's memory has the holes' edges, and then the summary
// tree.
part copying, proofs/holes

import ./edges { Edges, Hole }
import ./policies { Policy }
import ./spans { Spans }
import ./summaries { HoleSize, Node, Run, Summary, Tree, Want, class_of, fanout }
import ./units {
  Chunk, Granules, Pages, chunk_end, chunk_of, chunk_start, granules_per_chunk, granules_per_page,
  tally,
}

// A request's own size class may have any number of holes that are just too small. Best fit moves
// on after this many, so that every search stays logarithmic.
const max_misfits = 8

fn whole_pages(hole: Hole) -> Size {
  max(hole.end() / granules_per_page - hole.start.ceil_div(granules_per_page), 0)
}

// Where a block was put. `steps` counts the tree nodes and holes that the search looked at.
pub data Placement { start: Granules, steps: Size }

// Each method takes the map's memory, which is `memory_size()` bytes that are zeros at first.
pub type HoleMap {
  pub readonly capacity: Granules,
  edges: Edges,
  tree: Tree,
  tree_at: Size,
  top: Granules = 0,
  rover: Granules = 0,    // The end of the last block that was placed, under any policy.
  empty_pages: Size = 0,  // The pages that are wholly inside a hole.
}
  claim @capacity == granules_per_chunk * @tree.chunks
    and @tree_at == @tree.chunks * edges.record_size
  claim @capacity % granules_per_page == 0 and @top <= @capacity
  claim @edges.holes.ends_below(@top) and @edges.holes.never_touch()
  claim @empty_pages == pages_inside(@edges.holes, @capacity / granules_per_page)

pub fn HoleMap.new(pages: Pages) -> HoleMap {
  claim result.capacity == pages * granules_per_page and result.is_new()

  chunks = pages * units.chunks_per_page
  HoleMap {
    capacity: pages * granules_per_page,
    edges: Edges.new(),
    tree: Tree.new(chunks),
    tree_at: chunks * edges.record_size,
  }
}

pub fn HoleMap.memory_size(self) -> Size { @tree_at + @tree.size }

// Returns the number of pages that hold part of a block.
pub fn HoleMap.footprint(self) -> Size {
  claim result == @used_pages(@pages())

  proof counts_each_page(self, @pages())
  @top.ceil_div(granules_per_page) - @empty_pages
}

// Finds room for a block. It goes at the bottom of a hole, or on the top if no hole is large
// enough. If it doesn't fit there either, nothing changes.
internal simd fn HoleMap.place(
  edit self,
  edit memory: [u8],
  policy: Policy,
  size: Granules,
) -> Placement? {
  require size >= 1
  proved require @is_sound(memory)
  claim @is_sound(memory) and @capacity == old @capacity
  claim never panics except [units.tally]
  claim if result is some(placed) {
    placed.start + size <= @capacity and @has_taken(old self, placed.start, size)
  } else {
    not @has_room_for(size) and identical(self, old self) and memory == old memory
  }

  if size > @tree.root.largest {
    proof only_the_top_has_room(self, memory, size)
    if size > @capacity - @top { return none }
    @top += size
    @rover = @top
    return Placement { start: @top - size, steps: 0 }
  }

  var steps: Size = 0
  hole = @choose(memory, policy, size, edit steps)
  @rover = hole.start + size

  rest = Hole { start: hole.start + size, size: hole.size - size }
  @erase(edit memory, hole)
  if rest.size > 0 {
    @write(edit memory, rest)
    if chunk_of(rest.start) != chunk_of(hole.start) { @announce(edit memory, rest) }
  }

  @summarize(edit memory, chunk_of(hole.start))
  proof is_sound_again(
    old self,
    old memory,
    self,
    memory,
    hole,
    none,
    if rest.size > 0 { some(rest) } else { none },
  )
  Placement { start: hole.start, steps }
}

// Gives back a block's room, or the end of it. The caller has to know that there's such a block.
internal simd fn HoleMap.release(edit self, edit memory: [u8], start: Granules, size: Granules) {
  require size >= 1, start + size <= @top
  proved require @is_sound(memory) and every at in start..start + size { @is_used(at) }
  claim @is_sound(memory) and @capacity == old @capacity
  claim never panics
  claim (old self).has_taken(self, start, size)

  proof edges.holes_never_touch(@edges, memory[..@tree_at], start - 1)
  proof edges.holes_never_touch(@edges, memory[..@tree_at], start + size)
  end = start + size
  below = @edges.hole_ending_at(memory[..@tree_at], start)
  if below is some(hole) { @erase(edit memory, hole) }
  bottom = below?.start else start

  if end == @top {
    @top = bottom
    if below is not none { @summarize(edit memory, chunk_of(bottom)) }
    proof is_sound_again(old self, old memory, self, memory, below, none, none)
    return
  }

  above = @edges.hole_starting_at(memory[..@tree_at], end)
  if above is some(hole) { @erase(edit memory, hole) }
  merged = Hole { start: bottom, size: end - bottom + (above?.size else 0) }
  @write(edit memory, merged)

  // The merged hole goes in first, so that summaries high in the tree don't dip and rise again.
  if below is none {
    @announce(edit memory, merged)
  } else {
    @summarize(edit memory, chunk_of(bottom))
  }

  if above is not none and (below is none or chunk_of(end) != chunk_of(bottom)) {
    @summarize(edit memory, chunk_of(end))
  }

  proof is_sound_again(old self, old memory, self, memory, below, above, merged)
}

// Some hole has to be large enough.
inline fn HoleMap.choose(
  self,
  memory: [u8],
  policy: Policy,
  size: Granules,
  edit steps: Size,
) -> Hole {
  proved require @is_sound(memory) and 1 <= size <= @tree.root.largest
  claim @has_hole(result) and result.size >= size

  proof no_hole_fills_a_zone(self, memory)
  preferred = match policy {
    :first_fit => none
    :next_fit => @lowest_from(memory, :at_least(size), @rover, edit steps)
    :best_fit => @snuggest(memory, size, edit steps)
    :worst_fit => some(@lowest(memory, :at_least(@tree.root.largest), edit steps))
  }

  preferred else @lowest(memory, :at_least(size), edit steps)
}

// Returns a hole of the smallest class that fits. It's none if the only holes that fit are in the
// request's own class, behind too many that don't.
inline fn HoleMap.snuggest(self, memory: [u8], size: Granules, edit steps: Size) -> Hole? {
  proved require @is_sound(memory)
  claim if result is some(hole) { @has_hole(hole) and hole.size >= size }

  class = class_of(size)
  classes = @tree.root.classes >> class
  if (classes & 1) != 0 {
    var hole = @lowest(memory, :in_class(class), edit steps)
    for _ in 1..max_misfits {
      if hole.size >= size { break }
      hole = @lowest_from(memory, :in_class(class), hole.end(), edit steps) else break
    }

    if hole.size >= size { return hole }
  }

  larger = classes >> 1
  if larger == 0 { return none }
  prove every other: HoleSize {
    if class_of(other) > class { other >= size }
  } by {
    summaries.classes_are_in_order(other, size)
  }

  @lowest(memory, :in_class(class + 1 + larger.trailing_zeros()), edit steps)
}

// Returns the lowest such hole that starts at or above `from`.
inline fn HoleMap.lowest_from(
  self,
  memory: [u8],
  want: Want,
  from: Granules,
  edit steps: Size,
) -> Hole? {
  proved require @is_sound(memory)
  claim if result is some(hole) { @has_hole(hole) and want.accepts(hole.size) }

  if from >= @top { return none }
  for hole in @edges.holes_in(memory[..@tree_at], chunk_of(from)) {
    if hole.start < from { continue }
    tally(edit steps)
    if want.accepts(hole.size) { return hole }
  }

  chunk = try @tree.next(memory[@tree_at..], want, chunk_of(from), edit steps)
  @lowest_in(memory, chunk, want, edit steps)
}

// Returns the lowest such hole, which the tree's root has to show that there is.
inline fn HoleMap.lowest(self, memory: [u8], want: Want, edit steps: Size) -> Hole {
  proved require @is_sound(memory) and @tree.root.offers(want)
  claim @has_hole(result) and want.accepts(result.size)

  @lowest_in(memory, @tree.first(memory[@tree_at..], want, edit steps), want, edit steps)
}

inline fn HoleMap.lowest_in(
  self,
  memory: [u8],
  chunk: Chunk,
  want: Want,
  edit steps: Size,
) -> Hole {
  proved require @is_sound(memory) and chunk < @tree.chunks and @leaf(memory, chunk).offers(want)
  claim @has_hole(result) and want.accepts(result.size)

  for hole in @edges.holes_in(memory[..@tree_at], chunk) {
    invariant every at in chunk_start(chunk).._rest.from {
      not starts_such_a_hole(@edges.holes, at, want)
    }

    tally(edit steps)
    if want.accepts(hole.size) { return hole }
  }

  prove describes(@leaf(memory, chunk), @edges.holes, chunk)
  panic("a summary promised a hole that its chunk doesn't have")
}

// `write` and `erase` leave the tree to the caller, who then calls `announce` or `summarize`.
inline fn HoleMap.write(edit self, edit memory: [u8], hole: Hole) {
  proved require @has_sound_parts(memory) and hole.size >= 1 and hole.start + hole.size < @top
  proved require @edges.holes.is_clear(hole.start - 1, hole.start + hole.size + 1)
  claim @has_sound_parts(memory) and memory[@tree_at..] == (old memory)[@tree_at..]
  claim identical(self, HoleMap { ..old self, edges: @edges, empty_pages: @empty_pages })
  claim @edges.holes.is_with(old @edges.holes, hole.start, hole.size)

  @edges.write(edit memory[..@tree_at], hole)
  proof adds_its_whole_pages(old @edges.holes, @edges.holes, hole, (old self).pages())
  @empty_pages += whole_pages(hole)
}

inline fn HoleMap.erase(edit self, edit memory: [u8], hole: Hole) {
  proved require @has_sound_parts(memory) and @has_hole(hole)
  claim @has_sound_parts(memory) and memory[@tree_at..] == (old memory)[@tree_at..]
  claim identical(self, HoleMap { ..old self, edges: @edges, empty_pages: @empty_pages })
  claim @edges.holes.is_without(old @edges.holes, hole.start, hole.size)

  @edges.erase(edit memory[..@tree_at], hole)
  proof adds_its_whole_pages(@edges.holes, old @edges.holes, hole, (old self).pages())
  @empty_pages -= whole_pages(hole)
}

// Tells the tree of a new hole.
inline fn HoleMap.announce(edit self, edit memory: [u8], hole: Hole) {
  spec chunk = hole.start / granules_per_chunk

  proved require @has_sound_parts(memory) and hole.size >= 1 and hole.start < @capacity
  claim @has_sound_parts(memory) and @only_changed_leaf(old self, old memory, memory, chunk)
  claim @leaf(memory, chunk)
    == (old self).leaf(old memory, chunk).merged(Summary.of_hole(hole.size))

  @tree.add(edit memory[@tree_at..], chunk_of(hole.start), Summary.of_hole(hole.size))
}

// Works out a chunk's summary again, after it has lost a hole.
inline fn HoleMap.summarize(edit self, edit memory: [u8], chunk: Chunk) {
  proved require @has_sound_parts(memory) and chunk < @tree.chunks
  claim @has_sound_parts(memory) and @only_changed_leaf(old self, old memory, memory, chunk)
  claim describes(@leaf(memory, chunk), @edges.holes, chunk)

  var summary = Summary {}
  for hole in @edges.holes_in(memory[..@tree_at], chunk) {
    invariant every want: Want {
      summary.offers(want)
        == any at in chunk_start(chunk).._rest.from { starts_such_a_hole(@edges.holes, at, want) }
    }

    prove every want: Want {
      want.accepts(hole.size) == starts_such_a_hole(@edges.holes, hole.start, want)
    }

    summary = summary.merged(Summary.of_hole(hole.size))
  }

  @tree.set(edit memory[@tree_at..], chunk, summary)
}

// Whether a granule is part of some block.
pub spec fn HoleMap.is_used(self, at: Int) -> Bool {
  opaque
  0 <= at < @top and not @edges.holes.covers(at)
}

pub spec fn HoleMap.pages(self) -> Int { @capacity / granules_per_page }

// The number of the first `pages` pages that hold part of a block.
pub spec fn HoleMap.used_pages(self, pages: Int) -> Int {
  claim 0 <= result <= max(pages, 0)

  if pages <= 0 { return 0 }
  @used_pages(pages - 1) + Int(not @is_free((pages - 1) * granules_per_page, granules_per_page))
}

pub spec fn HoleMap.has_room_for(self, size: Int) -> Bool {
  any start in 0..=@capacity - size { @is_free(start, size) }
}

pub spec fn HoleMap.is_free(self, start: Int, size: Int) -> Bool {
  opaque
  every at in start..start + size { not @is_used(at) }
}

// These granules were free in `before` and are used now, and no others have changed.
pub spec fn HoleMap.has_taken(self, before: HoleMap, start: Int, size: Int) -> Bool {
  every at: Int {
    if start <= at < start + size {
      @is_used(at) and not before.is_used(at)
    } else {
      @is_used(at) == before.is_used(at)
    }
  }
}

// The edges record the holes, and each chunk's summary tells of just the holes that start in it.
pub spec fn HoleMap.is_sound(self, memory: [u8]) -> Bool {
  opaque
  @has_sound_parts(memory)
    and every chunk in 0..@tree.chunks { describes(@leaf(memory, chunk), @edges.holes, chunk) }
}

// What `place` and `release` would leave of a copy of a map. These are only for claims, which use
// them to say that two maps that were alike have taken the same request.
pub data Outcome { map: HoleMap, memory: List<u8>, start: Granules? }

internal fn HoleMap.after_place(self, memory: [u8], policy: Policy, size: Granules) -> Outcome? {
  proved require @is_sound(memory)

  var map = copy self, bytes = copy memory
  start = map.place(edit bytes, policy, size)?.start
  Outcome { map, memory: bytes, start }
}

internal fn HoleMap.after_release(self, memory: [u8], start: Granules, size: Granules) -> Outcome? {
  proved require @is_sound(memory) and every at in start..start + size { @is_used(at) }

  var map = copy self, bytes = copy memory
  map.release(edit bytes, start, size)
  Outcome { map, memory: bytes, start }
}

pub spec fn Outcome.is_left_in(self, map: HoleMap, memory: [u8]) -> Bool {
  identical(@map, map) and @memory == memory
}
