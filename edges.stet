// Where a zone's holes start and end. Each chunk has a record, with:
// - 64 edge bits, one of which is set where a hole starts or ends.
// - A tag. If a hole crosses from one chunk to another, its size is the tag of the chunk after its
//   start, and of the chunk that has its end. Every other tag is 0.
//
// So an edit writes the same few words however large the hole is.
part proofs/edges

import ./spans { Span, Spans }
import ./units {
  Chunk, Granules, bit_of, chunk_end, chunk_of, chunk_start, granules_per_chunk, place_in_chunk,
}

const tag_at = 8
pub const record_size = 12

pub data Hole { start: Granules, size: Granules }

pub fn Hole.end(self) -> Granules { @start + @size }

// Each method takes the records, which are zeros at first.
pub type Edges { pub readonly holes: Spans }

pub fn Edges.new() -> Edges {
  claim every at: Int { not result.holes.covers(at) }

  Edges { holes: Spans.new() }
}

internal inline fn Edges.write(edit self, edit memory: [u8], hole: Hole) {
  proved require @is_sound(memory) and hole.size >= 1 and hole.start + hole.size < span_of(memory)
  proved require @holes.is_clear(hole.start - 1, hole.start + hole.size + 1)
  proved require hole.start + hole.size <= units.max_granules
  claim @is_sound(memory) and @holes.is_with(old @holes, hole.start, hole.size)

  mark(edit memory, hole, u32(hole.size))
  @holes.add(hole.start, hole.size)
}

internal inline fn Edges.erase(edit self, edit memory: [u8], hole: Hole) {
  proved require @is_sound(memory) and @holes.has(hole.start, hole.size)
  claim @is_sound(memory) and @holes.is_without(old @holes, hole.start, hole.size)

  mark(edit memory, hole, 0)
  @holes.remove(hole.start, hole.size)
}

// `end` is where a block starts, so an edge there can only be a hole's end.
internal inline fn Edges.hole_ending_at(self, memory: [u8], end: Granules) -> Hole? {
  proved require @is_sound(memory) and end < span_of(memory) and not @holes.covers(end)
  claim if result is some(hole) {
    @holes.has(hole.start, hole.size) and hole.start + hole.size == end
  } else {
    not @holes.covers(end - 1)
  }

  edges = edges_of(memory, chunk_of(end))
  prove is_edge(memory, end) == @holes.covers(end - 1)
  if (edges & bit_of(end)) == 0 { return none }
  lower = edges & (bit_of(end) - 1)
  proof last_edge_starts_the_hole(self, memory, end, lower)
  size = if lower == 0 {
    tag_of(memory, chunk_of(end))
  } else {
    place_in_chunk(end) + 1 - lower.bit_width()
  }

  Hole { start: end - size, size }
}

// `start` is where a block ends, so an edge there can only be a hole's start.
internal inline fn Edges.hole_starting_at(self, memory: [u8], start: Granules) -> Hole? {
  proved require @is_sound(memory) and start < span_of(memory) and not @holes.covers(start - 1)
  claim if result is some(hole) {
    @holes.has(hole.start, hole.size) and hole.start == start
  } else {
    not @holes.covers(start)
  }

  edges = edges_of(memory, chunk_of(start)) >> place_in_chunk(start)
  if (edges & 1) == 0 { return none }
  proof next_edge_ends_the_hole(self, memory, start, edges)
  size = if edges == 1 { tag_of(memory, chunk_of(start) + 1) } else { (edges - 1).trailing_zeros() }
  Hole { start, size }
}

// The holes that start in one chunk, lowest first. Those that start below `from` have been
// returned.
pub type ChunkHoles {
  memory: [u8],
  pub readonly chunk: Chunk,
  edges: u64,
  pub readonly source: Edges,
  pub readonly from: ProofOnly<Int>,
}
  claim @source.is_sound(@memory) and @chunk < chunks_in(@memory)
  claim chunk_start(@chunk) <= @from <= chunk_end(@chunk)
    and has_edges_from(@edges, @memory, @chunk, @from)
  claim @from == chunk_end(@chunk) or not @source.holes.covers(@from - 1)

internal inline fn Edges.holes_in(self, memory: [u8], chunk: Chunk) -> ChunkHoles {
  proved require @is_sound(memory) and chunk_start(chunk) < span_of(memory)
  claim identical(result.source, self) and result.chunk == chunk
  claim every at in chunk_start(chunk)..result.from { not @holes.starts_at(at) }

  var edges = edges_of(memory, chunk)

  // If the chunk has a tag, its first edge ends a hole that started in an earlier one.
  if tag_of(memory, chunk) != 0 { edges = without_lowest_bit(edges) }
  proof skips_an_earlier_hole(self, memory, chunk, edges)
  ChunkHoles {
    memory,
    chunk,
    edges,
    source: self,
    from: proof_only(past_hole(@holes, chunk, chunk_start(chunk) - 1)),
  }
}

pub ChunkHoles is Iterator {
  inline fn next(edit self) -> Hole? {
    claim identical(@source, old @source) and @chunk == old @chunk
    claim if result is some(hole) {
      @source.holes.has(hole.start, hole.size)
        and old @from <= hole.start < @from
        and every at in old @from..@from { at == hole.start or not @source.holes.starts_at(at) }
    } else {
      @from == old @from
        and every at in @from..chunk_end(@chunk) { not @source.holes.starts_at(at) }
    }

    proof takes_two_edges(@source, @memory, @chunk, @from, @edges)
    if @edges == 0 { return none }
    low = @edges.trailing_zeros()
    @edges = without_lowest_bit(@edges)
    size = if @edges == 0 { tag_of(@memory, @chunk + 1) } else { @edges.trailing_zeros() - low }
    @edges = without_lowest_bit(@edges)
    @from = proof_only(past_hole(@source.holes, @chunk, chunk_start(@chunk) + low))
    Hole { start: @chunk * granules_per_chunk + low, size }
  }
}

// Flips a hole's two edges, and sets its tags if it has any.
inline fn mark(edit memory: [u8], hole: Hole, tag: u32) {
  spec end = hole.start + hole.size

  proved require hole.size >= 1 and end < span_of(memory)
  claim every at in 0..span_of(memory) {
    is_edge(memory, at) == (is_edge(old memory, at) != (at == hole.start or at == end))
  }

  claim every chunk in 0..chunks_in(memory) {
    tag_in(memory, chunk)
      == if is_tagged_by(Span { start: hole.start, size: hole.size }, chunk) {
        Int(tag)
      } else {
        tag_in(old memory, chunk)
      }
  }

  first = chunk_of(hole.start)
  last = chunk_of(hole.end())
  flip(edit memory, hole.start)
  flip(edit memory, hole.end())
  if first != last {
    set_tag(edit memory, first + 1, tag)
    set_tag(edit memory, last, tag)
  }
}

inline fn flip(edit memory: [u8], position: Granules) {
  proved require position < span_of(memory)
  claim every at in 0..span_of(memory) {
    is_edge(memory, at) == (is_edge(old memory, at) != (at == position))
  }

  claim every chunk in 0..chunks_in(memory) { tag_in(memory, chunk) == tag_in(old memory, chunk) }

  chunk = chunk_of(position)
  memory.store_le64(chunk * record_size, edges_of(memory, chunk) ^ bit_of(position))
  prove every other in 0..chunks_in(memory) {
    was = edges_in(old memory, other)
    edges_in(memory, other) == if other == chunk { was ^ bit_of(position) } else { was }
  }
}

inline fn set_tag(edit memory: [u8], chunk: Chunk, tag: u32) {
  proved require chunk < chunks_in(memory)
  claim every at in 0..span_of(memory) { is_edge(memory, at) == is_edge(old memory, at) }
  claim every other in 0..chunks_in(memory) {
    tag_in(memory, other) == if other == chunk { Int(tag) } else { tag_in(old memory, other) }
  }

  memory.store_le32(chunk * record_size + tag_at, tag)
}

inline fn edges_of(memory: [u8], chunk: Chunk) -> u64 {
  claim if chunk < chunks_in(memory) { result == edges_in(memory, chunk) }

  memory.load_le64(chunk * record_size)
}

inline fn tag_of(memory: [u8], chunk: Chunk) -> Granules {
  claim result == tag_in(memory, chunk)

  Int(memory.load_le32(chunk * record_size + tag_at))
}

inline fn without_lowest_bit(word: u64) -> u64 { word & (word -% 1) }

// The memory records exactly these holes, which don't touch each other or the zone's end.
pub spec fn Edges.is_sound(self, memory: [u8]) -> Bool {
  opaque
  @holes.ends_below(span_of(memory))
    and @holes.never_touch()
    and (every at in 0..span_of(memory) {
      is_edge(memory, at) == (@holes.covers(at - 1) != @holes.covers(at))
    })
    and every chunk in 0..chunks_in(memory) {
      tag_in(memory, chunk)
        == if @holes.covering(chunk_start(chunk) - 1) is some(hole) and is_tagged_by(hole, chunk) {
          hole.size
        } else {
          0
        }
    }
}

// The number of granules that the records cover.
pub spec fn span_of(memory: [u8]) -> Int { granules_per_chunk * chunks_in(memory) }
