// How the proofs read the records of edges, and the lemmas about that.
part of edges

spec fn chunks_in(memory: [u8]) -> Int { memory.size / record_size }

spec fn edges_in(memory: [u8], chunk: Int) -> u64 {
  opaque
  if 0 <= chunk < chunks_in(memory) { memory.load_le64(chunk * record_size) } else { 0 }
}

spec fn tag_in(memory: [u8], chunk: Int) -> Int {
  opaque
  if 0 <= chunk < chunks_in(memory) {
    Int(memory.load_le32(chunk * record_size + tag_at))
  } else {
    0
  }
}

spec fn is_edge(memory: [u8], at: Int) -> Bool {
  opaque
  has_bit(edges_in(memory, at / granules_per_chunk), at % granules_per_chunk)
}

spec fn is_tagged_by(hole: Span, chunk: Int) -> Bool {
  hole.start / granules_per_chunk < hole.end() / granules_per_chunk
    and (chunk == hole.start / granules_per_chunk + 1 or chunk == hole.end() / granules_per_chunk)
}

// Whether a word has just the edges of a chunk that are at or above `from`.
spec fn has_edges_from(word: u64, memory: [u8], chunk: Int, from: Int) -> Bool {
  every k in 0..granules_per_chunk {
    has_bit(word, k) == (chunk_start(chunk) + k >= from and is_edge(memory, chunk_start(chunk) + k))
  }
}

// Where a walk through a chunk goes on from, once it has passed any hole that covers `at`.
spec fn past_hole(holes: Spans, chunk: Int, at: Int) -> Int {
  if holes.covering(at) is some(hole) { min(hole.end() + 1, chunk_end(chunk)) } else { at + 1 }
}

proof fn lowest_bit(word: u64) {
  claim if word == 0 {
    without_lowest_bit(word) == 0 and every k in 0..64 { not has_bit(word, k) }
  } else {
    has_bit(word, word.trailing_zeros())
      and every k in 0..word.trailing_zeros() { not has_bit(word, k) }
  }

  claim every k in 0..64 {
    has_bit(without_lowest_bit(word), k) == (has_bit(word, k) and k != word.trailing_zeros())
  }
}

// A hole has an edge at each end, and none between. Its tags have its size.
proof fn edges_of_a_hole(edges: Edges, memory: [u8], at: Int) {
  require edges.is_sound(memory)
  claim if edges.holes.covering(at) is some(hole) {
    hole.end() < span_of(memory)
      and not edges.holes.covers(hole.start - 1)
      and not edges.holes.covers(hole.end())
      and is_edge(memory, hole.start)
      and is_edge(memory, hole.end())
      and (every inside in hole.start + 1..hole.end() { not is_edge(memory, inside) })
      and (hole.start / granules_per_chunk == hole.end() / granules_per_chunk
        or tag_in(memory, hole.start / granules_per_chunk + 1) == hole.size
          and tag_in(memory, hole.end() / granules_per_chunk) == hole.size)
  }

  if edges.holes.covering(at) is some(hole) {
    prove edges.holes.covering(hole.start) == hole and edges.holes.covering(hole.end() - 1) == hole
    prove not edges.holes.covers(hole.start - 1) and not edges.holes.covers(hole.end())
  }
}

// `lower` has the edges below `end`. The last of them starts the hole, or else it came from below.
proof fn last_edge_starts_the_hole(edges: Edges, memory: [u8], end: Granules, lower: u64) {
  require edges.is_sound(memory) and edges.holes.covers(end - 1) and not edges.holes.covers(end)
  require lower == edges_in(memory, end / granules_per_chunk) & (bit_of(end) - 1)
  claim edges.holes.covering(end - 1) is some(hole)
    and hole.end() == end
    and hole.size
      == if lower == 0 {
        tag_in(memory, end / granules_per_chunk)
      } else {
        end % granules_per_chunk + 1 - lower.bit_width()
      }

  edges_of_a_hole(edges, memory, end - 1)
  base = chunk_start(end / granules_per_chunk)
  prove every k in 0..granules_per_chunk {
    has_bit(lower, k)
      == (k < end % granules_per_chunk and has_bit(edges_in(memory, end / granules_per_chunk), k))
  }

  prove every k in 0..granules_per_chunk {
    has_bit(lower, k) == (k < end % granules_per_chunk and is_edge(memory, base + k))
  }

  if lower != 0 { prove has_bit(lower, lower.bit_width() - 1) }
  prove every k in lower.bit_width()..granules_per_chunk { not has_bit(lower, k) }
}

// `upper` has the edges from `start` up. The second of them ends the hole, or else it runs on.
proof fn next_edge_ends_the_hole(edges: Edges, memory: [u8], start: Granules, upper: u64) {
  require edges.is_sound(memory) and edges.holes.covers(start) and not edges.holes.covers(start - 1)
  require upper == edges_in(memory, start / granules_per_chunk) >> (start % granules_per_chunk)
    and upper & 1 == 1
  claim edges.holes.covering(start) is some(hole)
    and hole.start == start
    and hole.size
      == if upper == 1 {
        tag_in(memory, start / granules_per_chunk + 1)
      } else {
        (upper - 1).trailing_zeros()
      }

  edges_of_a_hole(edges, memory, start)
  rest = u64(upper - 1)
  prove every k in 0..granules_per_chunk {
    has_bit(rest, k)
      == (k >= 1
        and has_bit(edges_in(memory, start / granules_per_chunk), start % granules_per_chunk + k))
  }

  prove every k in 0..granules_per_chunk {
    has_bit(rest, k)
      == (1 <= k < granules_per_chunk - start % granules_per_chunk and is_edge(memory, start + k))
  }
}

proof fn skips_an_earlier_hole(edges: Edges, memory: [u8], chunk: Int, word: u64) {
  spec all = edges_in(memory, chunk)
  spec from = past_hole(edges.holes, chunk, chunk_start(chunk) - 1)

  require edges.is_sound(memory) and 0 <= chunk < chunks_in(memory)
  require word == if tag_in(memory, chunk) != 0 { without_lowest_bit(all) } else { all }

  claim has_edges_from(word, memory, chunk, from)
  claim from == chunk_end(chunk) or not edges.holes.covers(from - 1)
  claim every at in chunk_start(chunk)..from { not edges.holes.starts_at(at) }

  prove has_edges_from(all, memory, chunk, chunk_start(chunk))
  edges_of_a_hole(edges, memory, chunk_start(chunk) - 1)
  lowest_bit(all)
}

proof fn gap_has_no_holes(edges: Edges, memory: [u8], from: Int, to: Int) {
  require edges.is_sound(memory) and 0 <= from <= to <= span_of(memory)
  require not edges.holes.covers(from - 1) and every at in from..to { not is_edge(memory, at) }
  claim edges.holes.is_clear(from - 1, to)

  prove every at in from..to { not edges.holes.covers(at) } by {
    edges_of_a_hole(edges, memory, at)
  }
}

// The first edge that's left starts the next hole. The second ends it, or else it runs on.
proof fn takes_two_edges(edges: Edges, memory: [u8], chunk: Int, from: Int, word: u64) {
  spec base = chunk_start(chunk)
  spec start = base + word.trailing_zeros()
  spec rest = without_lowest_bit(word)
  spec next = past_hole(edges.holes, chunk, start)

  require edges.is_sound(memory)
    and 0 <= chunk < chunks_in(memory)
    and base <= from <= chunk_end(chunk)
  require has_edges_from(word, memory, chunk, from)
  require from == chunk_end(chunk) or not edges.holes.covers(from - 1)

  claim from <= start and edges.holes.is_clear(from, start)
  claim if word != 0 {
    edges.holes.has(
      start,
      if rest == 0 {
        tag_in(memory, chunk + 1)
      } else {
        rest.trailing_zeros() - word.trailing_zeros()
      },
    )
      and has_edges_from(without_lowest_bit(rest), memory, chunk, next)
      and (next == chunk_end(chunk) or not edges.holes.covers(next - 1))
  }

  lowest_bit(word)
  lowest_bit(rest)

  if from < chunk_end(chunk) { gap_has_no_holes(edges, memory, from, start) }
  if word != 0 {
    prove is_edge(memory, start) and not edges.holes.covers(start - 1)
    prove edges.holes.starts_at(start)
    edges_of_a_hole(edges, memory, start)
    prove has_edges_from(rest, memory, chunk, start + 1)
  }
}

// Whether the hole that starts at `start` may have an edge or a tag in this chunk's record.
pub spec fn marks(holes: Spans, start: Int, chunk: Int) -> Bool {
  opaque
  holes.starts_at(start)
    and (chunk == start / granules_per_chunk
      or chunk == start / granules_per_chunk + 1
      or chunk == (start + holes.size_at(start)) / granules_per_chunk)
}

pub proof fn unmarked_records_are_zeros(edges: Edges, memory: [u8], i: Int) {
  spec chunk = i / record_size

  require edges.is_sound(memory) and memory.size % record_size == 0 and 0 <= i < memory.size

  claim memory[i] == 0 or any start in 0..span_of(memory) { marks(edges.holes, start, chunk) }

  word = edges_in(memory, chunk)
  at = chunk_start(chunk) + word.trailing_zeros()
  if word != 0 {
    prove is_edge(memory, at)
    if edges.holes.covering(at) is some(hole) {
      prove marks(edges.holes, hole.start, chunk)
    } else if edges.holes.covering(at - 1) is some(hole) {
      prove marks(edges.holes, hole.start, chunk)
    }
  } else if tag_in(memory, chunk) != 0 {
    if edges.holes.covering(chunk_start(chunk) - 1) is some(hole) {
      prove marks(edges.holes, hole.start, chunk)
    }
  }
}

pub proof fn zeros_are_sound(edges: Edges, memory: [u8]) {
  require every byte in memory { byte == 0 }
  require every at: Int { not edges.holes.covers(at) }
  claim edges.is_sound(memory)
}

pub proof fn holes_never_touch(edges: Edges, memory: [u8], at: Int) {
  require edges.is_sound(memory)
  claim if edges.holes.covering(at) is some(hole) {
    not edges.holes.covers(hole.start - 1) and not edges.holes.covers(hole.end())
  }

  edges_of_a_hole(edges, memory, at)
}
