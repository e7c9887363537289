// A tree that finds the lowest chunk with a suitable hole, without looking at the other chunks.
//
// Its shape depends only on the number of chunks, so it fits in a fixed slice of memory, and is all
// zeros when there are no holes. A node has 16 children, and stores their largest holes side by
// side and then their size classes, so that a few vector instructions test them all.
part runs, proofs/summaries

import ./units { Chunk, Granules, tally }

pub const fanout = 16
const classes_at = 4 * fanout
const node_size = 12 * fanout
const max_depth = 7  // This is enough for the 2^25 chunks of the largest zone.

// An entry's position on its level. Level 0's entries are the chunks, and each node has an entry on
// the level above, at the node's own position.
type Entry = Int where 0 <= it <= units.max_chunks
pub type Node = Entry

pub type Class = Int where 0 <= it < 64

// Each size below 32 granules has its own class. After that there are four for each doubling, and
// everything from 128 KiB up shares the last.
pub fn class_of(size: Granules) -> Class {
  require size >= 1

  if size < 32 { return size - 1 }
  shift = size.bit_width() - 3
  min(15 + 4 * shift + (size >> shift), 63)
}

// Describes a set of holes. `classes` has a bit for each class that one of them is in.
pub data Summary { largest: u32 = 0, classes: u64 = 0 }

pub fn Summary.of_hole(size: Granules) -> Summary {
  require size >= 1
  claim every want: Want { result.offers(want) == want.accepts(size) }

  Summary { largest: u32(size), classes: u64(1) << class_of(size) }
}

pub fn Summary.merged(self, other: Summary) -> Summary {
  claim every want: Want { result.offers(want) == (@offers(want) or other.offers(want)) }

  Summary { largest: max(@largest, other.largest), classes: @classes | other.classes }
}

// The kind of hole that a search is for.
pub type Want = at_least(HoleSize) | in_class(Class)
pub type HoleSize = Granules where it >= 1
pub const any_hole = Want.at_least(1)

pub inline fn Want.accepts(self, size: Granules) -> Bool {
  match self {
    :at_least(least) => size >= least
    :in_class(class) => class_of(size) == class
  }
}

// Whether a summary says that there's such a hole.
pub spec fn Summary.offers(self, want: Want) -> Bool {
  opaque
  match want {
    :at_least(least) => @largest >= least
    :in_class(class) => has_bit(@classes, class)
  }
}

// Level 0 has an entry for each chunk, and the last level is a single node.
pub type Tree {
  pub readonly chunks: Chunk,
  level_at: [u32; max_depth],
  depth: Int,
  pub readonly size: Size,
  pub readonly root: Summary = Summary {},
} where 1 <= depth <= max_depth
  claim @chunks >= 1 and is_depth(@chunks, @depth) and @size == level_start(@chunks, @depth)
  claim every level in 0..max_depth {
    @level_at[level] == if level < @depth { level_start(@chunks, level) } else { 0 }
  }

// The tree's memory is `size` bytes, which have to be zeros at first.
pub fn Tree.new(chunks: Chunk) -> Tree {
  require chunks >= 1
  claim result.chunks == chunks and result.root == Summary {}

  var level_at = [u32(0); max_depth], depth = 0, size = 0, entries: Int = chunks
  loop {
    decreases max_depth - depth

    level_at[depth] = u32(size)
    depth += 1
    entries = entries.ceil_div(fanout)
    size += entries * node_size
    if entries <= 1 { return Tree { chunks, level_at, depth, size } }
  }
}

// Returns the summary of the chunks in one node of level 0.
internal inline fn Tree.summary_of(self, memory: [u8], node: Node) -> Summary {
  proved require @is_sound(memory) and node * fanout < @chunks
  claim every want: Want {
    result.offers(want) == any chunk in node * fanout..min(node * fanout + fanout, @chunks) {
      @leaf(memory, chunk).offers(want)
    }
  }

  prove sums_up(@stored(memory, 1, node), @chunks, memory, 0, node)
  if @depth == 1 { return @root }
  proof reads_its_node(self, memory, 1, node)
  at = @node_at(1, node)
  child(memory[at..at + node_size], node)
}

// Returns the position of the node that holds an entry.
inline fn Tree.node_at(self, level: Int, entry: Entry) -> Size {
  Int(@level_at[level]) + entry / fanout * node_size
}

// Replaces a chunk's summary.
internal inline fn Tree.set(edit self, edit memory: [u8], chunk: Chunk, summary: Summary) {
  proved require @is_sound(memory) and chunk < @chunks
  claim @is_sound(memory) and @chunks == old @chunks
  claim has_new_leaf(@chunks, old memory, memory, chunk, summary)

  var entry: Entry = chunk, latest = summary
  for level in 0..@depth {
    invariant if level == 0 {
      memory == old memory and entry == chunk and latest == summary
    } else {
      has_new_leaf(@chunks, old memory, memory, chunk, summary)
    }

    spec before = memory
    spec written = latest
    proof reads_its_node(self, memory, level, entry)
    at = @node_at(level, entry)
    edit node = memory[at..at + node_size]
    if child(node, entry) == latest { return }
    set_child(edit node, entry, latest)
    latest = all_children(node)
    proof writes_one_entry(self, before, memory, level, entry, written)
    proof sums_up_its_node(self, memory, level, entry)
    proof moves_up(self, before, memory, level, entry, written, latest)
    entry /= fanout
  }

  @root = latest
}

// Adds to a chunk's summary. This is quicker than `set`, since no sibling has to be read.
internal inline fn Tree.add(edit self, edit memory: [u8], chunk: Chunk, summary: Summary) {
  spec merged = (old self).leaf(old memory, chunk).merged(summary)

  proved require @is_sound(memory) and chunk < @chunks
  claim @is_sound(memory) and @chunks == old @chunks
  claim has_new_leaf(@chunks, old memory, memory, chunk, merged)

  var entry: Entry = chunk
  for level in 0..@depth {
    invariant if level == 0 {
      memory == old memory and entry == chunk
    } else {
      has_new_leaf(@chunks, old memory, memory, chunk, merged)
    }

    spec earlier = memory
    proof reads_its_node(self, memory, level, entry)
    at = @node_at(level, entry)
    edit node = memory[at..at + node_size]
    before = child(node, entry)
    if before.merged(summary) == before { return }
    set_child(edit node, entry, before.merged(summary))
    proof writes_one_entry(self, earlier, memory, level, entry, before.merged(summary))
    proof merges_up(self, earlier, memory, level, entry, summary)
    entry /= fanout
  }

  @root = @root.merged(summary)
}

// Returns the lowest chunk that has such a hole, which the root has to show that there is. Each
// node that's read adds one to `steps`.
internal inline fn Tree.first(self, memory: [u8], want: Want, edit steps: Size) -> Chunk {
  proved require @is_sound(memory) and @root.offers(want)
  claim result < @chunks and @leaf(memory, result).offers(want)

  @descend(memory, want, @depth, 0, edit steps)
}

// Returns the lowest chunk above `chunk` that has such a hole.
internal inline fn Tree.next(
  self,
  memory: [u8],
  want: Want,
  chunk: Chunk,
  edit steps: Size,
) -> Chunk? {
  proved require @is_sound(memory) and chunk < @chunks
  claim if result is some(found) { found < @chunks and @leaf(memory, found).offers(want) }

  var entry: Entry = chunk
  for level in 0..@depth {
    invariant entry < entries_at(@chunks, level)

    tally(edit steps)
    later = matches(memory, @node_at(level, entry), want) >> (entry % fanout + 1)
    if later != 0 {
      spec found = entry + 1 + later.trailing_zeros()
      proof { prove entry_of(@chunks, memory, level, found).offers(want) }

      return @descend(memory, want, level, entry + 1 + later.trailing_zeros(), edit steps)
    }

    entry /= fanout
  }

  none
}

// Follows the first matching child down from an entry of level `from`.
inline fn Tree.descend(
  self,
  memory: [u8],
  want: Want,
  from: Int,
  start: Entry,
  edit steps: Size,
) -> Chunk {
  proved require @is_sound(memory) and 0 <= from <= @depth
  proved require start < entries_at(@chunks, from) and @stored(memory, from, start).offers(want)
  claim result < @chunks and @leaf(memory, result).offers(want)

  var entry = start
  for level in reverse 0..from {
    invariant entry < entries_at(@chunks, level) and @stored(memory, level, entry).offers(want)

    proof reads_its_node(self, memory, level, entry * fanout)
    found = matches(memory, @node_at(level, entry * fanout), want)
    if found == 0 {
      panic("a summary promised a hole that none of its children has")
    }

    prove has_bit32(found, found.trailing_zeros())
    entry = entry * fanout + found.trailing_zeros()
    proof only_used_entries_offer(self, memory, level, entry, want)
  }

  tally(edit steps, from)
  entry
}

// Returns a bit for each child of the node at `at` that has such a hole.
inline fn matches(memory: [u8], at: Size, want: Want) -> u32 {
  require at + node_size <= memory.size
  claim every k in 0..32 {
    has_bit32(result, k) == (k < fanout and child_of(memory[at..at + node_size], k).offers(want))
  }

  node = memory[at..at + node_size]
  var found: u32 = 0
  match want {
    :at_least(size) => for k in 0..fanout {
      found |= if node.load_le32(4 * k) >= u32(size) { u32(1) << k } else { 0 }
    }
    :in_class(class) => for k in 0..fanout {
      found |= if (node.load_le64(classes_at + 8 * k) & (u64(1) << class)) != 0 {
        u32(1) << k
      } else {
        0
      }
    }
  }

  found
}

inline fn all_children(node: [u8]) -> Summary {
  require node.size == node_size
  claim every want: Want {
    result.offers(want) == any k in 0..fanout { child_of(node, k).offers(want) }
  }

  var largest: u32 = 0, classes: u64 = 0
  for k in 0..fanout { largest = max(largest, node.load_le32(4 * k)) }
  for k in 0..fanout { classes |= node.load_le64(classes_at + 8 * k) }
  Summary { largest, classes }
}

inline fn child(node: [u8], entry: Entry) -> Summary {
  require node.size == node_size
  claim result == child_of(node, entry % fanout)

  k = entry % fanout
  Summary { largest: node.load_le32(4 * k), classes: node.load_le64(classes_at + 8 * k) }
}

inline fn set_child(edit node: [u8], entry: Entry, summary: Summary) {
  require node.size == node_size
  claim every k in 0..fanout {
    child_of(node, k) == if k == entry % fanout { summary } else { child_of(old node, k) }
  }

  k = entry % fanout
  node.store_le32(4 * k, summary.largest)
  node.store_le64(classes_at + 8 * k, summary.classes)
}

// Each entry above level 0 offers just what its children do, and so does the root.
pub spec fn Tree.is_sound(self, memory: [u8]) -> Bool {
  opaque
  @awaits(memory, 0, 0, Summary {})
}

// A chunk's summary.
pub spec fn Tree.leaf(self, memory: [u8], chunk: Int) -> Summary {
  entry_of(@chunks, memory, 0, chunk)
}

// A chunk whose summary has no largest hole has no classes either.
pub spec fn Tree.has_real_leaves(self, memory: [u8]) -> Bool {
  every chunk in 0..@chunks {
    @leaf(memory, chunk).offers(any_hole) or @leaf(memory, chunk) == Summary {}
  }
}

pub spec fn has_new_leaf(
  chunks: Int,
  before: [u8],
  after: [u8],
  chunk: Int,
  summary: Summary,
) -> Bool {
  every other in 0..chunks {
    entry_of(chunks, after, 0, other)
      == if other == chunk { summary } else { entry_of(chunks, before, 0, other) }
  }
}
