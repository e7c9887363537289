// A tree that finds the lowest chunk with a suitable hole, without looking at the other chunks.
//
// Its shape depends only on the number of chunks, so it fits in a fixed slice of memory, and is all
// zeros when there are no holes. A node has 16 children, and stores their largest holes side by
// side and then their size classes, so that a few vector instructions test them all.
import ./units { Chunk, Granules }

const fanout = 16
const classes_at = 4 * fanout
const node_size = 12 * fanout
const max_depth = 7  // This is enough for the 2^25 chunks of the largest zone.

pub type Class = Int where 0 <= it < 64

// Each size below 32 granules has its own class. After that there are four for each doubling, and
// everything from 128 KiB up shares the last.
pub fn class_of(size: Granules) -> Class {
  require size >= 1

  if size < 32 { return size - 1 }
  shift = size.bit_width() - 3
  min(15 + 4 * shift + (size >> shift), 63)
}

// Describes a set of holes. `classes` has a bit for each class that one of them is in.
pub data Summary { largest: u32 = 0, classes: u64 = 0 }

pub fn Summary.of_hole(size: Granules) -> Summary {
  Summary { largest: u32(size), classes: u64(1) << class_of(size) }
}

pub fn Summary.merged(self, other: Summary) -> Summary {
  Summary { largest: max(@largest, other.largest), classes: @classes | other.classes }
}

// The kind of hole that a search is for.
pub type Want = at_least(Granules) | in_class(Class)

pub inline fn Want.accepts(self, size: Granules) -> Bool {
  match self {
    :at_least(least) => size >= least
    :in_class(class) => class_of(size) == class
  }
}

// Level 0 has an entry for each chunk, and the last level is a single node.
pub type Tree {
  level_at: [u32; max_depth],
  depth: Int,
  pub readonly size: Size,
  pub readonly root: Summary = Summary {},
} where 1 <= depth <= max_depth

// The tree's memory is `size` bytes, which have to be zeros at first.
pub fn Tree.new(chunks: Chunk) -> Tree {
  var level_at = [u32(0); max_depth], depth = 0, size = 0, entries: Int = chunks
  loop {
    decreases max_depth - depth

    level_at[depth] = u32(size)
    depth += 1
    entries = entries.ceil_div(fanout)
    size += entries * node_size
    if entries <= 1 { return Tree { level_at, depth, size } }
  }
}

// Becomes a copy of a tree of the same shape. Neither may have a hole past the first `chunks`.
pub fn Tree.copy_from(
  edit self,
  edit memory: [u8],
  source: Tree,
  source_memory: [u8],
  chunks: Chunk,
) {
  var entries: Int = chunks
  for level in 0..@depth {
    entries = entries.ceil_div(fanout)
    at = @node_at(level, 0)
    end = at + entries * node_size
    memory[at..end].copy_from(source_memory[at..end])
  }

  @root = source.root
}

// Returns the position of the node that holds an entry.
inline fn Tree.node_at(self, level: Int, entry: Chunk) -> Size {
  Int(@level_at[level]) + entry / fanout * node_size
}

// Replaces a chunk's summary.
pub inline fn Tree.set(edit self, edit memory: [u8], chunk: Chunk, summary: Summary) {
  var entry = chunk, latest = summary
  for level in 0..@depth {
    at = @node_at(level, entry)
    edit node = memory[at..at + node_size]
    if child(node, entry) == latest { return }
    set_child(edit node, entry, latest)
    latest = all_children(node)
    entry /= fanout
  }

  @root = latest
}

// Adds to a chunk's summary. This is quicker than `set`, since no sibling has to be read.
pub inline fn Tree.add(edit self, edit memory: [u8], chunk: Chunk, summary: Summary) {
  var entry = chunk
  for level in 0..@depth {
    at = @node_at(level, entry)
    edit node = memory[at..at + node_size]
    before = child(node, entry)
    if before.merged(summary) == before { return }
    set_child(edit node, entry, before.merged(summary))
    entry /= fanout
  }

  @root = @root.merged(summary)
}

// Returns the lowest chunk that has such a hole, which the root has to show that there is. Each
// node that's read adds one to `steps`.
pub inline fn Tree.first(self, memory: [u8], want: Want, edit steps: Size) -> Chunk {
  @descend(memory, want, @depth, 0, edit steps)
}

// Returns the lowest chunk above `chunk` that has such a hole.
pub inline fn Tree.next(self, memory: [u8], want: Want, chunk: Chunk, edit steps: Size) -> Chunk? {
  var entry = chunk
  for level in 0..@depth {
    steps += 1
    later = matches(memory, @node_at(level, entry), want) >> (entry % fanout + 1)
    if later != 0 {
      return @descend(memory, want, level, entry + 1 + later.trailing_zeros(), edit steps)
    }

    entry /= fanout
  }

  none
}

// Follows the first matching child down from an entry of level `from`.
inline fn Tree.descend(
  self,
  memory: [u8],
  want: Want,
  from: Int,
  start: Chunk,
  edit steps: Size,
) -> Chunk {
  var entry = start
  for level in reverse 0..from {
    found = matches(memory, @node_at(level, entry * fanout), want)
    if found == 0 {
      panic("a summary promised a hole that none of its children has")
    }

    entry = entry * fanout + found.trailing_zeros()
  }

  steps += from
  entry
}

// Returns a bit for each child of the node at `at` that has such a hole.
inline fn matches(memory: [u8], at: Size, want: Want) -> u32 {
  node = memory[at..at + node_size]
  var found: u32 = 0
  match want {
    :at_least(size) => for k in 0..fanout {
      found |= if node.load_le32(4 * k) >= u32(size) { u32(1) << k } else { 0 }
    }
    :in_class(class) => for k in 0..fanout {
      found |= if (node.load_le64(classes_at + 8 * k) & (u64(1) << class)) != 0 {
        u32(1) << k
      } else {
        0
      }
    }
  }

  found
}

inline fn all_children(node: [u8]) -> Summary {
  require node.size == node_size

  var largest: u32 = 0, classes: u64 = 0
  for k in 0..fanout { largest = max(largest, node.load_le32(4 * k)) }
  for k in 0..fanout { classes |= node.load_le64(classes_at + 8 * k) }
  Summary { largest, classes }
}

inline fn child(node: [u8], entry: Chunk) -> Summary {
  require node.size == node_size

  k = entry % fanout
  Summary { largest: node.load_le32(4 * k), classes: node.load_le64(classes_at + 8 * k) }
}

inline fn set_child(edit node: [u8], entry: Chunk, summary: Summary) {
  require node.size == node_size

  k = entry % fanout
  node.store_le32(4 * k, summary.largest)
  node.store_le64(classes_at + 8 * k, summary.classes)
}
