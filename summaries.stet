// A tree that finds the lowest chunk with a suitable hole, without looking at the other chunks.
//
// Its shape depends only on the number of chunks, so it fits in a fixed slice of memory, and is all
// zeros when there are no holes. A node has 16 children, and stores their largest holes side by
// side and then their size classes, so that a few vector instructions test them all.
part proofs/summaries

import ./units { Chunk, Granules, tally }

pub const fanout = 16
const classes_at = 4 * fanout
const node_size = 12 * fanout
const max_depth = 7  // This is enough for the 2^25 chunks of the largest zone.

// An entry's position on its level. Level 0's entries are the chunks, and each node has an entry on
// the level above, at the node's own position.
type Entry = Int where 0 <= it <= units.max_chunks
pub type Node = Entry

pub type Class = Int where 0 <= it < 64

// Each size below 32 granules has its own class. After that there are four for each doubling, and
// everything from 128 KiB up shares the last.
pub fn class_of(size: Granules) -> Class {
  require size >= 1

  if size < 32 { return size - 1 }
  shift = size.bit_width() - 3
  min(15 + 4 * shift + (size >> shift), 63)
}

// Describes a set of holes. `classes` has a bit for each class that one of them is in.
pub data Summary { largest: u32 = 0, classes: u64 = 0 }

pub fn Summary.of_hole(size: Granules) -> Summary {
  require size >= 1
  claim every want: Want { result.offers(want) == want.accepts(size) }

  Summary { largest: u32(size), classes: u64(1) << class_of(size) }
}

pub fn Summary.merged(self, other: Summary) -> Summary {
  claim every want: Want { result.offers(want) == (@offers(want) or other.offers(want)) }

  Summary { largest: max(@largest, other.largest), classes: @classes | other.classes }
}

// The kind of hole that a search is for.
pub type Want = at_least(HoleSize) | in_class(Class)
pub type HoleSize = Granules where it >= 1
pub const any_hole = Want.at_least(1)

pub inline fn Want.accepts(self, size: Granules) -> Bool {
  match self {
    :at_least(least) => size >= least
    :in_class(class) => class_of(size) == class
  }
}

// Whether a summary says that there's such a hole.
pub spec fn Summary.offers(self, want: Want) -> Bool {
  opaque
  match want {
    :at_least(least) => @largest >= least
    :in_class(class) => has_bit(@classes, class)
  }
}

// Level 0 has an entry for each chunk, and the last level is a single node.
pub type Tree {
  pub readonly chunks: Chunk,
  level_at: [u32; max_depth],
  depth: Int,
  pub readonly size: Size,
  pub readonly root: Summary = Summary {},
} where 1 <= depth <= max_depth
  claim @chunks >= 1 and is_depth(@chunks, @depth) and @size == level_start(@chunks, @depth)
  claim every level in 0..max_depth {
    @level_at[level] == if level < @depth { level_start(@chunks, level) } else { 0 }
  }

// The tree's memory is `size` bytes, which have to be zeros at first.
pub fn Tree.new(chunks: Chunk) -> Tree {
  require chunks >= 1
  claim result.chunks == chunks and result.root == Summary {}

  var level_at = [u32(0); max_depth], depth = 0, size = 0, entries: Int = chunks
  loop {
    decreases max_depth - depth

    level_at[depth] = u32(size)
    depth += 1
    entries = entries.ceil_div(fanout)
    size += entries * node_size
    if entries <= 1 { return Tree { chunks, level_at, depth, size } }
  }
}

// Becomes a copy of a tree of the same shape. A node that's idle in both is zeros in both, so it's
// skipped. It's the levels above that say which those are, so this works from the bottom up.
internal inline fn Tree.copy_from(edit self, edit memory: [u8], source: Tree, source_memory: [u8]) {
  proved require @chunks == source.chunks
  proved require @is_sound(memory) and @has_real_leaves(memory)
  proved require source.is_sound(source_memory) and source.has_real_leaves(source_memory)
  claim self == source and memory == source_memory

  for level in 0..@depth {
    var first: Node = 0
    while first < @nodes_on(level) {
      invariant first <= @node_count(level)
        and is_copied_below(
          old memory,
          source_memory,
          memory,
          level_start(@chunks, level) + first * node_size,
        )
      decreases @node_count(level) - first

      proof still_guides(self, old memory, source, source_memory, memory, level)
      run = @run_from(memory, source_memory, level, first)
      proof idle_nodes_are_zeros(self, old memory, level, run.end, run.next)
      proof idle_nodes_are_zeros(source, source_memory, level, run.end, run.next)
      level_at = Int(@level_at[level])
      (at, end) = (level_at + run.first * node_size, level_at + run.end * node_size)
      memory[at..end].copy_from(source_memory[at..end])
      first = run.next
    }
  }

  @root = source.root
}

// The nodes `first..end` of a level, which are copied in one piece. Those from `end` up to `next`
// are idle. The next run starts at `next`, unless that's the end of the level.
pub data Run { first: Node, end: Node, next: Node }

// Takes one step of a walk along a level of two trees of this shape. A node is busy if a hole
// starts in one of the chunks under it, in either tree, and otherwise idle. A walk that starts at
// node 0 has every busy node in one of its runs.
internal inline fn Tree.run_from(self, memory: [u8], other: [u8], level: Int, first: Node) -> Run {
  proved require 0 <= level < @depth
    and first < @node_count(level)
    and @guides(memory, other, level)
  claim first == result.first < result.end <= result.next <= @node_count(level)
  claim every skipped in result.end..result.next { not @is_busy(memory, other, level + 1, skipped) }

  last = @last_in_run(memory, other, level, first)
  Run { first, end: last + 1, next: @next_busy(memory, other, level, last) else @nodes_on(level) }
}

// Returns the level's next busy node after `node`.
inline fn Tree.next_busy(self, memory: [u8], other: [u8], level: Int, node: Node) -> Node? {
  proved require 0 <= level < @depth and node < @node_count(level) and @guides(memory, other, level)
  claim if result is some(next) { node < next < @node_count(level) }
  claim every skipped in node + 1..(result else @node_count(level)) {
    not @is_busy(memory, other, level + 1, skipped)
  }

  var entry = node
  for high in level + 1..@depth {
    invariant entry < entries_at(@chunks, high) and entry == ancestor(node, high - level - 1)

    // No busy node has been passed, on the way up
    invariant @is_none_below(memory, other, level, node, high, entry + 1)

    later = @busy_children(memory, other, high, entry / fanout) >> (entry % fanout + 1)
    proof passes_idle_entries(self, memory, other, level, node, high, entry, later)
    if later != 0 {
      entry += 1 + later.trailing_zeros()
      for low in reverse level + 1..high {
        invariant ancestor(node, low - level - 1) < entry < entries_at(@chunks, low)

        // or on the way down.
        invariant @is_none_below(memory, other, level, node, low, entry)

        busy = @busy_children(memory, other, low, entry)
        proof takes_the_first_busy_child(self, memory, other, level, node, low, entry, busy)
        entry = entry * fanout + busy.trailing_zeros()
      }

      return entry
    }

    entry /= fanout
  }

  proof none_is_left(self, memory, other, level, node)
  none
}

// Returns the last busy node that can be reached from `first` without passing an idle parent. It's
// quicker to copy such a run in one piece than to pick out its busy nodes.
inline fn Tree.last_in_run(self, memory: [u8], other: [u8], level: Int, first: Node) -> Node {
  proved require 0 <= level < @depth
    and first < @node_count(level)
    and @guides(memory, other, level)
  claim first <= result < @node_count(level)

  if level + 1 == @depth { return first }

  var parent = first / fanout
  for next in parent + 1..@nodes_on(level + 1) {
    siblings = @busy_children(memory, other, level + 2, next / fanout)
    if (siblings >> (next % fanout)) & 1 == 0 { break }
    parent = next
  }

  busy = @busy_children(memory, other, level + 1, parent)
  prove busy == 0 or has_bit32(busy, busy.bit_width() - 1)
  max(first, parent * fanout + busy.bit_width() - 1)
}

// Returns a bit for each entry of a node that has a hole, in either tree.
inline fn Tree.busy_children(self, memory: [u8], other: [u8], level: Int, node: Node) -> u32 {
  proved require memory.size == @size and other.size == @size
  proved require 0 <= level < @depth and node < @node_count(level)
  claim @has_busy_children(memory, other, level, node, result)

  proof reads_its_node(self, memory, level, node * fanout)
  proof reads_its_node(self, other, level, node * fanout)
  at = @node_at(level, node * fanout)
  matches(memory, at, any_hole) | matches(other, at, any_hole)
}

internal inline fn Tree.nodes_on(self, level: Int) -> Size {
  proved require 0 <= level < @depth
  claim result == @node_count(level)

  end = if level + 1 == @depth { @size } else { Int(@level_at[level + 1]) }
  (end - Int(@level_at[level])) / node_size
}

// Returns the summary of the chunks in one node of level 0.
internal inline fn Tree.summary_of(self, memory: [u8], node: Node) -> Summary {
  proved require @is_sound(memory) and node * fanout < @chunks
  claim every want: Want {
    result.offers(want) == any chunk in node * fanout..min(node * fanout + fanout, @chunks) {
      @leaf(memory, chunk).offers(want)
    }
  }

  prove sums_up(@stored(memory, 1, node), @chunks, memory, 0, node)
  if @depth == 1 { return @root }
  proof reads_its_node(self, memory, 1, node)
  at = @node_at(1, node)
  child(memory[at..at + node_size], node)
}

// Returns the position of the node that holds an entry.
inline fn Tree.node_at(self, level: Int, entry: Entry) -> Size {
  Int(@level_at[level]) + entry / fanout * node_size
}

// Replaces a chunk's summary.
internal inline fn Tree.set(edit self, edit memory: [u8], chunk: Chunk, summary: Summary) {
  proved require @is_sound(memory) and chunk < @chunks
  claim @is_sound(memory) and @chunks == old @chunks
  claim has_new_leaf(@chunks, old memory, memory, chunk, summary)

  var entry: Entry = chunk, latest = summary
  for level in 0..@depth {
    invariant if level == 0 {
      memory == old memory and entry == chunk and latest == summary
    } else {
      has_new_leaf(@chunks, old memory, memory, chunk, summary)
    }

    spec before = memory
    spec written = latest
    proof reads_its_node(self, memory, level, entry)
    at = @node_at(level, entry)
    edit node = memory[at..at + node_size]
    if child(node, entry) == latest { return }
    set_child(edit node, entry, latest)
    latest = all_children(node)
    proof writes_one_entry(self, before, memory, level, entry, written)
    proof sums_up_its_node(self, memory, level, entry)
    proof moves_up(self, before, memory, level, entry, written, latest)
    entry /= fanout
  }

  @root = latest
}

// Adds to a chunk's summary. This is quicker than `set`, since no sibling has to be read.
internal inline fn Tree.add(edit self, edit memory: [u8], chunk: Chunk, summary: Summary) {
  spec merged = (old self).leaf(old memory, chunk).merged(summary)

  proved require @is_sound(memory) and chunk < @chunks
  claim @is_sound(memory) and @chunks == old @chunks
  claim has_new_leaf(@chunks, old memory, memory, chunk, merged)

  var entry: Entry = chunk
  for level in 0..@depth {
    invariant if level == 0 {
      memory == old memory and entry == chunk
    } else {
      has_new_leaf(@chunks, old memory, memory, chunk, merged)
    }

    spec earlier = memory
    proof reads_its_node(self, memory, level, entry)
    at = @node_at(level, entry)
    edit node = memory[at..at + node_size]
    before = child(node, entry)
    if before.merged(summary) == before { return }
    set_child(edit node, entry, before.merged(summary))
    proof writes_one_entry(self, earlier, memory, level, entry, before.merged(summary))
    proof merges_up(self, earlier, memory, level, entry, summary)
    entry /= fanout
  }

  @root = @root.merged(summary)
}

// Returns the lowest chunk that has such a hole, which the root has to show that there is. Each
// node that's read adds one to `steps`.
internal inline fn Tree.first(self, memory: [u8], want: Want, edit steps: Size) -> Chunk {
  proved require @is_sound(memory) and @root.offers(want)
  claim result < @chunks and @leaf(memory, result).offers(want)

  @descend(memory, want, @depth, 0, edit steps)
}

// Returns the lowest chunk above `chunk` that has such a hole.
internal inline fn Tree.next(
  self,
  memory: [u8],
  want: Want,
  chunk: Chunk,
  edit steps: Size,
) -> Chunk? {
  proved require @is_sound(memory) and chunk < @chunks
  claim if result is some(found) { found < @chunks and @leaf(memory, found).offers(want) }

  var entry: Entry = chunk
  for level in 0..@depth {
    invariant entry < entries_at(@chunks, level)

    proof reads_its_node(self, memory, level, entry)
    tally(edit steps)
    later = matches(memory, @node_at(level, entry), want) >> (entry % fanout + 1)
    if later != 0 {
      spec found = entry + 1 + later.trailing_zeros()
      proof { prove entry_of(@chunks, memory, level, found).offers(want) }

      return @descend(memory, want, level, entry + 1 + later.trailing_zeros(), edit steps)
    }

    entry /= fanout
  }

  none
}

// Follows the first matching child down from an entry of level `from`.
inline fn Tree.descend(
  self,
  memory: [u8],
  want: Want,
  from: Int,
  start: Entry,
  edit steps: Size,
) -> Chunk {
  proved require @is_sound(memory) and 0 <= from <= @depth
  proved require start < entries_at(@chunks, from) and @stored(memory, from, start).offers(want)
  claim result < @chunks and @leaf(memory, result).offers(want)

  var entry = start
  for level in reverse 0..from {
    invariant entry < entries_at(@chunks, level) and @stored(memory, level, entry).offers(want)

    proof reads_its_node(self, memory, level, entry * fanout)
    found = matches(memory, @node_at(level, entry * fanout), want)
    if found == 0 {
      panic("a summary promised a hole that none of its children has")
    }

    prove has_bit32(found, found.trailing_zeros())
    entry = entry * fanout + found.trailing_zeros()
    proof only_used_entries_offer(self, memory, level, entry, want)
  }

  tally(edit steps, from)
  entry
}

// Returns a bit for each child of the node at `at` that has such a hole.
inline fn matches(memory: [u8], at: Size, want: Want) -> u32 {
  require at + node_size <= memory.size
  claim every k in 0..32 {
    has_bit32(result, k) == (k < fanout and child_of(memory[at..at + node_size], k).offers(want))
  }

  node = memory[at..at + node_size]
  var found: u32 = 0
  match want {
    :at_least(size) => for k in 0..fanout {
      found |= if node.load_le32(4 * k) >= u32(size) { u32(1) << k } else { 0 }
    }
    :in_class(class) => for k in 0..fanout {
      found |= if (node.load_le64(classes_at + 8 * k) & (u64(1) << class)) != 0 {
        u32(1) << k
      } else {
        0
      }
    }
  }

  found
}

inline fn all_children(node: [u8]) -> Summary {
  require node.size == node_size
  claim every want: Want {
    result.offers(want) == any k in 0..fanout { child_of(node, k).offers(want) }
  }

  var largest: u32 = 0, classes: u64 = 0
  for k in 0..fanout { largest = max(largest, node.load_le32(4 * k)) }
  for k in 0..fanout { classes |= node.load_le64(classes_at + 8 * k) }
  Summary { largest, classes }
}

inline fn child(node: [u8], entry: Entry) -> Summary {
  require node.size == node_size
  claim result == child_of(node, entry % fanout)

  k = entry % fanout
  Summary { largest: node.load_le32(4 * k), classes: node.load_le64(classes_at + 8 * k) }
}

inline fn set_child(edit node: [u8], entry: Entry, summary: Summary) {
  require node.size == node_size
  claim every k in 0..fanout {
    child_of(node, k) == if k == entry % fanout { summary } else { child_of(old node, k) }
  }

  k = entry % fanout
  node.store_le32(4 * k, summary.largest)
  node.store_le64(classes_at + 8 * k, summary.classes)
}

// Each entry above level 0 offers just what its children do, and so does the root.
pub spec fn Tree.is_sound(self, memory: [u8]) -> Bool {
  opaque
  @awaits(memory, 0, 0, Summary {})
}

// A chunk's summary.
pub spec fn Tree.leaf(self, memory: [u8], chunk: Int) -> Summary {
  entry_of(@chunks, memory, 0, chunk)
}

// A chunk whose summary has no largest hole has no classes either.
pub spec fn Tree.has_real_leaves(self, memory: [u8]) -> Bool {
  every chunk in 0..@chunks {
    @leaf(memory, chunk).offers(any_hole) or @leaf(memory, chunk) == Summary {}
  }
}

pub spec fn has_new_leaf(
  chunks: Int,
  before: [u8],
  after: [u8],
  chunk: Int,
  summary: Summary,
) -> Bool {
  every other in 0..chunks {
    entry_of(chunks, after, 0, other)
      == if other == chunk { summary } else { entry_of(chunks, before, 0, other) }
  }
}
