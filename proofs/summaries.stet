// How the proofs read a tree's memory, and the lemmas about that.
part of summaries

// The number of entries that are in use on a level. That's also the number of nodes on the one
// below.
spec fn entries_at(chunks: Int, level: Int) -> Int {
  claim result >= 0 and (result >= 1) == (chunks >= 1)

  if level <= 0 { max(chunks, 0) } else { (entries_at(chunks, level - 1) + fanout - 1) / fanout }
}

spec fn level_start(chunks: Int, level: Int) -> Int {
  claim result >= 0

  if level <= 0 {
    0
  } else {
    level_start(chunks, level - 1) + entries_at(chunks, level) * node_size
  }
}

pub spec fn Tree.node_count(self, level: Int) -> Int { entries_at(@chunks, level + 1) }

spec fn is_depth(chunks: Int, depth: Int) -> Bool {
  entries_at(chunks, depth) == 1 and every level in 1..depth { entries_at(chunks, level) > 1 }
}

spec fn node_start(chunks: Int, level: Int, entry: Int) -> Int {
  level_start(chunks, level) + entry / fanout * node_size
}

spec fn child_of(node: [u8], k: Int) -> Summary {
  opaque
  if node.size != node_size or not 0 <= k < fanout { return Summary {} }
  Summary { largest: node.load_le32(4 * k), classes: node.load_le64(classes_at + 8 * k) }
}

// This is blank past the level's last node.
spec fn entry_of(chunks: Int, memory: [u8], level: Int, entry: Int) -> Summary {
  opaque
  at = node_start(chunks, level, entry)
  if entry < 0 or entry / fanout >= entries_at(chunks, level + 1) or at + node_size > memory.size {
    return Summary {}
  }

  child_of(memory[at..at + node_size], entry % fanout)
}

// The root counts as the only entry of the level above the last.
spec fn Tree.stored(self, memory: [u8], level: Int, entry: Int) -> Summary {
  if level == @depth { @root } else { entry_of(@chunks, memory, level, entry) }
}

// Whether a summary offers just what the entries of one node do.
spec fn sums_up(summary: Summary, chunks: Int, memory: [u8], level: Int, node: Int) -> Bool {
  opaque
  every want: Want {
    summary.offers(want) == any entry in fanout * node..fanout * node + fanout {
      entry_of(chunks, memory, level, entry).offers(want)
    }
  }
}

// The tree is sound, or will be once `latest` is written to this entry.
spec fn Tree.awaits(
  self,
  memory: [u8],
  stale_level: Int,
  stale_entry: Int,
  latest: Summary,
) -> Bool {
  memory.size == @size
    and (every level in 0..@depth {
      every node in 0..entries_at(@chunks, level + 1) {
        is_stale = level + 1 == stale_level and node == stale_entry
        sums_up(
          if is_stale { latest } else { @stored(memory, level + 1, node) },
          @chunks,
          memory,
          level,
          node,
        )
      }
    })
    and every level in 0..@depth {
      every entry in entries_at(@chunks, level)..fanout * entries_at(@chunks, level + 1) {
        entry_of(@chunks, memory, level, entry) == Summary {}
      }
    }
}

spec fn Tree.has_written(
  self,
  before: [u8],
  after: [u8],
  level: Int,
  entry: Int,
  summary: Summary,
) -> Bool {
  after.size == before.size and every other_level in 0..@depth {
    every other in 0..fanout * entries_at(@chunks, other_level + 1) {
      entry_of(@chunks, after, other_level, other)
        == if other_level == level and other == entry {
          summary
        } else {
          entry_of(@chunks, before, other_level, other)
        }
    }
  }
}

proof fn levels_are_in_order(chunks: Int, low: Int, high: Int) {
  require low <= high
  claim level_start(chunks, low) <= level_start(chunks, high)
}

pub proof fn same_shape(a: Tree, b: Tree) {
  require a.chunks == b.chunks
  claim a.depth == b.depth and a.size == b.size and a.level_at == b.level_at
}

pub proof fn blank_offers_nothing(summary: Summary) {
  claim (summary == Summary {}) == every want: Want { not summary.offers(want) }

  prove summary.offers(:at_least(1)) == (summary.largest != 0)

  if summary.classes != 0 {
    prove summary.offers(:in_class(summary.classes.trailing_zeros()))
  }
}

proof fn reads_its_node(tree: Tree, memory: [u8], level: Int, entry: Int) {
  spec at = node_start(tree.chunks, level, entry)
  spec first = entry / fanout * fanout

  require memory.size == tree.size and 0 <= level < tree.depth
  require 0 <= entry < entries_at(tree.chunks, level)

  claim entry / fanout < entries_at(tree.chunks, level + 1) and at + node_size <= memory.size
  claim every k in 0..fanout {
    child_of(memory[at..at + node_size], k) == entry_of(tree.chunks, memory, level, first + k)
  }
}

proof fn sums_up_its_node(tree: Tree, memory: [u8], level: Int, entry: Int) {
  spec at = node_start(tree.chunks, level, entry)

  require memory.size == tree.size and 0 <= level < tree.depth
  require 0 <= entry < entries_at(tree.chunks, level) and at + node_size <= memory.size

  claim sums_up(
    all_children(memory[at..at + node_size]),
    tree.chunks,
    memory,
    level,
    entry / fanout,
  )

  reads_its_node(tree, memory, level, entry)
}

proof fn only_used_entries_offer(tree: Tree, memory: [u8], level: Int, entry: Int, want: Want) {
  require tree.is_sound(memory) and 0 <= level < tree.depth
  require entry_of(tree.chunks, memory, level, entry).offers(want)
  claim entry < entries_at(tree.chunks, level)
}

proof fn writes_one_entry(
  tree: Tree,
  before: [u8],
  after: [u8],
  level: Int,
  entry: Int,
  summary: Summary,
) {
  spec at = node_start(tree.chunks, level, entry)

  require before.size == tree.size and after.size == tree.size and 0 <= level < tree.depth
  require 0 <= entry < entries_at(tree.chunks, level) and at + node_size <= tree.size
  require every i in 0..tree.size { at <= i < at + node_size or after[i] == before[i] }
  require every k in 0..fanout {
    child_of(after[at..at + node_size], k)
      == if k == entry % fanout { summary } else { child_of(before[at..at + node_size], k) }
  }

  claim tree.has_written(before, after, level, entry, summary)

  reads_its_node(tree, before, level, entry)
  reads_its_node(tree, after, level, entry)
  prove every other_level in 0..tree.depth {
    every other in 0..fanout * entries_at(tree.chunks, other_level + 1) {
      entry_of(tree.chunks, after, other_level, other)
        == if other_level == level and other == entry {
          summary
        } else {
          entry_of(tree.chunks, before, other_level, other)
        }
    }
  } by {
    if other_level == level and other / fanout == entry / fanout {
      prove child_of(after[at..at + node_size], other % fanout)
        == entry_of(tree.chunks, after, level, other)
    } else {
      if other_level < level { levels_are_in_order(tree.chunks, other_level + 1, level) }
    }
  }
}

// Once a stale entry is written, it's the one above it that's stale.
proof fn moves_up(
  tree: Tree,
  before: [u8],
  after: [u8],
  level: Int,
  entry: Int,
  written: Summary,
  above: Summary,
) {
  require 0 <= level < tree.depth and 0 <= entry < entries_at(tree.chunks, level)
  require tree.awaits(before, level, entry, written)
  require tree.has_written(before, after, level, entry, written)
  require sums_up(above, tree.chunks, after, level, entry / fanout)
  claim tree.awaits(after, level + 1, entry / fanout, above)

  prove every other_level in 0..tree.depth {
    every node in 0..entries_at(tree.chunks, other_level + 1) {
      other_level == level and node == entry / fanout
        or sums_up(tree.stored(after, other_level + 1, node), tree.chunks, after, other_level, node)
    }
  } by {
    summary = tree.stored(after, other_level + 1, node)
    prove sums_up(summary, tree.chunks, before, other_level, node)
  }
}

// What's merged into an entry only has to be merged into the one above it.
proof fn merges_up(
  tree: Tree,
  before: [u8],
  after: [u8],
  level: Int,
  entry: Int,
  summary: Summary,
) {
  spec written = tree.stored(before, level, entry).merged(summary)
  spec above = tree.stored(after, level + 1, entry / fanout)

  require 0 <= level < tree.depth and 0 <= entry < entries_at(tree.chunks, level)
  require tree.awaits(before, level, entry, written)
  require tree.has_written(before, after, level, entry, written)

  claim tree.awaits(after, level + 1, entry / fanout, above.merged(summary))

  prove sums_up(above, tree.chunks, before, level, entry / fanout)
  prove entry_of(tree.chunks, after, level, entry) == written

  moves_up(tree, before, after, level, entry, written, above.merged(summary))
}

// The root offers whatever any entry does.
proof fn root_offers(tree: Tree, memory: [u8], level: Int, entry: Int, want: Want) {
  require tree.is_sound(memory) and 0 <= level <= tree.depth
  require 0 <= entry < entries_at(tree.chunks, level)
    and tree.stored(memory, level, entry).offers(want)
  decreases tree.depth - level
  claim tree.root.offers(want)

  if level < tree.depth { root_offers(tree, memory, level + 1, entry / fanout, want) }
}

pub proof fn root_offers_each_leaf(tree: Tree, memory: [u8], chunk: Int, want: Want) {
  require tree.is_sound(memory) and 0 <= chunk < tree.chunks
  claim if tree.leaf(memory, chunk).offers(want) { tree.root.offers(want) }

  if tree.leaf(memory, chunk).offers(want) { root_offers(tree, memory, 0, chunk, want) }
}

proof fn entries_only_offer_leaves(tree: Tree, memory: [u8], level: Int, entry: Int, want: Want) {
  require tree.is_sound(memory)
    and 0 <= level <= tree.depth
    and 0 <= entry < entries_at(tree.chunks, level)
  require every chunk in 0..tree.chunks { not tree.leaf(memory, chunk).offers(want) }
  decreases level
  claim not tree.stored(memory, level, entry).offers(want)

  if level > 0 {
    prove every below in fanout * entry..fanout * entry + fanout {
      not entry_of(tree.chunks, memory, level - 1, below).offers(want)
    } by {
      entries_only_offer_leaves(tree, memory, level - 1, below, want)
    }
  }
}

pub proof fn root_only_offers_leaves(tree: Tree, memory: [u8], want: Want) {
  require tree.is_sound(memory)
  require every chunk in 0..tree.chunks { not tree.leaf(memory, chunk).offers(want) }
  claim not tree.root.offers(want)

  entries_only_offer_leaves(tree, memory, tree.depth, 0, want)
}

proof fn idle_entries_are_blank(tree: Tree, memory: [u8], level: Int, entry: Int) {
  require tree.is_sound(memory) and tree.has_real_leaves(memory) and 0 <= level < tree.depth
  require 0 <= entry < fanout * entries_at(tree.chunks, level + 1)
  require not entry_of(tree.chunks, memory, level, entry).offers(any_hole)
  decreases level
  claim entry_of(tree.chunks, memory, level, entry) == Summary {}

  if level > 0 and entry < entries_at(tree.chunks, level) {
    prove sums_up(
      entry_of(tree.chunks, memory, level, entry),
      tree.chunks,
      memory,
      level - 1,
      entry,
    )
    prove every below in fanout * entry..fanout * entry + fanout {
      entry_of(tree.chunks, memory, level - 1, below) == Summary {}
    } by {
      idle_entries_are_blank(tree, memory, level - 1, below)
    }

    blank_offers_nothing(entry_of(tree.chunks, memory, level, entry))
  }
}

proof fn idle_nodes_are_zeros(tree: Tree, memory: [u8], level: Int, from: Int, to: Int) {
  spec start = level_start(tree.chunks, level)

  require tree.is_sound(memory) and tree.has_real_leaves(memory)
  require 0 <= level < tree.depth and 1 <= from <= to <= tree.node_count(level)
  require every node in from..to {
    not entry_of(tree.chunks, memory, level + 1, node).offers(any_hole)
  }

  claim start + to * node_size <= memory.size
  claim every i in start + from * node_size..start + to * node_size { memory[i] == 0 }

  levels_are_in_order(tree.chunks, level + 1, tree.depth)
  prove every i in start + from * node_size..start + to * node_size { memory[i] == 0 } by {
    node = (i - start) / node_size
    byte = (i - start) % node_size
    k = if byte < classes_at { byte / 4 } else { (byte - classes_at) / 8 }
    prove sums_up(entry_of(tree.chunks, memory, level + 1, node), tree.chunks, memory, level, node)
    idle_entries_are_blank(tree, memory, level, fanout * node + k)
    unfold entry_of(tree.chunks, memory, level, fanout * node + k)
  }
}

spec fn is_copied_below(before: [u8], source: [u8], memory: [u8], end: Int) -> Bool {
  memory.size == before.size and source.size == before.size and every i in 0..memory.size {
    memory[i] == if i < end { source[i] } else { before[i] }
  }
}

// Whether an entry has a hole in either tree, so that the node below it is busy.
pub spec fn Tree.is_busy(self, memory: [u8], other: [u8], level: Int, entry: Int) -> Bool {
  opaque
  entry_of(@chunks, memory, level, entry).offers(any_hole)
    or entry_of(@chunks, other, level, entry).offers(any_hole)
}

spec fn Tree.has_busy_children(
  self,
  memory: [u8],
  other: [u8],
  level: Int,
  node: Int,
  bits: u32,
) -> Bool {
  every k in 0..32 {
    has_bit32(bits, k) == (k < fanout and @is_busy(memory, other, level, node * fanout + k))
  }
}

// The levels above this one lead to its busy nodes, even if it's half copied.
pub spec fn Tree.guides(self, memory: [u8], other: [u8], guided: Int) -> Bool {
  opaque
  memory.size == @size
    and other.size == @size
    and (every level in guided + 1..@depth {
      every entry in entries_at(@chunks, level)..fanout * entries_at(@chunks, level + 1) {
        not @is_busy(memory, other, level, entry)
      }
    })
    and every level in guided + 1..@depth - 1 {
      every node in 0..entries_at(@chunks, level + 1) {
        @follows_its_children(memory, other, level, node)
      }
    }
}

spec fn Tree.follows_its_children(self, memory: [u8], other: [u8], level: Int, node: Int) -> Bool {
  opaque
  @is_busy(memory, other, level + 1, node)
    == any entry in fanout * node..fanout * node + fanout { @is_busy(memory, other, level, entry) }
}

proof fn still_guides(
  tree: Tree,
  before: [u8],
  source: Tree,
  other: [u8],
  memory: [u8],
  guided: Int,
) {
  require tree.is_sound(before) and source.is_sound(other) and source.chunks == tree.chunks
  require 0 <= guided < tree.depth and memory.size == before.size
  require every i in level_start(tree.chunks, guided + 1)..memory.size { memory[i] == before[i] }
  claim tree.guides(memory, other, guided)
  claim every node in 1..tree.node_count(guided) {
    entry_of(tree.chunks, memory, guided + 1, node)
      == entry_of(tree.chunks, before, guided + 1, node)
  }

  same_shape(tree, source)
  prove every level in guided + 1..tree.depth {
    every entry in 0..fanout * entries_at(tree.chunks, level + 1) {
      entry_of(tree.chunks, memory, level, entry) == entry_of(tree.chunks, before, level, entry)
    }
  }

  prove every level in guided + 1..tree.depth - 1 {
    every node in 0..entries_at(tree.chunks, level + 1) {
      tree.follows_its_children(memory, other, level, node)
    }
  } by {
    prove sums_up(entry_of(tree.chunks, before, level + 1, node), tree.chunks, before, level, node)
    prove sums_up(entry_of(tree.chunks, other, level + 1, node), tree.chunks, other, level, node)
    prove tree.follows_its_children(before, other, level, node)
    prove tree.is_busy(memory, other, level + 1, node)
      == tree.is_busy(before, other, level + 1, node)
    prove every entry in fanout * node..fanout * node + fanout {
      tree.is_busy(memory, other, level, entry) == tree.is_busy(before, other, level, entry)
    }
  }
}

// Two sound trees lead to every chunk where either has a hole.
pub proof fn guides_to_its_leaves(tree: Tree, memory: [u8], source: Tree, other: [u8]) {
  require tree.is_sound(memory) and source.is_sound(other) and source.chunks == tree.chunks
  claim tree.guides(memory, other, 0) and tree.node_count(0) == (tree.chunks + fanout - 1) / fanout
  claim every chunk in fanout..tree.chunks {
    if tree.leaf(memory, chunk).offers(any_hole) or source.leaf(other, chunk).offers(any_hole) {
      tree.is_busy(memory, other, 1, chunk / fanout)
    }
  } by {
    prove sums_up(tree.stored(memory, 1, chunk / fanout), tree.chunks, memory, 0, chunk / fanout)
  }

  still_guides(tree, memory, source, other, memory, 0)
}

// The entry that's this many levels above another.
spec fn ancestor(entry: Int, levels: Int) -> Int {
  claim entry < 0 or result >= 0

  if levels <= 0 { entry } else { ancestor(entry, levels - 1) / fanout }
}

// No busy node of `level` after `node` is under the first `end` entries of level `high`.
spec fn Tree.is_none_below(
  self,
  memory: [u8],
  other: [u8],
  level: Int,
  node: Int,
  high: Int,
  end: Int,
) -> Bool {
  every later in node + 1..@node_count(level) {
    if @is_busy(memory, other, level + 1, later) { ancestor(later, high - level - 1) >= end }
  }
}

proof fn ancestors_are_busy(
  tree: Tree,
  memory: [u8],
  other: [u8],
  level: Int,
  node: Int,
  high: Int,
) {
  spec above = ancestor(node, high - level - 1)

  require tree.guides(memory, other, level) and 0 <= level < high <= tree.depth
  require 0 <= node < tree.node_count(level) and tree.is_busy(memory, other, level + 1, node)
  decreases high

  claim 0 <= above < entries_at(tree.chunks, high)
  claim high == tree.depth or tree.is_busy(memory, other, high, above)

  if high > level + 1 {
    ancestors_are_busy(tree, memory, other, level, node, high - 1)
  }
}

// `later` has a bit for each busy sibling after `entry`.
proof fn passes_idle_entries(
  tree: Tree,
  memory: [u8],
  other: [u8],
  level: Int,
  node: Int,
  high: Int,
  entry: Int,
  later: u32,
) {
  spec found = entry + 1 + later.trailing_zeros()

  require tree.guides(memory, other, level) and 0 <= level < high < tree.depth and node >= 0
  require 0 <= entry < entries_at(tree.chunks, high)
  require tree.is_none_below(memory, other, level, node, high, entry + 1)
  require every k in 0..32 {
    has_bit32(later, k)
      == (entry % fanout + 1 + k < fanout and tree.is_busy(memory, other, high, entry + 1 + k))
  }

  claim if later == 0 {
    tree.is_none_below(memory, other, level, node, high + 1, entry / fanout + 1)
  } else {
    tree.is_busy(memory, other, high, found)
      and found < entries_at(tree.chunks, high)
      and tree.is_none_below(memory, other, level, node, high, found)
  }

  prove every next in node + 1..tree.node_count(level) {
    if tree.is_busy(memory, other, level + 1, next) {
      ancestor(next, high - level - 1) >= min(found, entry / fanout * fanout + fanout)
    }
  } by {
    ancestors_are_busy(tree, memory, other, level, next, high)
  }
}

proof fn takes_the_first_busy_child(
  tree: Tree,
  memory: [u8],
  other: [u8],
  level: Int,
  node: Int,
  low: Int,
  entry: Int,
  busy: u32,
) {
  spec found = entry * fanout + busy.trailing_zeros()

  require tree.guides(memory, other, level) and 0 <= level < low < tree.depth - 1 and node >= 0
  require 0 <= entry < entries_at(tree.chunks, low + 1)
    and tree.is_busy(memory, other, low + 1, entry)
  require tree.is_none_below(memory, other, level, node, low + 1, entry)
  require tree.has_busy_children(memory, other, low, entry, busy)

  claim tree.is_busy(memory, other, low, found) and found < entries_at(tree.chunks, low)
  claim tree.is_none_below(memory, other, level, node, low, found)

  prove tree.follows_its_children(memory, other, low, entry)

  prove every next in node + 1..tree.node_count(level) {
    if tree.is_busy(memory, other, level + 1, next) { ancestor(next, low - level - 1) >= found }
  } by {
    ancestors_are_busy(tree, memory, other, level, next, low)
  }
}

proof fn none_is_left(tree: Tree, memory: [u8], other: [u8], level: Int, node: Int) {
  require tree.guides(memory, other, level) and 0 <= level < tree.depth and node >= 0
  require tree.is_none_below(memory, other, level, node, tree.depth, 1)
  claim every next in node + 1..tree.node_count(level) {
    not tree.is_busy(memory, other, level + 1, next)
  } by {
    if tree.is_busy(memory, other, level + 1, next) {
      ancestors_are_busy(tree, memory, other, level, next, tree.depth)
    }
  }
}

pub proof fn zeros_are_sound(tree: Tree, memory: [u8]) {
  require tree.root == Summary {}
    and memory.size == tree.size
    and every byte in memory { byte == 0 }
  claim tree.is_sound(memory)
    and every chunk in 0..tree.chunks { tree.leaf(memory, chunk) == Summary {} }

  prove every level in 0..tree.depth {
    every entry in 0..fanout * entries_at(tree.chunks, level + 1) {
      entry_of(tree.chunks, memory, level, entry) == Summary {}
    }
  }
}

pub proof fn classes_are_in_order(a: HoleSize, b: HoleSize) {
  claim if a <= b { class_of(a) <= class_of(b) }
}
