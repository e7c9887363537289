// How the proofs read a tree's memory, and the lemmas about that.
part of summaries

// The number of entries that are in use on a level. That's also the number of nodes on the one
// below.
spec fn entries_at(chunks: Int, level: Int) -> Int {
  claim result >= 0 and (result >= 1) == (chunks >= 1)

  if level <= 0 { max(chunks, 0) } else { (entries_at(chunks, level - 1) + fanout - 1) / fanout }
}

spec fn level_start(chunks: Int, level: Int) -> Int {
  claim result >= 0

  if level <= 0 {
    0
  } else {
    level_start(chunks, level - 1) + entries_at(chunks, level) * node_size
  }
}

spec fn is_depth(chunks: Int, depth: Int) -> Bool {
  entries_at(chunks, depth) == 1 and every level in 1..depth { entries_at(chunks, level) > 1 }
}

spec fn node_start(chunks: Int, level: Int, entry: Int) -> Int {
  level_start(chunks, level) + entry / fanout * node_size
}

spec fn child_of(node: [u8], k: Int) -> Summary {
  opaque
  if node.size != node_size or not 0 <= k < fanout { return Summary {} }
  Summary { largest: node.load_le32(4 * k), classes: node.load_le64(classes_at + 8 * k) }
}

// This is blank past the level's last node.
spec fn entry_of(chunks: Int, memory: [u8], level: Int, entry: Int) -> Summary {
  opaque
  at = node_start(chunks, level, entry)
  if entry < 0 or entry / fanout >= entries_at(chunks, level + 1) or at + node_size > memory.size {
    return Summary {}
  }

  child_of(memory[at..at + node_size], entry % fanout)
}

// The root counts as the only entry of the level above the last.
spec fn Tree.stored(self, memory: [u8], level: Int, entry: Int) -> Summary {
  if level == @depth { @root } else { entry_of(@chunks, memory, level, entry) }
}

// Whether a summary offers just what the entries of one node do.
spec fn sums_up(summary: Summary, chunks: Int, memory: [u8], level: Int, node: Int) -> Bool {
  opaque
  every want: Want {
    summary.offers(want) == any entry in fanout * node..fanout * node + fanout {
      entry_of(chunks, memory, level, entry).offers(want)
    }
  }
}

// The tree is sound, or will be once `latest` is written to this entry.
spec fn Tree.awaits(
  self,
  memory: [u8],
  stale_level: Int,
  stale_entry: Int,
  latest: Summary,
) -> Bool {
  memory.size == @size
    and (every level in 0..@depth {
      every node in 0..entries_at(@chunks, level + 1) {
        is_stale = level + 1 == stale_level and node == stale_entry
        sums_up(
          if is_stale { latest } else { @stored(memory, level + 1, node) },
          @chunks,
          memory,
          level,
          node,
        )
      }
    })
    and every level in 0..@depth {
      every entry in entries_at(@chunks, level)..fanout * entries_at(@chunks, level + 1) {
        entry_of(@chunks, memory, level, entry) == Summary {}
      }
    }
}

spec fn Tree.has_written(
  self,
  before: [u8],
  after: [u8],
  level: Int,
  entry: Int,
  summary: Summary,
) -> Bool {
  after.size == before.size and every other_level in 0..@depth {
    every other in 0..fanout * entries_at(@chunks, other_level + 1) {
      entry_of(@chunks, after, other_level, other)
        == if other_level == level and other == entry {
          summary
        } else {
          entry_of(@chunks, before, other_level, other)
        }
    }
  }
}

proof fn levels_are_in_order(chunks: Int, low: Int, high: Int) {
  require low <= high
  claim level_start(chunks, low) <= level_start(chunks, high)
}

pub proof fn same_shape(a: Tree, b: Tree) {
  require a.chunks == b.chunks
  claim a.depth == b.depth and a.size == b.size and a.level_at == b.level_at
}

pub proof fn blank_offers_nothing(summary: Summary) {
  claim (summary == Summary {}) == every want: Want { not summary.offers(want) }

  prove summary.offers(:at_least(1)) == (summary.largest != 0)

  if summary.classes != 0 {
    prove summary.offers(:in_class(summary.classes.trailing_zeros()))
  }
}

proof fn reads_its_node(tree: Tree, memory: [u8], level: Int, entry: Int) {
  spec at = node_start(tree.chunks, level, entry)
  spec first = entry / fanout * fanout

  require memory.size == tree.size and 0 <= level < tree.depth
  require 0 <= entry < entries_at(tree.chunks, level)

  claim entry / fanout < entries_at(tree.chunks, level + 1) and at + node_size <= memory.size
  claim every k in 0..fanout {
    child_of(memory[at..at + node_size], k) == entry_of(tree.chunks, memory, level, first + k)
  }
}

proof fn sums_up_its_node(tree: Tree, memory: [u8], level: Int, entry: Int) {
  spec at = node_start(tree.chunks, level, entry)

  require memory.size == tree.size and 0 <= level < tree.depth
  require 0 <= entry < entries_at(tree.chunks, level) and at + node_size <= memory.size

  claim sums_up(
    all_children(memory[at..at + node_size]),
    tree.chunks,
    memory,
    level,
    entry / fanout,
  )

  reads_its_node(tree, memory, level, entry)
}

proof fn only_used_entries_offer(tree: Tree, memory: [u8], level: Int, entry: Int, want: Want) {
  require tree.is_sound(memory) and 0 <= level < tree.depth
  require entry_of(tree.chunks, memory, level, entry).offers(want)
  claim entry < entries_at(tree.chunks, level)
}

proof fn writes_one_entry(
  tree: Tree,
  before: [u8],
  after: [u8],
  level: Int,
  entry: Int,
  summary: Summary,
) {
  spec at = node_start(tree.chunks, level, entry)

  require before.size == tree.size and after.size == tree.size and 0 <= level < tree.depth
  require 0 <= entry < entries_at(tree.chunks, level) and at + node_size <= tree.size
  require every i in 0..tree.size { at <= i < at + node_size or after[i] == before[i] }
  require every k in 0..fanout {
    child_of(after[at..at + node_size], k)
      == if k == entry % fanout { summary } else { child_of(before[at..at + node_size], k) }
  }

  claim tree.has_written(before, after, level, entry, summary)

  reads_its_node(tree, before, level, entry)
  reads_its_node(tree, after, level, entry)
  prove every other_level in 0..tree.depth {
    every other in 0..fanout * entries_at(tree.chunks, other_level + 1) {
      entry_of(tree.chunks, after, other_level, other)
        == if other_level == level and other == entry {
          summary
        } else {
          entry_of(tree.chunks, before, other_level, other)
        }
    }
  } by {
    if other_level == level and other / fanout == entry / fanout {
      prove child_of(after[at..at + node_size], other % fanout)
        == entry_of(tree.chunks, after, level, other)
    } else {
      if other_level < level { levels_are_in_order(tree.chunks, other_level + 1, level) }
    }
  }
}

// Once a stale entry is written, it's the one above it that's stale.
proof fn moves_up(
  tree: Tree,
  before: [u8],
  after: [u8],
  level: Int,
  entry: Int,
  written: Summary,
  above: Summary,
) {
  require 0 <= level < tree.depth and 0 <= entry < entries_at(tree.chunks, level)
  require tree.awaits(before, level, entry, written)
  require tree.has_written(before, after, level, entry, written)
  require sums_up(above, tree.chunks, after, level, entry / fanout)
  claim tree.awaits(after, level + 1, entry / fanout, above)

  prove every other_level in 0..tree.depth {
    every node in 0..entries_at(tree.chunks, other_level + 1) {
      other_level == level and node == entry / fanout
        or sums_up(tree.stored(after, other_level + 1, node), tree.chunks, after, other_level, node)
    }
  } by {
    summary = tree.stored(after, other_level + 1, node)
    prove sums_up(summary, tree.chunks, before, other_level, node)
  }
}

// What's merged into an entry only has to be merged into the one above it.
proof fn merges_up(
  tree: Tree,
  before: [u8],
  after: [u8],
  level: Int,
  entry: Int,
  summary: Summary,
) {
  spec written = tree.stored(before, level, entry).merged(summary)
  spec above = tree.stored(after, level + 1, entry / fanout)

  require 0 <= level < tree.depth and 0 <= entry < entries_at(tree.chunks, level)
  require tree.awaits(before, level, entry, written)
  require tree.has_written(before, after, level, entry, written)

  claim tree.awaits(after, level + 1, entry / fanout, above.merged(summary))

  prove sums_up(above, tree.chunks, before, level, entry / fanout)
  prove entry_of(tree.chunks, after, level, entry) == written

  moves_up(tree, before, after, level, entry, written, above.merged(summary))
}

// The root offers whatever any entry does.
proof fn root_offers(tree: Tree, memory: [u8], level: Int, entry: Int, want: Want) {
  require tree.is_sound(memory) and 0 <= level <= tree.depth
  require 0 <= entry < entries_at(tree.chunks, level)
    and tree.stored(memory, level, entry).offers(want)
  decreases tree.depth - level
  claim tree.root.offers(want)

  if level < tree.depth { root_offers(tree, memory, level + 1, entry / fanout, want) }
}

pub proof fn root_offers_each_leaf(tree: Tree, memory: [u8], chunk: Int, want: Want) {
  require tree.is_sound(memory) and 0 <= chunk < tree.chunks
  claim if tree.leaf(memory, chunk).offers(want) { tree.root.offers(want) }

  if tree.leaf(memory, chunk).offers(want) { root_offers(tree, memory, 0, chunk, want) }
}

proof fn entries_only_offer_leaves(tree: Tree, memory: [u8], level: Int, entry: Int, want: Want) {
  require tree.is_sound(memory)
    and 0 <= level <= tree.depth
    and 0 <= entry < entries_at(tree.chunks, level)
  require every chunk in 0..tree.chunks { not tree.leaf(memory, chunk).offers(want) }
  decreases level
  claim not tree.stored(memory, level, entry).offers(want)

  if level > 0 {
    prove every below in fanout * entry..fanout * entry + fanout {
      not entry_of(tree.chunks, memory, level - 1, below).offers(want)
    } by {
      entries_only_offer_leaves(tree, memory, level - 1, below, want)
    }
  }
}

pub proof fn root_only_offers_leaves(tree: Tree, memory: [u8], want: Want) {
  require tree.is_sound(memory)
  require every chunk in 0..tree.chunks { not tree.leaf(memory, chunk).offers(want) }
  claim not tree.root.offers(want)

  entries_only_offer_leaves(tree, memory, tree.depth, 0, want)
}

proof fn unused_entries_are_blank(tree: Tree, memory: [u8], used: Int, level: Int, entry: Int) {
  require tree.is_sound(memory) and tree.is_blank_from(memory, used) and 0 <= level < tree.depth
  require entries_at(used, level) <= entry < fanout * entries_at(tree.chunks, level + 1)
  decreases level
  claim entry_of(tree.chunks, memory, level, entry) == Summary {}

  if level > 0 and entry < entries_at(tree.chunks, level) {
    prove every below in fanout * entry..fanout * entry + fanout {
      entry_of(tree.chunks, memory, level - 1, below) == Summary {}
    } by {
      unused_entries_are_blank(tree, memory, used, level - 1, below)
    }

    prove sums_up(
      entry_of(tree.chunks, memory, level, entry),
      tree.chunks,
      memory,
      level - 1,
      entry,
    )
    blank_offers_nothing(entry_of(tree.chunks, memory, level, entry))
  }
}

proof fn unused_nodes_are_zeros(tree: Tree, memory: [u8], used: Int, level: Int) {
  spec start = level_start(tree.chunks, level)
  spec end = level_start(tree.chunks, level + 1)
  spec unused = start + entries_at(used, level + 1) * node_size

  require tree.is_sound(memory) and tree.is_blank_from(memory, used)
  require used <= tree.chunks and 0 <= level < tree.depth

  claim unused <= end <= memory.size and every i in unused..end { memory[i] == 0 }

  levels_are_in_order(tree.chunks, level + 1, tree.depth)
  prove every i in unused..end { memory[i] == 0 } by {
    node = (i - start) / node_size
    byte = (i - start) % node_size
    k = if byte < classes_at { byte / 4 } else { (byte - classes_at) / 8 }
    unused_entries_are_blank(tree, memory, used, level, fanout * node + k)
    unfold entry_of(tree.chunks, memory, level, fanout * node + k)
  }
}

pub proof fn zeros_are_sound(tree: Tree, memory: [u8]) {
  require tree.root == Summary {}
    and memory.size == tree.size
    and every byte in memory { byte == 0 }
  claim tree.is_sound(memory) and tree.is_blank_from(memory, 0)

  prove every level in 0..tree.depth {
    every entry in 0..fanout * entries_at(tree.chunks, level + 1) {
      entry_of(tree.chunks, memory, level, entry) == Summary {}
    }
  }
}

pub proof fn classes_are_in_order(a: HoleSize, b: HoleSize) {
  claim if a <= b { class_of(a) <= class_of(b) }
}
