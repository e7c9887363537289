// Walks two trees of the same shape together, to find the parts that a copy can't skip. The whole
// idea is in copying.stet.
//
// A node is busy if a hole starts in one of the chunks under it, in either tree. Otherwise it's
// idle, and is all zeros in both.
part of summaries

// The nodes `first..end` of a level, which are copied in one piece. The next run starts at `next`,
// if there's one.
pub data Run { first: Node, end: Node, next: Node? }

// The nodes from a run's end up to this one are idle.
pub spec fn Tree.idle_until(self, level: Int, run: Run) -> Int { run.next else @node_count(level) }

// Becomes a copy of a tree of the same shape. It's the levels above that say which nodes are busy,
// so this works from the bottom up.
internal inline fn Tree.copy_from(edit self, edit memory: [u8], source: Tree, source_memory: [u8]) {
  proved require @chunks == source.chunks
  proved require @is_sound(memory) and @has_real_leaves(memory)
  proved require source.is_sound(source_memory) and source.has_real_leaves(source_memory)
  claim self == source and memory == source_memory

  for level in 0..@depth {
    level_at = Int(@level_at[level])
    var first: Node = 0
    loop {
      invariant is_copied_below(
        old memory,
        source_memory,
        memory,
        level_start(@chunks, level) + first * node_size,
      )
      decreases @node_count(level) - first

      proof still_guides(self, old memory, source, source_memory, memory, level)
      run = @run_from(memory, source_memory, level, first)
      proof idle_nodes_are_zeros(self, old memory, level, run.end, @idle_until(level, run))
      proof idle_nodes_are_zeros(source, source_memory, level, run.end, @idle_until(level, run))
      (from, to) = (level_at + run.first * node_size, level_at + run.end * node_size)
      memory[from..to].copy_from(source_memory[from..to])
      first = run.next else break
    }
  }

  @root = source.root
}

// Takes one step of the walk along a level. A walk that starts at node 0 has every busy node in one
// of its runs.
internal inline fn Tree.run_from(self, memory: [u8], other: [u8], level: Int, first: Node) -> Run {
  proved require 0 <= level < @depth
    and first < @node_count(level)
    and @guides(memory, other, level)
  claim first == result.first < result.end <= @node_count(level)
  claim if result.next is some(next) { result.end <= next < @node_count(level) }
  claim every skipped in result.end..@idle_until(level, result) {
    not @is_busy(memory, other, level + 1, skipped)
  }

  last = @last_in_run(memory, other, level, first)
  Run { first, end: last + 1, next: @next_busy(memory, other, level, last) }
}

// Returns the last busy node that can be reached from `first` without passing an idle parent. It's
// quicker to copy such a run in one piece than to pick out its busy nodes.
inline fn Tree.last_in_run(self, memory: [u8], other: [u8], level: Int, first: Node) -> Node {
  proved require 0 <= level < @depth
    and first < @node_count(level)
    and @guides(memory, other, level)
  claim first <= result < @node_count(level)

  if level + 1 == @depth { return first }

  var parent = first / fanout
  for next in parent + 1..@nodes_on(level + 1) {
    siblings = @busy_children(memory, other, level + 2, next / fanout)
    if (siblings >> (next % fanout)) & 1 == 0 { break }
    parent = next
  }

  busy = @busy_children(memory, other, level + 1, parent)
  prove busy == 0 or has_bit32(busy, busy.bit_width() - 1)
  max(first, parent * fanout + busy.bit_width() - 1)
}

// Returns the level's next busy node after `node`.
inline fn Tree.next_busy(self, memory: [u8], other: [u8], level: Int, node: Node) -> Node? {
  proved require 0 <= level < @depth and node < @node_count(level) and @guides(memory, other, level)
  claim if result is some(next) { node < next < @node_count(level) }
  claim every skipped in node + 1..(result else @node_count(level)) {
    not @is_busy(memory, other, level + 1, skipped)
  }

  var entry = node
  for high in level + 1..@depth {
    invariant entry < entries_at(@chunks, high) and entry == ancestor(node, high - level - 1)

    // No busy node has been passed, on the way up
    invariant @is_none_below(memory, other, level, node, high, entry + 1)

    later = @busy_children(memory, other, high, entry / fanout) >> (entry % fanout + 1)
    proof passes_idle_entries(self, memory, other, level, node, high, entry, later)
    if later != 0 {
      entry += 1 + later.trailing_zeros()
      for low in reverse level + 1..high {
        invariant ancestor(node, low - level - 1) < entry < entries_at(@chunks, low)

        // or on the way down.
        invariant @is_none_below(memory, other, level, node, low, entry)

        busy = @busy_children(memory, other, low, entry)
        proof takes_the_first_busy_child(self, memory, other, level, node, low, entry, busy)
        entry = entry * fanout + busy.trailing_zeros()
      }

      return entry
    }

    entry /= fanout
  }

  proof none_is_left(self, memory, other, level, node)
  none
}

// Returns a bit for each entry of a node that has a hole, in either tree.
inline fn Tree.busy_children(self, memory: [u8], other: [u8], level: Int, node: Node) -> u32 {
  proved require memory.size == @size and other.size == @size
  proved require 0 <= level < @depth and node < @node_count(level)
  claim @has_busy_children(memory, other, level, node, result)

  proof reads_its_node(self, memory, level, node * fanout)
  proof reads_its_node(self, other, level, node * fanout)
  at = @node_at(level, node * fanout)
  matches(memory, at, any_hole) | matches(other, at, any_hole)
}

inline fn Tree.nodes_on(self, level: Int) -> Size {
  proved require 0 <= level < @depth
  claim result == @node_count(level)

  end = if level + 1 == @depth { @size } else { Int(@level_at[level + 1]) }
  (end - Int(@level_at[level])) / node_size
}
