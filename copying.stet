// Copies one map of holes over another, at a cost that goes by their holes and not their size.
//
// A map's memory is all zeros except where a hole starts or ends. So the two maps can only differ
// where the source has a hole, which has to be copied, or where the target has a stale one, which
// has to be wiped. Copying the source's bytes does both. The maps' trees say where holes start, and
// runs.stet walks the two together to find the runs of groups where either has one. Then:
//
// 1. The edges of each run are copied, along with the group after it, which may have a hole's tag.
// 2. Each map's last hole in the run may end far above it. The tree has that hole's size, which
//    gives its end to within two groups, so those are copied too.
// 3. The tree is copied last, by the same walk, since it's the guide until then.
part of holes

// A group is the chunks that one node of the tree's lowest level covers.
type Group = Node
const granules_per_group = fanout * granules_per_chunk
const group_size = fanout * edges.record_size

// Becomes a copy of a map of the same size.
internal simd fn HoleMap.copy_from(
  edit self,
  edit memory: [u8],
  source: HoleMap,
  source_memory: [u8],
) {
  require @capacity == source.capacity
  proved require @is_sound(memory) and source.is_sound(source_memory)
  claim never panics
  claim identical(self, source) and memory == source_memory

  proof is_ready_to_copy(self, memory)
  proof is_ready_to_copy(source, source_memory)
  proof summaries.guides_to_its_leaves(
    @tree,
    memory[@tree_at..],
    source.tree,
    source_memory[@tree_at..],
  )
  var first: Group = 0
  loop {
    // Every hole of either map that starts below this group has been dealt with.
    invariant @has_copied(memory, source_memory, first)
      and source.has_copied(memory, source_memory, first)
    decreases @tree.chunks - first

    prove memory[@tree_at..] == (old memory)[@tree_at..]
    run = @tree.run_from(memory[@tree_at..], source_memory[@tree_at..], 0, first)
    stale_reach = @reach(memory, run.first, run.end)
    source_reach = source.reach(source_memory, run.first, run.end)

    spec before = memory
    @copy_groups(edit memory, source_memory, run.first, run.end + 1)
    @copy_groups(edit memory, source_memory, stale_reach, stale_reach + 2)
    @copy_groups(edit memory, source_memory, source_reach, source_reach + 2)
    proof copies_a_run(self, old memory, before, memory, source_memory, run, stale_reach)
    proof copies_a_run(source, source_memory, before, memory, source_memory, run, source_reach)
    first = run.next else break
  }

  proof copies_every_edge(self, old memory, source, source_memory, memory)
  @tree.copy_from(edit memory[@tree_at..], source.tree, source_memory[@tree_at..])
  self = source
}

// Copies the edges of the groups `first..end`, as far as the zone goes.
inline fn HoleMap.copy_groups(
  self,
  edit memory: [u8],
  source_memory: [u8],
  first: Group,
  end: Size,
) {
  proved require memory.size == source_memory.size and memory.size >= @tree_at
  proved require first * fanout < @tree.chunks and first <= end <= @tree.chunks + 1
  claim @is_nearer(old memory, memory, source_memory)
  claim @has_groups(memory, source_memory, first, end)

  (from, to) = (first * group_size, min(end * group_size, @tree_at))
  memory[from..to].copy_from(source_memory[from..to])
}

// If a hole starts in the groups `first..end` and ends above group `end`, it ends in the group that
// this returns or the one after. Such a hole is larger than a group, so it's the largest in its
// own.
inline fn HoleMap.reach(self, memory: [u8], first: Group, end: Group) -> Group {
  proved require @has_sound_tree(memory) and first < end and (end - 1) * fanout < @tree.chunks
  claim result * fanout < @tree.chunks and @reaches(first, end, result)

  for group in reverse first..end {
    summary = @tree.summary_of(memory[@tree_at..], group)
    proof describes_its_group(self, memory, group, summary)
    largest = summary.largest
    if largest > 0 { return group + Int(largest) / granules_per_group }
  }

  end - 1
}
