// A ghost of one zone for each policy. A ghost is only a map of holes, with no contents.
//
// The methods take the ghosts' slice of the region, which has the maps and then the forwarding
// table. They're given nothing else that they could change.
part proofs/ghosts

import ./forwarding { Salt }
import ./holes { HoleMap }
import ./judge { Score, Trial }
import ./policies { Policy, policy_count }
import ./spans { Spans }
import ./units { Granules, Pages, page_size, tally }

// The upper limit keeps a trial's totals from overflowing.
pub type TrialLength = Int where 1 <= it < 1 << 32

// The most blocks that the forwarding table ever holds. Those are the ones that a trial allocates,
// and any that it may begin with.
pub type TableRoom = Int where 1 <= it < 1 << 33

// `total_pages` adds up the footprint after each request. A ghost that has run out of room takes no
// further part in the audition.
type Ghost { holes: HoleMap, total_pages: Size = 0, steps: Size = 0, ran_out: Bool = false }

pub type Ghosts {
  each: [Ghost; policy_count],
  pub readonly map_size: Size,
  pub readonly capacity: Granules,
  pub readonly trial_length: TrialLength,
  pub readonly table_room: TableRoom,
  salt: Salt,
  pub readonly incumbent: Policy = :first_fit,  // The real zone's policy.
  pub readonly blocks: Spans,  // The real zone's, as far as the ghosts have been told.
  pub readonly callback: u16 = 0,
  pub readonly requests: Size = 0,
  allocations: Size = 0,
  pub readonly carried: Size = 0,  // The live blocks that were allocated since the copy.
}
  claim every ghost in @each { ghost.holes.capacity == @capacity }
  claim @allocations <= @requests <= @trial_length <= @table_room
  // The table has room for all that the rest of the trial could allocate.
  claim @carried + @trial_length - @allocations <= @table_room
  claim every ghost in @each { ghost.total_pages <= @requests * units.max_pages }
  claim every method {
    @trial_length == old @trial_length and @capacity == old @capacity and @map_size == old @map_size
  }
  claim every method { @table_room == old @table_room }

// The ghosts' memory is this many bytes, which are zeros at first. It's enough for any audition,
// however long it lasts and however fragmented the zone is.
pub fn memory_size(pages: Pages, table_room: TableRoom) -> Size {
  table_at(HoleMap.new(pages).memory_size()) + forwarding.memory_size(table_room)
}

// Returns where the forwarding table starts in the ghosts' memory.
internal inline fn table_at(map_size: Size) -> Size { policy_count * map_size }

pub fn Ghosts.new(
  pages: Pages,
  trial_length: TrialLength,
  table_room: TableRoom,
  hash_secret: u64,
) -> Ghosts {
  require trial_length <= table_room
  claim result.capacity == pages * units.granules_per_page and result.trial_length == trial_length
  claim result.table_room == table_room and result.callback == 0
  claim result.is_new(memory_size(pages, table_room))

  map = HoleMap.new(pages)
  Ghosts {
    each: [Ghost { holes: map }; policy_count],
    map_size: map.memory_size(),
    capacity: map.capacity,
    trial_length,
    table_room,
    salt: Salt.new(hash_secret),
    blocks: Spans.new(),
  }
}

// Starts an audition, by copying a real zone's boundaries into every ghost.
internal fn Ghosts.begin(
  edit self,
  edit memory: [u8],
  real: HoleMap,
  real_memory: [u8],
  blocks: Spans,
  incumbent: Policy,
) {
  require real_memory.size == @map_size and real.capacity == @capacity
  proved require @is_sound(memory) and real.is_sound(real_memory)
  proved require every at: Int { real.is_used(at) == blocks.covers(at) }
  claim never panics
  claim @is_fresh() and @is_sound(memory) and @shadows(memory, real, real_memory, blocks, incumbent)
  claim @carries_nothing(memory) and @are_copies_of(memory, real, real_memory)

  for k, edit ghost in @each {
    invariant every other in 0..policy_count {
      if other < k {
        identical(@each[other], Ghost { holes: real })
          and map_in(memory, @map_size, other) == real_memory
      } else {
        identical(@each[other], (old @each)[other])
          and map_in(memory, @map_size, other) == map_in(old memory, @map_size, other)
      }
    }

    spec before = memory
    proof maps_are_inside(memory, @map_size, k)
    ghost.holes.copy_from(edit memory.chunk(k, @map_size), real, real_memory)
    ghost.total_pages = 0
    ghost.steps = 0
    ghost.ran_out = false
    proof maps_are_apart(before, memory, @map_size, k)
  }

  spec before = memory
  memory[table_at(@map_size)..].fill(0)
  proof table_is_apart(before, memory, @map_size)
  proof starts_as_a_copy(real, table_in(memory, @map_size), @salt, blocks)
  @blocks = blocks
  @incumbent = incumbent
  @requests = 0
  @allocations = 0
  @carried = 0
  @callback = 0
}

// Starts a further trial of the same audition. Only the measurements start afresh.
internal fn Ghosts.call_back(edit self) {
  require @carried + @trial_length <= @table_room and @callback < u16.max_value()
  claim never panics
  claim @carries_on_from(old self)

  for edit ghost in @each {
    ghost.total_pages = 0
    ghost.steps = 0
  }

  @requests = 0
  @allocations = 0
  @callback += 1
}

// Feeds the ghosts an allocation, which the real zone put at `real_start`. Rivals are measured
// against the incumbent's ghost, so the ghosts only stay sound if that one puts it there too.
internal fn Ghosts.allocate(edit self, edit memory: [u8], real_start: Granules, size: Granules) {
  require not @is_done()
  proved require @is_sound(memory) and size >= 1 and real_start + size <= @capacity
  proved require @blocks.is_clear(real_start, real_start + size)
  claim never panics except [units.tally]
  claim has_measured(old self, self) and @allocations == old @allocations + 1
  claim carries_one(old self, old memory, self, memory, real_start, true)
  claim @blocks.is_with(old @blocks, real_start, size) and @incumbent == old @incumbent
  claim (old self).incumbent_map()
        .after_place((old self).incumbent_memory(old memory), @incumbent, size)
      is some(outcome)
    and outcome.is_left_in(@incumbent_map(), @incumbent_memory(memory))
    and (outcome.start != real_start or @is_sound(memory))

  var starts = [u32(0); policy_count]
  for k, edit ghost in @each {
    invariant table_in(memory, @map_size) == table_in(old memory, @map_size)
    invariant every other in 0..policy_count {
      was = (old @each)[other]
      was_in = map_in(old memory, @map_size, other)
      now_in = map_in(memory, @map_size, other)
      if other < k {
        has_placed(was, was_in, Policy.all[other], size, @each[other], now_in, starts[other])
      } else {
        identical(@each[other], was) and now_in == was_in
      }
    }

    spec before = memory
    proof maps_are_inside(memory, @map_size, k)
    starts[k] = ghost.place(edit memory.chunk(k, @map_size), Policy.all[k], size)
    proof maps_are_apart(before, memory, @map_size, k)
  }

  spec before = memory
  prove not forwarding.has(table_in(memory, @map_size), real_start)
  forwarding.put(edit memory[table_at(@map_size)..], @salt, real_start, starts)
  @blocks.add(real_start, size)
  proof table_is_apart(before, memory, @map_size)
  prove every k in 0..policy_count {
    @each[k].ran_out or has_the_blocks(@each[k].holes, table_in(memory, @map_size), k, @blocks)
  } by {
    gains_a_block(
      (old @each)[k].holes,
      table_in(before, @map_size),
      old @blocks,
      @each[k].holes,
      table_in(memory, @map_size),
      @blocks,
      k,
      real_start,
      size,
    )
  }

  @requests += 1
  @allocations += 1
  @carried += 1
}

// Cuts the block that's really at `real_start` down to its first `kept` granules, wherever each
// ghost put it. Keeping none is a free, and only that is a request that the trial measures.
internal inline fn Ghosts.cut(
  edit self,
  edit memory: [u8],
  real_start: Granules,
  size: Granules,
  kept: Granules,
) {
  require kept < size, kept > 0 or not @is_done()
  proved require @is_sound(memory) and @blocks.has(real_start, size)
  proved require every at in real_start..real_start + size { @incumbent_map().is_used(at) }
  claim never panics
  claim if kept == 0 {
    has_measured(old self, self)
      and carries_one(old self, old memory, self, memory, real_start, false)
  } else {
    only_changes_maps(old self, old memory, self, memory)
  }

  claim @is_sound(memory) and @blocks.is_cut_from(old @blocks, real_start, size, kept)
  claim @allocations == old @allocations and @incumbent == old @incumbent
  claim (old self).incumbent_map()
        .after_release((old self).incumbent_memory(old memory), real_start + kept, size - kept)
      is some(outcome)
    and outcome.is_left_in(@incumbent_map(), @incumbent_memory(memory))

  starts = forwarding.get(memory[table_at(@map_size)..], @salt, real_start)
  prove every k in 0..policy_count {
    @each[k].ran_out or every at in starts[k]..starts[k] + size { @each[k].holes.is_used(at) }
  } by {
    has_room_for_a_block(@each[k].holes, table_in(memory, @map_size), k, @blocks, real_start)
  }

  for k, edit ghost in @each {
    invariant table_in(memory, @map_size) == table_in(old memory, @map_size)
    invariant every other in 0..policy_count {
      was = (old @each)[other]
      was_in = map_in(old memory, @map_size, other)
      now_in = map_in(memory, @map_size, other)
      if other < k {
        has_cut(was, was_in, starts[other], size, kept, @each[other], now_in)
      } else {
        identical(@each[other], was) and now_in == was_in
      }
    }

    spec before = memory
    proof maps_are_inside(memory, @map_size, k)
    ghost.cut(edit memory.chunk(k, @map_size), starts[k], size, kept)
    proof maps_are_apart(before, memory, @map_size, k)
  }

  spec before = memory
  if kept == 0 {
    if forwarding.remove(edit memory[table_at(@map_size)..], @salt, real_start) { @carried -= 1 }
    @requests += 1
  }

  @blocks.cut(real_start, size, kept)
  proof table_is_apart(before, memory, @map_size)

  // The search is slow to find these for itself.
  prove table_in(before, @map_size) == table_in(old memory, @map_size)
  prove forwarding.keeps_the_others(
    table_in(before, @map_size),
    table_in(memory, @map_size),
    real_start,
  )
  prove every k in 0..policy_count {
    @each[k].ran_out or has_the_blocks(@each[k].holes, table_in(memory, @map_size), k, @blocks)
  } by {
    cuts_a_block(
      (old @each)[k].holes,
      table_in(before, @map_size),
      old @blocks,
      @each[k].holes,
      table_in(memory, @map_size),
      @blocks,
      k,
      real_start,
      size,
      kept,
    )
  }
}

// Returns the block's start in this ghost, which means nothing if it has run out of room.
inline fn Ghost.place(edit self, edit memory: [u8], policy: Policy, size: Granules) -> u32 {
  proved require @holes.is_sound(memory) and size >= 1 and @total_pages <= 1 << 55
  claim never panics except [units.tally]
  claim has_placed(old self, old memory, policy, size, self, memory, result)

  if @ran_out { return 0 }
  placed = @holes.place(edit memory, policy, size) else {
    @ran_out = true
    return 0
  }

  tally(edit @steps, placed.steps)
  @total_pages += @holes.footprint()
  u32(placed.start)
}

inline fn Ghost.cut(edit self, edit memory: [u8], start: u32, size: Granules, kept: Granules) {
  proved require @holes.is_sound(memory) and kept < size and @total_pages <= 1 << 55
  proved require @ran_out or every at in start..start + size { @holes.is_used(at) }
  claim never panics
  claim has_cut(old self, old memory, start, size, kept, self, memory)

  if @ran_out { return }
  prove @holes.is_used(start + size - 1)
  @holes.release(edit memory, Int(start) + kept, size - kept)
  if kept == 0 { @total_pages += @holes.footprint() }
}

pub fn Ghosts.is_done(self) -> Bool { @requests >= @trial_length }

pub fn Ghosts.trial(self) -> Trial {
  require @is_done()
  claim never panics
  claim @reports(result)

  var trial = Trial { allocations: @allocations, scores: [none; policy_count], callback: @callback }
  for k, ghost in @each {
    if ghost.ran_out { continue }
    footprint = ghost.total_pages.mul_div(page_size, @requests, :floor)
      else panic("a mean is no larger than the zone")
    trial.scores[k] = Score { footprint, steps: ghost.steps }
  }

  trial
}

// The incumbent's map, and its memory.
pub spec fn Ghosts.incumbent_map(self) -> HoleMap { @each[Int(@incumbent)].holes }

pub spec fn Ghosts.incumbent_memory(self, memory: [u8]) -> [u8] {
  map_in(memory, @map_size, Int(@incumbent))
}

// Every ghost is this map, byte for byte.
pub spec fn Ghosts.are_copies_of(self, memory: [u8], real: HoleMap, real_memory: [u8]) -> Bool {
  every k, ghost in @each {
    identical(ghost.holes, real) and map_in(memory, @map_size, k) == real_memory
  }
}

// The incumbent's ghost is the real zone's map, byte for byte.
pub spec fn Ghosts.shadows(
  self,
  memory: [u8],
  real: HoleMap,
  real_memory: [u8],
  blocks: Spans,
  policy: Policy,
) -> Bool {
  @incumbent == policy
    and identical(@incumbent_map(), real)
    and @incumbent_memory(memory) == real_memory
    and every at: Int { @blocks.covering(at) == blocks.covering(at) }
}

// Each ghost that's still running has room set aside for each real block, and for nothing else. The
// incumbent's ghost never runs out of room, and has each block at its real start. Only
// live blocks take up room in the table.
pub spec fn Ghosts.is_sound(self, memory: [u8]) -> Bool {
  opaque
  table = table_in(memory, @map_size)
  maps_end(@map_size) <= memory.size
    and forwarding.is_sound(table, @salt)
    and table.size / forwarding.slot_size > @table_room
    and forwarding.vacancies(table) == table.size / forwarding.slot_size - @carried
    and (every start: Granules { not forwarding.has(table, start) or @blocks.starts_at(start) })
    and (every k, ghost in @each {
      ghost.holes.is_sound(map_in(memory, @map_size, k))
        and (ghost.ran_out or has_the_blocks(ghost.holes, table, k, @blocks))
    })
    and not @each[Int(@incumbent)].ran_out
    and every start: Granules { forwarding.start_in(table, start, Int(@incumbent)) == start }
}

// Whether the block that's really at `start` is one of those that `carried` counts.
pub spec fn Ghosts.carries(self, memory: [u8], start: Int) -> Bool {
  forwarding.has(table_in(memory, @map_size), start)
}

pub spec fn Ghosts.carries_nothing(self, memory: [u8]) -> Bool {
  @carried == 0 and every start: Granules { not @carries(memory, start) }
}

// The block at `start` is carried if it's new, and not if it has been freed. No other has changed.
pub spec fn carries_one(
  before: Ghosts,
  before_memory: [u8],
  after: Ghosts,
  memory: [u8],
  start: Int,
  is_new: Bool,
) -> Bool {
  after.carried
      == before.carried + (if is_new { 1 } else { -Int(before.carries(before_memory, start)) })
    and every other: Granules {
      after.carries(memory, other)
        == if other == start { is_new } else { before.carries(before_memory, other) }
    }
}

// An audition has just begun, and nothing has been measured yet.
pub spec fn Ghosts.is_fresh(self) -> Bool {
  @callback == 0
    and @carried == 0
    and @requests == 0
    and @allocations == 0
    and every ghost in @each {
      not ghost.ran_out and ghost.total_pages == 0 and ghost.steps == 0
    }
}

// A callback has just begun. Nothing has been measured in it, and every ghost is otherwise as it
// was.
pub spec fn Ghosts.carries_on_from(self, before: Ghosts) -> Bool {
  @callback == before.callback + 1
    and identical(self, Ghosts {
      ..before,
      each: @each,
      callback: @callback,
      requests: 0,
      allocations: 0,
    })
    and every k, was in before.each {
      identical(@each[k], Ghost { ..was, total_pages: 0, steps: 0 })
    }
}

// One more request has been counted, and each ghost that's still running has added the footprint
// that it left.
pub spec fn has_measured(before: Ghosts, after: Ghosts) -> Bool {
  after.requests == before.requests + 1
    and after.callback == before.callback
    and every k, ghost in after.each {
      ghost.ran_out
        or not before.each[k].ran_out
          and ghost.total_pages
            == before.each[k].total_pages + ghost.holes.used_pages(ghost.holes.pages())
    }
}

// Nothing has been counted or measured, no ghost has run out of room or come back, and the same
// blocks are carried.
pub spec fn only_changes_maps(
  before: Ghosts,
  before_memory: [u8],
  after: Ghosts,
  memory: [u8],
) -> Bool {
  identical(after, Ghosts { ..before, each: after.each, blocks: after.blocks })
    and (every k, was in before.each {
      identical(after.each[k], Ghost { ..was, holes: after.each[k].holes })
    })
    and table_in(memory, after.map_size) == table_in(before_memory, before.map_size)
}

// Each policy's score is its own ghost's mean footprint and count of steps.
pub spec fn Ghosts.reports(self, trial: Trial) -> Bool {
  @requests > 0
    and trial.allocations == @allocations
    and trial.callback == @callback
    and every k, ghost in @each {
      if trial.scores[k] is some(score) {
        not ghost.ran_out
          and score.footprint == ghost.total_pages * page_size / @requests
          and score.steps == ghost.steps
      } else {
        ghost.ran_out
      }
    }
}
