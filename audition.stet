// An allocator that hands out blocks of one fixed region, and changes its placement policy when
// another would have kept a smaller footprint.
//
// Every so often it copies one zone's block boundaries into a ghost for each policy, and feeds the
// ghosts that zone's requests. A rival that wins several such trials in a row takes the zone over.
// That only affects where later blocks go, so nothing moves.
//
// An audition is the trial that starts from a copy, and then any callbacks. Those are further
// trials in which the ghosts carry on as they stand, so that a slow lead can build up.
//
// This file has the calls and their claims, and schedule.stet runs the rests and trials. The
// theorems, and the definitions that the claims name, are in promises/.

pub module

part schedule, promises/blocks, promises/turns, promises/trials, proofs/audition

import ./books { Books }
import ./ghosts { Ghosts, TableRoom }
import ./judge { Judge }
import ./plan { Plan, books_of }
import ./policies
import ./stretch { Stretch }
import ./switches
import ./units { Granules, granule_size, page_size, tally }

pub type Policy = policies.Policy
pub type Rules = judge.Rules
pub type Percent = judge.Percent
pub type WinCount = judge.WinCount
pub type Trial = judge.Trial
pub type Score = judge.Score
pub type Switch = switches.Switch
pub type TrialLength = ghosts.TrialLength
pub type ZoneCount = plan.ZoneCount
pub type SetupError = plan.SetupError
pub type RestLength = Size where it >= 1
pub type Patience = stretch.Patience

// Time is counted in requests, which are the allocations and frees that succeed.
pub data Options {
  // The region is split into this many equal zones. Each has its own policy, so give one to each
  // part of a program that has its own habits.
  zones: ZoneCount = 1,

  // The policy that every zone starts with.
  policy: Policy = :first_fit,

  // A trial lasts for this many of its zone's requests.
  trial_length: TrialLength = 20_000,

  // The heap serves this many requests before each audition.
  rest_length: RestLength = 180_000,

  // A trial is dropped once it has taken this many times as long as it would if every zone were
  // equally busy, and another zone makes a request. So a quiet zone can't keep the ghosts for good.
  // Nor is a zone auditioned if it has lately had less than an equal share divided by this.
  patience: Patience = 16,

  // An audition may have this many callbacks, while some rival is on course to reach the margin by
  // the last of them. 15 is a good number to start with.
  callbacks: u16 = 0,

  // A callback only begins if at most this many live blocks were allocated since the audition's
  // copy. With callbacks on, the ghosts need 30 bytes for each.
  carried_blocks: u32 = 80_000,

  rules: Rules = Rules {},

  // If someone else chooses your blocks' sizes, draw this at random and keep it from them.
  // Otherwise they can choose sizes that make a trial slow. It only affects timing.
  hash_secret: u64 = 0,
}

// Only a callback begins with blocks in the ghosts' table.
fn Options.table_room(self) -> TableRoom {
  if @callbacks == 0 { @trial_length } else { @trial_length + @carried_blocks }
}

// Why an audition ended. After a finished trial, it's the first of these that applies.
pub type Ending = switched | no_rival_on_course | out_of_callbacks | too_many_carried | dropped

// A call that's refused changes nothing.
pub type Refusal = no_such_zone | zone_full | not_a_block | larger_than_block

Refusal is Shown {
  fn text(self) -> Text {
    match self {
      :no_such_zone => "the heap has no such zone"
      :zone_full => "the zone has no gap that's large enough"
      :not_a_block => "no live block starts at that offset"
      :larger_than_block => "the new size is larger than the block"
    }
  }
}

type Zone { books: Books, judge: Judge, last_trial: Trial? = none, last_ending: Ending? = none }

// Where a live block is, within its zone.
data Block { zone: Size, start: Granules, size: Granules }

pub type Heap {
  region: List<u8>,
  plan: Plan,
  options: Options,
  zones: List<Zone>,
  ghosts: Ghosts,
  stretch: Stretch,
  is_in_trial: Bool = false,
  auditioned: Size,       // The zone of the current trial, or else of the last.
  phase_began: Size = 0,  // The number of requests when the current trial or rest began.
  pub readonly requests: Size = 0,
  pub readonly finished_trials: Size = 0,
  pub readonly dropped_trials: Size = 0,
  pub readonly log: List<Switch> = [],
}
  claim @zones.size == @options.zones and @auditioned < @zones.size
  claim @stretch.counts.size == @zones.size
  claim @zones.size == @plan.zones and @region.size == @plan.size
  // Each zone's books agree with each other, whatever a caller writes in its blocks.
  claim every k, zone in @zones {
    zone.books.holes.capacity * granule_size == @plan.zone_size
      and zone.books.is_sound(@plan.books_in(@region, k))
  }
  claim @ghosts.trial_length == @options.trial_length
  claim @options.callbacks == 0
    or @ghosts.table_room == @options.trial_length + @options.carried_blocks
  // No audition has more callbacks than the caller allows.
  claim @ghosts.callback <= @options.callbacks
  claim @ghosts.capacity * granule_size == @plan.zone_size
    and @ghosts.is_sound(@region[@plan.ghosts_at..])
  // Throughout an audition, the current policy's ghost has every block at its real offset.
  claim if @is_in_trial {
    real = @zones[@auditioned]
    real_memory = real.books.map_in(@plan.books_in(@region, @auditioned))
    @ghosts.shadows(
      @region[@plan.ghosts_at..],
      real.books.holes,
      real_memory,
      real.books.blocks(),
      real.judge.policy,
    )
  }
  // Every zone is judged by the caller's rules.
  claim every zone in @zones { zone.judge.rules == @options.rules }
  // Between calls, a trial always has requests to go.
  claim every pub method except [bytes] {
    if (old self).is_on_time() { @is_on_time() }
  }
  // A policy only changes on the request that finishes one of its zone's trials.
  claim every pub method except [bytes] {
    every k, was in old @zones {
      @zones[k].judge.policy == was.judge.policy or finishes_a_trial(old self, self, k)
    }
  }
  // The options, the region and its division are fixed for good.
  claim every pub method except [bytes] {
    @options == old @options and @plan == old @plan and @region.size == old @region.size
  }
  // No call changes any zone's contents, apart from what a caller writes through `bytes`.
  claim every pub method except [bytes] { @contents() == (old self).contents() }

// Makes a heap in a new region of at most `region_size` bytes. That includes its bookkeeping, and a
// slice of at most `ghost_budget` bytes for the ghosts. They need about a tenth of one zone's size,
// and 30 bytes for each request of a trial. With callbacks on, add 30 for each of `carried_blocks`.
pub fn Heap.new(region_size: Size, ghost_budget: Size, options: Options = Options {}) -> Heap
    fails SetupError {
  claim if succeeds {
    result.region.size <= region_size and result.ghost_size() <= ghost_budget
  }

  claim if succeeds { result.contents().size == options.zones * result.zone_size() }

  claim if succeeds {
    every offset: Int { not result.is_live(offset) }
  }

  // The first rest begins, and zone 0 is first in line.
  claim if succeeds {
    not result.is_in_trial
      and result.requests == 0
      and result.phase_began == 0
      and result.place_in_line(0) == 1
      and every count in result.stretch.counts { count == 0 }
  }

  // Each zone starts on the caller's policy, and no rival has a head start.
  claim if succeeds {
    result.options == options and result.log.is_empty() and every zone in result.zones {
      zone.judge.policy == options.policy
        and zone.judge.recent.is_empty()
        and zone.last_ending is none
    }
  }

  layout = Plan.new(region_size, ghost_budget, options.zones, options.table_room())
  zone = Zone { books: Books.new(layout.pages), judge: Judge.new(options.rules, options.policy) }

  region = List.filled(layout.size, u8(0))
  prove every k in 0..options.zones { zone.books.is_sound(layout.books_in(region, k)) } by {
    books.zeros_are_sound(zone.books, layout.books_in(region, k), layout.pages)
  }

  idle = Ghosts.new(layout.pages, options.trial_length, options.table_room(), options.hash_secret)
  proof ghosts.zeros_are_sound(idle, region[layout.ghosts_at..])
  Heap {
    region,
    plan: layout,
    options,
    zones: List.filled(options.zones, zone),
    ghosts: idle,
    stretch: Stretch.new(options.zones),
    auditioned: options.zones - 1,
  }
}

// Returns the offset of a new block of at least `size` bytes, which is a multiple of 16. The block
// isn't cleared, so it may hold what an earlier one did.
pub fn Heap.allocate(edit self, size: Size, zone: Int = 0) -> Size fails Refusal {
  spec rounded = max(size + 15, 16) / 16 * 16

  claim never panics except [units.tally, Heap.is_auditioning]
  claim terminates

  // A request is only refused for a good reason, and then nothing changes.
  claim if not 0 <= zone < @zones.size {
    fails :no_such_zone
  } else if (old self).has_gap(zone, rounded) {
    succeeds
  } else {
    fails :zone_full
  }

  claim if fails { identical(self, old self) }

  // The block is put in a gap of its zone, and every other block stays as it was.
  claim if succeeds {
    (old self).is_gap(zone, result, rounded) and changes_one_block(old self, self, result, rounded)
  }

  claim if succeeds { keeps_to_its_zone(old self, self, zone) }
  claim if succeeds { holds_auditions(old self, self, zone) }
  claim if succeeds { carries_its_blocks(old self, self, zone, result, true) }

  claim starts_from_copies(old self, self)
  claim logs_its_switches(old self, self)

  if not 0 <= zone < @zones.size { fail :no_such_zone }
  if size > @plan.zone_size { fail :zone_full }
  granules = granules_for(size)
  start = @place(zone, granules) else {
    proof is_full(old self, zone, granules)
    fail :zone_full
  }

  @count_request(zone)
  proof fills_a_gap(old self, zone, start, granules)
  proof changes_one_offset(old self, self, zone, start, granules)
  zone * @plan.zone_size + start * granule_size
}

// Frees the block that starts at `offset`. A later block may be given the same offset.
pub fn Heap.free(edit self, offset: Int) fails Refusal {
  spec zone = offset / (old self).zone_size()

  claim never panics except [units.tally, Heap.is_auditioning]
  claim terminates

  // Only a live block can be freed, and any can. Every other block stays as it was.
  claim if (old self).is_live(offset) {
    succeeds and changes_one_block(old self, self, offset, 0)
  } else {
    fails :not_a_block
  }

  claim if fails { identical(self, old self) }
  claim if succeeds { keeps_to_its_zone(old self, self, zone) }
  claim if succeeds { holds_auditions(old self, self, zone) }
  claim if succeeds { carries_its_blocks(old self, self, zone, offset, false) }

  claim starts_from_copies(old self, self)
  claim logs_its_switches(old self, self)

  block = @block_at(offset)
  @cut(block, 0)
  @count_request(block.zone)
  proof changes_one_offset(old self, self, block.zone, block.start, 0)
}

// Cuts the block that starts at `offset` down to `size` bytes, rounded up as an allocation's are.
// It keeps its offset and that much of its contents, and the rest is free at once. A block never
// grows. This only corrects an earlier allocation, so it isn't counted as a request.
pub fn Heap.shrink(edit self, offset: Int, size: Size) fails Refusal {
  spec zone = offset / (old self).zone_size()
  spec rounded = max(size + 15, 16) / 16 * 16
  spec had = (old self).block_size(offset)

  claim never panics except [Heap.is_auditioning]
  claim terminates

  // Any live block can be shrunk to its own size or less. Every other block stays as it was.
  claim if not (old self).is_live(offset) {
    fails :not_a_block
  } else if rounded > had {
    fails :larger_than_block
  } else {
    succeeds and changes_one_block(old self, self, offset, rounded)
  }

  claim if fails or rounded == had { identical(self, old self) }

  // The rest of its room is a gap at once, so a later block can have it.
  claim if succeeds and rounded < had { @is_gap(zone, offset + rounded, had - rounded) }

  claim if succeeds { keeps_to_its_zone(old self, self, zone) }
  claim is_not_a_request(old self, self)

  block = @block_at(offset)
  kept = granules_for(size)
  if kept > block.size { fail :larger_than_block }
  if kept == block.size { return }

  @cut(block, kept)
  proof changes_one_offset(old self, self, block.zone, block.start, kept)
  proof fills_a_gap(self, block.zone, block.start + kept, block.size - kept)
}

// Returns a live block's contents, to read or to change. Their size is what was last asked for,
// rounded up to a multiple of 16.
pub fn Heap.bytes(self, offset: Int) -> edit [u8] fails Refusal {
  block = @block_at(offset)
  @region[offset..offset + block.size * granule_size]
}

// Returns how many bytes of blocks each zone can hold.
pub fn Heap.zone_size(self) -> Size { @plan.zone_size }

// Returns the size of the ghosts' slice of the region, which never changes.
pub fn Heap.ghost_size(self) -> Size { @region.size - @plan.ghosts_at }

pub fn Heap.policy(self, zone: Int = 0) -> Policy fails Refusal {
  claim if 0 <= zone < @zones.size {
    succeeds and result == @zones[zone].judge.policy
  } else {
    fails :no_such_zone
  }

  @zone(zone).judge.policy
}

// Returns the bytes of the 4 KiB pages that hold part of a zone's live blocks.
pub fn Heap.footprint(self, zone: Int = 0) -> Size fails Refusal {
  claim if 0 <= zone < @zones.size {
    succeeds and result == @zones[zone].books.holes.used_pages(@plan.pages) * page_size
  } else {
    fails :no_such_zone
  }

  @zone(zone).books.holes.footprint() * page_size
}

// Returns a zone's latest finished trial, whether or not it led to a switch.
pub fn Heap.last_trial(self, zone: Int = 0) -> Trial? fails Refusal {
  claim if 0 <= zone < @zones.size {
    succeeds and result == @zones[zone].last_trial
  } else {
    fails :no_such_zone
  }

  @zone(zone).last_trial
}

// Returns why the latest of a zone's auditions to end did so, or none if none has ended.
pub fn Heap.last_ending(self, zone: Int = 0) -> Ending? fails Refusal {
  claim if 0 <= zone < @zones.size {
    succeeds and result == @zones[zone].last_ending
  } else {
    fails :no_such_zone
  }

  @zone(zone).last_ending
}

// Removes the log's entries and returns them, oldest first. The heap never drops one itself.
pub fn Heap.take_log(edit self) -> List<Switch> {
  claim result == old @log and identical(self, Heap { ..old self, log: [] })

  replace(edit @log, [])
}

// Even an empty block takes a granule, so that it has an offset of its own.
inline fn granules_for(size: Size) -> Size { max(size.ceil_div(granule_size), 1) }

fn Heap.zone(self, zone: Int) -> read Zone fails Refusal {
  @zones.get(zone) else fail :no_such_zone
}

inline fn Heap.block_at(self, offset: Int) -> Block fails Refusal {
  claim never panics
  claim if @is_live(offset) {
    succeeds
      and result.zone < @zones.size
      and result.zone == offset / @plan.zone_size
      and offset == result.zone * @plan.zone_size + result.start * granule_size
      and @zones[result.zone].books.blocks().has(result.start, result.size)
      and @block_size(offset) == result.size * granule_size
      and offset + @block_size(offset) <= @plan.books_at
  } else {
    fails :not_a_block
  }

  if not 0 <= offset < @plan.books_at or offset % granule_size != 0 { fail :not_a_block }
  zone = offset / @plan.zone_size
  start = offset % @plan.zone_size / granule_size
  proof plan.books_are_inside(@plan, @region, zone)
  proof blocks_stay_in_their_zones(self, offset)
  size = @zones[zone].books.size_of(books_of(@region, @plan, zone), start) else fail :not_a_block
  Block { zone, start, size }
}

// Finds room for a block in a zone's books, and has any ghosts of that zone do the same.
inline fn Heap.place(edit self, zone: Size, size: Granules) -> Granules? {
  proved require zone < @zones.size and size >= 1

  is_fed = @is_auditioning(zone)
  edit home = @zones[zone]
  proof plan.books_are_inside(@plan, @region, zone)
  start = try home.books.allocate(edit books_of(edit @region, @plan, zone), home.judge.policy, size)
  proof plan.books_are_inside(@plan, @region, zone)
  proof plan.books_are_apart(@plan, old @region, @region, zone)
  if is_fed {
    spec before = @region
    @ghosts.allocate(edit @region[@plan.ghosts_at..], start, size)
    proof plan.ghosts_are_apart(@plan, before, @region)
  }

  start
}

// Cuts a block down to its first `kept` granules, in its zone's books and in any ghosts of that
// zone. Keeping none frees it.
inline fn Heap.cut(edit self, block: Block, kept: Granules) {
  proved require block.zone < @zones.size and kept < block.size
  proved require @zones[block.zone].books.blocks().has(block.start, block.size)

  is_fed = @is_auditioning(block.zone)
  proof plan.books_are_inside(@plan, @region, block.zone)
  @zones[block.zone].books.cut(
    edit books_of(edit @region, @plan, block.zone),
    block.start,
    block.size,
    kept,
  )
  proof plan.books_are_inside(@plan, @region, block.zone)
  proof plan.books_are_apart(@plan, old @region, @region, block.zone)
  if is_fed {
    spec before = @region
    proof books.map_is_sound(
      (old @zones)[block.zone].books,
      @plan.books_in(old @region, block.zone),
    )
    @ghosts.cut(edit @region[@plan.ghosts_at..], block.start, block.size, kept)
    proof plan.ghosts_are_apart(@plan, before, @region)
  }
}
