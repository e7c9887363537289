// An allocator that hands out blocks of one fixed region, and changes its placement policy when
// another would have kept a smaller footprint.
//
// Every so often it copies one zone's block boundaries into a ghost for each policy, and feeds the
// ghosts that zone's requests. A rival that wins several such trials in a row takes the zone over.
// That only affects where later blocks go, so nothing moves.
//
// An audition is the trial that starts from a copy, and then any callbacks. Those are further
// trials in which the ghosts carry on as they stand, so that a slow lead can build up.

pub module

part proofs/audition

import ./books { Books }
import ./ghosts { Ghosts, TableRoom }
import ./judge { Judge }
import ./plan { Plan, books_of }
import ./policies
import ./stretch { Stretch }
import ./switches
import ./units { Granules, granule_size, page_size, tally }

pub type Policy = policies.Policy
pub type Rules = judge.Rules
pub type Percent = judge.Percent
pub type WinCount = judge.WinCount
pub type Trial = judge.Trial
pub type Score = judge.Score
pub type Switch = switches.Switch
pub type TrialLength = ghosts.TrialLength
pub type ZoneCount = plan.ZoneCount
pub type SetupError = plan.SetupError
pub type RestLength = Size where it >= 1
pub type Patience = stretch.Patience

// Time is counted in requests, which are the allocations and frees that succeed.
pub data Options {
  // The region is split into this many equal zones. Each has its own policy, so give one to each
  // part of a program that has its own habits.
  zones: ZoneCount = 1,

  // The policy that every zone starts with.
  policy: Policy = :first_fit,

  // A trial lasts for this many of its zone's requests.
  trial_length: TrialLength = 20_000,

  // The heap serves this many requests before each audition.
  rest_length: RestLength = 180_000,

  // A trial is dropped once it has taken this many times as long as it would if every zone were
  // equally busy, and another zone makes a request. So a quiet zone can't keep the ghosts for good.
  // Nor is a zone auditioned if it has lately had less than an equal share divided by this.
  patience: Patience = 16,

  // An audition may have this many callbacks, while some rival is on course to reach the margin by
  // the last of them. 15 is a good number to start with.
  callbacks: u16 = 0,

  // A callback only begins if at most this many live blocks were allocated since the audition's
  // copy. With callbacks on, the ghosts need 30 bytes for each.
  carried_blocks: u32 = 80_000,

  rules: Rules = Rules {},

  // If someone else chooses your blocks' sizes, draw this at random and keep it from them.
  // Otherwise they can choose sizes that make a trial slow. It only affects timing.
  hash_secret: u64 = 0,
}

// Only a callback begins with blocks in the ghosts' table.
fn Options.table_room(self) -> TableRoom {
  if @callbacks == 0 { @trial_length } else { @trial_length + @carried_blocks }
}

// Why an audition ended. After a finished trial, it's the first of these that applies.
pub type Ending = switched | no_rival_on_course | out_of_callbacks | too_many_carried | dropped

// A call that's refused changes nothing.
pub type Refusal = no_such_zone | zone_full | not_a_block | larger_than_block

Refusal is Shown {
  fn text(self) -> Text {
    match self {
      :no_such_zone => "the heap has no such zone"
      :zone_full => "the zone has no gap that's large enough"
      :not_a_block => "no live block starts at that offset"
      :larger_than_block => "the new size is larger than the block"
    }
  }
}

type Zone { books: Books, judge: Judge, last_trial: Trial? = none, last_ending: Ending? = none }

// Where a live block is, within its zone.
data Block { zone: Size, start: Granules, size: Granules }

pub type Heap {
  region: List<u8>,
  plan: Plan,
  options: Options,
  zones: List<Zone>,
  ghosts: Ghosts,
  stretch: Stretch,
  is_in_trial: Bool = false,
  auditioned: Size,       // The zone of the current trial, or else of the last.
  phase_began: Size = 0,  // The number of requests when the current trial or rest began.
  pub readonly requests: Size = 0,
  pub readonly finished_trials: Size = 0,
  pub readonly dropped_trials: Size = 0,
  pub readonly log: List<Switch> = [],
}
  claim @zones.size == @options.zones and @auditioned < @zones.size
  claim @stretch.counts.size == @zones.size
  claim @zones.size == @plan.zones and @region.size == @plan.size
  // Each zone's books agree with each other, whatever a caller writes in its blocks.
  claim every k, zone in @zones {
    zone.books.holes.capacity * granule_size == @plan.zone_size
      and zone.books.is_sound(@plan.books_in(@region, k))
  }
  claim @ghosts.trial_length == @options.trial_length
  claim @options.callbacks == 0
    or @ghosts.table_room == @options.trial_length + @options.carried_blocks
  // No audition has more callbacks than the caller allows.
  claim @ghosts.callback <= @options.callbacks
  claim @ghosts.capacity * granule_size == @plan.zone_size
    and @ghosts.is_sound(@region[@plan.ghosts_at..])
  // Throughout an audition, the current policy's ghost has every block at its real offset.
  claim if @is_in_trial {
    real = @zones[@auditioned]
    real_memory = real.books.map_in(@plan.books_in(@region, @auditioned))
    @ghosts.shadows(
      @region[@plan.ghosts_at..],
      real.books.holes,
      real_memory,
      real.books.blocks(),
      real.judge.policy,
    )
  }
  // Every zone is judged by the caller's rules.
  claim every zone in @zones { zone.judge.rules == @options.rules }
  // Between calls, a trial always has requests to go.
  claim every pub method except [bytes] {
    if (old self).is_on_time() { @is_on_time() }
  }
  // A policy only changes on the request that finishes one of its zone's trials.
  claim every pub method except [bytes] {
    every k, was in old @zones {
      @zones[k].judge.policy == was.judge.policy or finishes_a_trial(old self, self, k)
    }
  }
  // The options, the region and its division are fixed for good.
  claim every pub method except [bytes] {
    @options == old @options and @plan == old @plan and @region.size == old @region.size
  }
  // No call changes any zone's contents, apart from what a caller writes through `bytes`.
  claim every pub method except [bytes] { @contents() == (old self).contents() }

// Makes a heap in a new region of at most `region_size` bytes. That includes its bookkeeping, and a
// slice of at most `ghost_budget` bytes for the ghosts. They need about a tenth of one zone's size,
// and 30 bytes for each request of a trial. With callbacks on, add 30 for each of `carried_blocks`.
pub fn Heap.new(region_size: Size, ghost_budget: Size, options: Options = Options {}) -> Heap
    fails SetupError {
  claim if succeeds {
    result.region.size <= region_size and result.ghost_size() <= ghost_budget
  }

  claim if succeeds { result.contents().size == options.zones * result.zone_size() }

  claim if succeeds {
    every offset: Int { not result.is_live(offset) }
  }

  // The first rest begins, and zone 0 is first in line.
  claim if succeeds {
    not result.is_in_trial
      and result.requests == 0
      and result.phase_began == 0
      and result.place_in_line(0) == 1
      and every count in result.stretch.counts { count == 0 }
  }

  // Each zone starts on the caller's policy, and no rival has a head start.
  claim if succeeds {
    result.options == options and result.log.is_empty() and every zone in result.zones {
      zone.judge.policy == options.policy
        and zone.judge.recent.is_empty()
        and zone.last_ending is none
    }
  }

  layout = Plan.new(region_size, ghost_budget, options.zones, options.table_room())
  zone = Zone { books: Books.new(layout.pages), judge: Judge.new(options.rules, options.policy) }

  region = List.filled(layout.size, u8(0))
  prove every k in 0..options.zones { zone.books.is_sound(layout.books_in(region, k)) } by {
    books.zeros_are_sound(zone.books, layout.books_in(region, k), layout.pages)
  }

  idle = Ghosts.new(layout.pages, options.trial_length, options.table_room(), options.hash_secret)
  proof ghosts.zeros_are_sound(idle, region[layout.ghosts_at..])
  Heap {
    region,
    plan: layout,
    options,
    zones: List.filled(options.zones, zone),
    ghosts: idle,
    stretch: Stretch.new(options.zones),
    auditioned: options.zones - 1,
  }
}

// Returns the offset of a new block of at least `size` bytes, which is a multiple of 16. The block
// isn't cleared, so it may hold what an earlier one did.
pub fn Heap.allocate(edit self, size: Size, zone: Int = 0) -> Size fails Refusal {
  spec rounded = max(size + 15, 16) / 16 * 16

  claim never panics except [units.tally, Heap.is_auditioning]
  claim terminates

  // A request is only refused for a good reason, and then nothing changes.
  claim if not 0 <= zone < @zones.size {
    fails :no_such_zone
  } else if (old self).has_gap(zone, rounded) {
    succeeds
  } else {
    fails :zone_full
  }

  claim if fails { identical(self, old self) }

  // The block is put in a gap of its zone, and every other block stays as it was.
  claim if succeeds {
    (old self).is_gap(zone, result, rounded) and changes_one_block(old self, self, result, rounded)
  }

  claim if succeeds { keeps_to_its_zone(old self, self, zone) }
  claim if succeeds { holds_auditions(old self, self, zone) }
  claim if succeeds { carries_its_blocks(old self, self, zone, result, true) }

  claim starts_from_copies(old self, self)
  claim logs_its_switches(old self, self)

  if not 0 <= zone < @zones.size { fail :no_such_zone }
  if size > @plan.zone_size { fail :zone_full }
  granules = granules_for(size)
  start = @place(zone, granules) else {
    proof is_full(old self, zone, granules)
    fail :zone_full
  }

  @count_request(zone)
  proof fills_a_gap(old self, zone, start, granules)
  proof changes_one_offset(old self, self, zone, start, granules)
  zone * @plan.zone_size + start * granule_size
}

// Frees the block that starts at `offset`. A later block may be given the same offset.
pub fn Heap.free(edit self, offset: Int) fails Refusal {
  spec zone = offset / (old self).zone_size()

  claim never panics except [units.tally, Heap.is_auditioning]
  claim terminates

  // Only a live block can be freed, and any can. Every other block stays as it was.
  claim if (old self).is_live(offset) {
    succeeds and changes_one_block(old self, self, offset, 0)
  } else {
    fails :not_a_block
  }

  claim if fails { identical(self, old self) }
  claim if succeeds { keeps_to_its_zone(old self, self, zone) }
  claim if succeeds { holds_auditions(old self, self, zone) }
  claim if succeeds { carries_its_blocks(old self, self, zone, offset, false) }

  claim starts_from_copies(old self, self)
  claim logs_its_switches(old self, self)

  block = @block_at(offset)
  @cut(block, 0)
  @count_request(block.zone)
  proof changes_one_offset(old self, self, block.zone, block.start, 0)
}

// Cuts the block that starts at `offset` down to `size` bytes, rounded up as an allocation's are.
// It keeps its offset and that much of its contents, and the rest is free at once. A block never
// grows. This only corrects an earlier allocation, so it isn't counted as a request.
pub fn Heap.shrink(edit self, offset: Int, size: Size) fails Refusal {
  spec zone = offset / (old self).zone_size()
  spec rounded = max(size + 15, 16) / 16 * 16
  spec had = (old self).block_size(offset)

  claim never panics except [Heap.is_auditioning]
  claim terminates

  // Any live block can be shrunk to its own size or less. Every other block stays as it was.
  claim if not (old self).is_live(offset) {
    fails :not_a_block
  } else if rounded > had {
    fails :larger_than_block
  } else {
    succeeds and changes_one_block(old self, self, offset, rounded)
  }

  claim if fails or rounded == had { identical(self, old self) }

  // The rest of its room is a gap at once, so a later block can have it.
  claim if succeeds and rounded < had { @is_gap(zone, offset + rounded, had - rounded) }

  claim if succeeds { keeps_to_its_zone(old self, self, zone) }
  claim is_not_a_request(old self, self)

  block = @block_at(offset)
  kept = granules_for(size)
  if kept > block.size { fail :larger_than_block }
  if kept == block.size { return }

  @cut(block, kept)
  proof changes_one_offset(old self, self, block.zone, block.start, kept)
  proof fills_a_gap(self, block.zone, block.start + kept, block.size - kept)
}

// Returns a live block's contents, to read or to change. Their size is what was last asked for,
// rounded up to a multiple of 16.
pub fn Heap.bytes(self, offset: Int) -> edit [u8] fails Refusal {
  block = @block_at(offset)
  @region[offset..offset + block.size * granule_size]
}

// Returns how many bytes of blocks each zone can hold.
pub fn Heap.zone_size(self) -> Size { @plan.zone_size }

// Returns the size of the ghosts' slice of the region, which never changes.
pub fn Heap.ghost_size(self) -> Size { @region.size - @plan.ghosts_at }

pub fn Heap.policy(self, zone: Int = 0) -> Policy fails Refusal {
  claim if 0 <= zone < @zones.size {
    succeeds and result == @zones[zone].judge.policy
  } else {
    fails :no_such_zone
  }

  @zone(zone).judge.policy
}

// Returns the bytes of the 4 KiB pages that hold part of a zone's live blocks.
pub fn Heap.footprint(self, zone: Int = 0) -> Size fails Refusal {
  claim if 0 <= zone < @zones.size {
    succeeds and result == @zones[zone].books.holes.used_pages(@plan.pages) * page_size
  } else {
    fails :no_such_zone
  }

  @zone(zone).books.holes.footprint() * page_size
}

// Returns a zone's latest finished trial, whether or not it led to a switch.
pub fn Heap.last_trial(self, zone: Int = 0) -> Trial? fails Refusal {
  claim if 0 <= zone < @zones.size {
    succeeds and result == @zones[zone].last_trial
  } else {
    fails :no_such_zone
  }

  @zone(zone).last_trial
}

// Returns why the latest of a zone's auditions to end did so, or none if none has ended.
pub fn Heap.last_ending(self, zone: Int = 0) -> Ending? fails Refusal {
  claim if 0 <= zone < @zones.size {
    succeeds and result == @zones[zone].last_ending
  } else {
    fails :no_such_zone
  }

  @zone(zone).last_ending
}

// Removes the log's entries and returns them, oldest first. The heap never drops one itself.
pub fn Heap.take_log(edit self) -> List<Switch> {
  claim result == old @log and identical(self, Heap { ..old self, log: [] })

  replace(edit @log, [])
}

// Even an empty block takes a granule, so that it has an offset of its own.
inline fn granules_for(size: Size) -> Size { max(size.ceil_div(granule_size), 1) }

fn Heap.zone(self, zone: Int) -> read Zone fails Refusal {
  @zones.get(zone) else fail :no_such_zone
}

inline fn Heap.block_at(self, offset: Int) -> Block fails Refusal {
  claim never panics
  claim if @is_live(offset) {
    succeeds
      and result.zone < @zones.size
      and result.zone == offset / @plan.zone_size
      and offset == result.zone * @plan.zone_size + result.start * granule_size
      and @zones[result.zone].books.blocks().has(result.start, result.size)
      and @block_size(offset) == result.size * granule_size
      and offset + @block_size(offset) <= @plan.books_at
  } else {
    fails :not_a_block
  }

  if not 0 <= offset < @plan.books_at or offset % granule_size != 0 { fail :not_a_block }
  zone = offset / @plan.zone_size
  start = offset % @plan.zone_size / granule_size
  proof plan.books_are_inside(@plan, @region, zone)
  proof blocks_stay_in_their_zones(self, offset)
  size = @zones[zone].books.size_of(books_of(@region, @plan, zone), start) else fail :not_a_block
  Block { zone, start, size }
}

// Finds room for a block in a zone's books, and has any ghosts of that zone do the same.
inline fn Heap.place(edit self, zone: Size, size: Granules) -> Granules? {
  proved require zone < @zones.size and size >= 1

  is_fed = @is_auditioning(zone)
  edit home = @zones[zone]
  proof plan.books_are_inside(@plan, @region, zone)
  start = try home.books.allocate(edit books_of(edit @region, @plan, zone), home.judge.policy, size)
  proof plan.books_are_inside(@plan, @region, zone)
  proof plan.books_are_apart(@plan, old @region, @region, zone)
  if is_fed {
    spec before = @region
    @ghosts.allocate(edit @region[@plan.ghosts_at..], start, size)
    proof plan.ghosts_are_apart(@plan, before, @region)
  }

  start
}

// Cuts a block down to its first `kept` granules, in its zone's books and in any ghosts of that
// zone. Keeping none frees it.
inline fn Heap.cut(edit self, block: Block, kept: Granules) {
  proved require block.zone < @zones.size and kept < block.size
  proved require @zones[block.zone].books.blocks().has(block.start, block.size)

  is_fed = @is_auditioning(block.zone)
  proof plan.books_are_inside(@plan, @region, block.zone)
  @zones[block.zone].books.cut(
    edit books_of(edit @region, @plan, block.zone),
    block.start,
    block.size,
    kept,
  )
  proof plan.books_are_inside(@plan, @region, block.zone)
  proof plan.books_are_apart(@plan, old @region, @region, block.zone)
  if is_fed {
    spec before = @region
    proof books.map_is_sound(
      (old @zones)[block.zone].books,
      @plan.books_in(old @region, block.zone),
    )
    @ghosts.cut(edit @region[@plan.ghosts_at..], block.start, block.size, kept)
    proof plan.ghosts_are_apart(@plan, before, @region)
  }
}

// Whether the ghosts are following this zone. The claim about `is_on_time` rules out the panic. It
// can't be a claim on every Heap, since `count_request` is given one whose trial has just had its
// last request.
inline fn Heap.is_auditioning(self, zone: Int) -> Bool {
  if not @is_in_trial or zone != @auditioned { return false }
  if @ghosts.is_done() { panic("a trial ends with its last request") }
  true
}

// Counts a request that has just been served, and fed to any ghosts of its zone. That may end a
// rest or a trial.
inline fn Heap.count_request(edit self, zone: Size) {
  require zone < @zones.size
  claim never panics except [units.tally]

  // Nothing in the region changes but the ghosts' slice.
  claim @region.first_items(@plan.ghosts_at) == (old @region).first_items(@plan.ghosts_at)
  claim @options == old @options and @plan == old @plan and @region.size == old @region.size
  claim @zones.size == old @zones.size
    and every k in 0..@zones.size { identical(@zones[k].books, (old @zones)[k].books) }
  claim every k, was in old @zones {
    identical(@zones[k], was) or (old @is_in_trial and k == old @auditioned)
  }

  claim takes_turns(old self, self, zone) and acts_on_its_trials(old self, old @ghosts, self, zone)

  // The ghosts' maps are only copied as an audition begins, and never between its trials.
  claim if @is_in_trial and not old @is_in_trial {
    @ghosts.carries_nothing(@region[@plan.ghosts_at..])
  } else {
    @region == old @region
  }

  claim starts_from_copies(old self, self)
  claim logs_its_switches(old self, self)

  tally(edit @requests)
  @stretch.count_request(zone)
  elapsed = @requests - @phase_began

  if not @is_in_trial {
    if elapsed >= @options.rest_length { @begin_audition() }
  } else if zone == @auditioned {
    if @ghosts.is_done() { @finish_trial() }
  } else if elapsed / @options.zones >= @options.trial_length * @options.patience {
    @drop_trial()
  }
}

// The zones that keep pace take turns.
fn Heap.begin_audition(edit self) {
  @auditioned = @stretch.next_in_line(@auditioned, @options.patience)
  @stretch.restart()
  @is_in_trial = true
  @phase_began = @requests

  real = @zones[@auditioned]
  proof plan.books_are_inside(@plan, @region, @auditioned)
  proof books.map_is_sound(real.books, @plan.books_in(@region, @auditioned))
  proof ghosts.fit_the_zone(@ghosts, @region[@plan.ghosts_at..], real.books.holes)
  @region.edit_split(@plan.ghosts_at, (edit rest, edit memory) => {
    holes = real.books.holes
    @ghosts.begin(
      edit memory,
      holes,
      books_of(rest, @plan, @auditioned)[..holes.memory_size()],
      real.books.ledger.blocks,
      real.judge.policy,
    )
  })

  proof plan.ghosts_are_apart(@plan, old @region, @region)
}

fn Heap.finish_trial(edit self) {
  trial = @ghosts.trial()
  edit zone = @zones[@auditioned]
  zone.last_trial = trial
  ending: Ending? = if zone.judge.hear(trial) is some(verdict) {
    @log.push(Switch {
      request: @requests,
      zone: @auditioned,
      from: verdict.from,
      to: verdict.to,
      rules: zone.judge.rules,
      trials: verdict.trials,
    })

    :switched
  } else if not zone.judge.has_rival_on_course(trial, @options.callbacks) {
    :no_rival_on_course
  } else if trial.callback == @options.callbacks {
    :out_of_callbacks
  } else if @ghosts.carried > @options.carried_blocks {
    :too_many_carried
  } else {
    none
  }

  if ending is none {
    @ghosts.call_back()
    proof ghosts.stay_sound_in_a_callback(old @ghosts, @ghosts, @region[@plan.ghosts_at..])
  } else {
    zone.last_ending = ending
    @is_in_trial = false
  }

  @phase_began = @requests
  tally(edit @finished_trials)
}

fn Heap.drop_trial(edit self) {
  edit zone = @zones[@auditioned]
  zone.judge.end_streaks()
  zone.last_ending = :dropped
  @is_in_trial = false
  @phase_began = @requests
  tally(edit @dropped_trials)
}

// The claims above are written in terms of these definitions, which are never compiled.

// The part of the region that blocks are handed out from.
pub spec fn Heap.contents(self) -> [u8] { @region[..min(@plan.books_at, @region.size)] }

// A trial that has had all of its requests is over.
pub spec fn Heap.is_on_time(self) -> Bool { not @is_in_trial or not @ghosts.is_done() }

// A request leaves the other zones' books alone. Unless one of them was in a trial, it changes
// nothing else about them either, so a zone that's passed over stays just as it was.
pub spec fn keeps_to_its_zone(before: Heap, after: Heap, served: Int) -> Bool {
  after.zones.size == before.zones.size and every k, zone in before.zones {
    if k != served {
      after.plan.books_in(after.region, k) == before.plan.books_in(before.region, k)
        and (identical(after.zones[k], zone) or (before.is_in_trial and k == before.auditioned))
    }
  }
}

// Only the zones' books and the ghosts' maps may have changed. So no count, turn, score, streak or
// policy has, and nor has the log.
pub spec fn is_not_a_request(before: Heap, after: Heap) -> Bool {
  was_in = before.region[before.plan.ghosts_at..]
  now_in = after.region[after.plan.ghosts_at..]
  identical(after, Heap {
    ..before,
    region: after.region,
    zones: after.zones,
    ghosts: after.ghosts,
  })
    and (every k, was in before.zones {
      identical(after.zones[k], Zone { ..was, books: after.zones[k].books })
    })
    and ghosts.only_changes_maps(before.ghosts, was_in, after.ghosts, now_in)
}

// What a request that's served in zone `served` does to the auditions. `fed` is the ghosts once
// they've had the request, and before any trial begins.
pub spec fn holds_auditions(before: Heap, after: Heap, served: Int) -> Bool {
  takes_turns(before, after, served) and any fed: Ghosts {
    measures_its_trials(before, fed, served) and acts_on_its_trials(before, fed, after, served)
  }
}

spec fn acts_on_its_trials(before: Heap, fed: Ghosts, after: Heap, served: Int) -> Bool {
  judges_its_trials(before, fed, after, served)
    and ends_its_auditions(before, fed, after)
    and readies_its_ghosts(before, fed, after)
}

// The size in bytes of the live block that starts at an offset, or 0 if there's none.
pub spec fn Heap.block_size(self, offset: Int) -> Int {
  opaque

  claim result >= 0

  if offset < 0 or offset % granule_size != 0 { return 0 }
  zone = @zones.get(offset / @plan.zone_size) else return 0
  zone.books.blocks().size_at(offset % @plan.zone_size / granule_size) * granule_size
}

pub spec fn Heap.is_live(self, offset: Int) -> Bool { @block_size(offset) > 0 }

// No two live blocks overlap, in any heap that the calls above can make.
pub proof fn blocks_never_overlap(heap: Heap, low: Int, high: Int) {
  require heap.is_live(low) and heap.is_live(high) and low < high
  claim low + heap.block_size(low) <= high

  // Each is inside its own zone, and the blocks of one zone are a Spans, which keeps them apart.
  blocks_stay_in_their_zones(heap, low)
  blocks_stay_in_their_zones(heap, high)
}

// `bytes` lends just a live block's own part of the contents.
pub proof fn lends_only_live_blocks(heap: Heap, offset: Int) {
  claim if heap.is_live(offset) {
    heap.bytes(offset) == heap.contents()[offset..offset + heap.block_size(offset)]
  } else {
    heap.bytes(offset) fails :not_a_block
  }
}

// After a shrink, every block that was live lends what it did before, up to its new size.
pub proof fn shrinking_loses_nothing(
  before: Heap,
  after: Heap,
  offset: Int,
  size: Int,
  block: Int,
) {
  require 0 < size <= before.block_size(offset) and changes_one_block(before, after, offset, size)
  require after.contents() == before.contents() and before.is_live(block)
  claim after.bytes(block)
    == if block == offset { before.bytes(block)[..size] } else { before.bytes(block) }
}

// These bytes are aligned and inside the zone, and no live block has any of them.
pub spec fn Heap.is_gap(self, zone: Int, offset: Int, size: Int) -> Bool {
  opaque
  offset % granule_size == 0
    and zone * @plan.zone_size <= offset
    and offset + size <= (zone + 1) * @plan.zone_size
    and every other: Int {
      not @is_live(other) or other + @block_size(other) <= offset or offset + size <= other
    }
}

pub spec fn Heap.has_gap(self, zone: Int, size: Int) -> Bool {
  any offset: Size { @is_gap(zone, offset, size) }
}

// The block at `offset` now has this size, or is gone if that's 0. No other has come, gone or
// moved.
pub spec fn changes_one_block(before: Heap, after: Heap, offset: Int, size: Int) -> Bool {
  every other: Int {
    after.block_size(other) == if other == offset { size } else { before.block_size(other) }
  }
}

// What a request that's served in zone `served` does to the turns. It counts toward that zone's
// pace. Once a rest is over, the first zone in the circle that keeps pace is auditioned, and every
// count starts afresh. That zone keeps the ghosts until its audition ends, and
// each of its trials is timed from when it begins.
pub spec fn takes_turns(before: Heap, after: Heap, served: Int) -> Bool {
  has_begun = not before.is_in_trial and after.is_in_trial
  has_ended = before.is_in_trial and not after.is_in_trial
  after.zones.size == before.zones.size
    and after.requests == before.requests + 1
    and after.phase_began
      == (if has_begun or has_ended or calls_back(before, after) {
        after.requests
      } else {
        before.phase_began
      })
    and has_begun
      == (not before.is_in_trial
        and after.requests - before.phase_began >= before.options.rest_length)
    and (every k, count in before.stretch.counts {
      after.stretch.counts[k] == if has_begun { 0 } else { count + Int(k == served) }
    })
    and if has_begun {
      before.keeps_pace(after.auditioned, served) and every k in 0..before.zones.size {
        if before.keeps_pace(k, served) {
          before.place_in_line(after.auditioned) <= before.place_in_line(k)
        }
      }
    } else {
      after.auditioned == before.auditioned
    }
}

// Whether a zone keeps pace in a stretch that ends with one more request, in zone `served`.
pub spec fn Heap.keeps_pace(self, zone: Int, served: Int) -> Bool {
  0 <= zone < @zones.size
    and (@stretch.counts[zone] + Int(zone == served)) * @options.zones * @options.patience
      >= @stretch.counts.sum() + 1
}

// Whatever the options are, an audition never goes to a zone that made no request in the stretch,
// and a zone that made an equal share of them is never skipped.
pub proof fn turns_follow_the_work(before: Heap, after: Heap, served: Int) {
  require 0 <= served < before.zones.size and takes_turns(before, after, served)
  require not before.is_in_trial and after.is_in_trial

  claim after.auditioned == served or before.stretch.counts[after.auditioned] > 0
  claim every k, count in before.stretch.counts {
    if (count + Int(k == served)) * before.zones.size > before.stretch.counts.sum() {
      before.place_in_line(after.auditioned) <= before.place_in_line(k)
    }
  }
}

// This is 1 for the zone after the one that was last auditioned, and highest for that one itself.
pub spec fn Heap.place_in_line(self, zone: Int) -> Int {
  if zone > @auditioned { zone - @auditioned } else { zone + @zones.size - @auditioned }
}

// A trial measures each request of its own zone and no other.
spec fn measures_its_trials(before: Heap, fed: Ghosts, served: Int) -> Bool {
  if before.is_in_trial and served == before.auditioned {
    ghosts.has_measured(before.ghosts, fed)
  } else {
    identical(fed, before.ghosts)
  }
}

// An audition starts from nothing, and a callback from where the last trial left off.
spec fn readies_its_ghosts(before: Heap, fed: Ghosts, after: Heap) -> Bool {
  if not before.is_in_trial and after.is_in_trial {
    after.ghosts.is_fresh()
  } else if calls_back(before, after) {
    after.ghosts.carries_on_from(fed)
  } else {
    identical(after.ghosts, fed)
  }
}

// If an audition has just begun, every ghost is an exact copy of its zone, whatever it held before.
pub spec fn starts_from_copies(before: Heap, after: Heap) -> Bool {
  if before.is_in_trial or not after.is_in_trial { return true }
  real = after.zones[after.auditioned].books
  after.ghosts.are_copies_of(
    after.region[after.plan.ghosts_at..],
    real.holes,
    real.map_in(after.plan.books_in(after.region, after.auditioned)),
  )
}

// What allocating or freeing the block at `offset` does to the carried blocks. Those are the ones
// that were allocated in the auditioned zone since its copy, and are still live.
pub spec fn carries_its_blocks(
  before: Heap,
  after: Heap,
  served: Int,
  offset: Int,
  is_new: Bool,
) -> Bool {
  was_in = before.region[before.plan.ghosts_at..]
  now_in = after.region[after.plan.ghosts_at..]
  if not before.is_in_trial {
    not after.is_in_trial or after.ghosts.carries_nothing(now_in)
  } else if served == before.auditioned {
    start = (offset - served * before.plan.zone_size) / granule_size
    ghosts.carries_one(before.ghosts, was_in, after.ghosts, now_in, start, is_new)
  } else {
    after.ghosts.carried == before.ghosts.carried and now_in == was_in
  }
}

// This zone's trial had one request to go, and has now had it.
pub spec fn finishes_a_trial(before: Heap, after: Heap, zone: Int) -> Bool {
  before.is_in_trial
    and before.auditioned == zone
    and before.ghosts.requests + 1 == before.options.trial_length
    and after.requests == before.requests + 1
    and after.finished_trials == before.finished_trials + 1
}

// One trial has finished, and another has begun at once.
pub spec fn calls_back(before: Heap, after: Heap) -> Bool {
  after.finished_trials > before.finished_trials and after.is_in_trial
}

// A trial is finished after `trial_length` requests, and then its zone's judge hears what the
// ghosts measured. If it runs out of patience first, it's dropped, and that zone's streaks end
// but its policy stays. Nothing else reaches a judge.
spec fn judges_its_trials(before: Heap, fed: Ghosts, after: Heap, served: Int) -> Bool {
  options = before.options
  is_fed = before.is_in_trial and served == before.auditioned
  is_finished = is_fed and fed.requests >= options.trial_length
  is_dropped = before.is_in_trial
    and not is_fed
    and (after.requests - before.phase_began) / options.zones
      >= options.trial_length * options.patience

  after.zones.size == before.zones.size
    and after.finished_trials == before.finished_trials + Int(is_finished)
    and after.dropped_trials == before.dropped_trials + Int(is_dropped)
    and every k, was in before.zones {
      now = after.zones[k]
      if k == before.auditioned and is_finished {
        now.last_trial is some(trial)
          and fed.reports(trial)
          and judge.has_heard(was.judge, trial, now.judge)
      } else if k == before.auditioned and is_dropped {
        now.last_trial == was.last_trial
          and now.judge.recent.is_empty()
          and now.judge.policy == was.judge.policy
      } else {
        now.last_trial == was.last_trial and now.judge == was.judge
      }
    }
}

// An audition goes on exactly until there's a reason for it to end, and its zone keeps that reason.
spec fn ends_its_auditions(before: Heap, fed: Ghosts, after: Heap) -> Bool {
  ending = reason_to_end(before, fed, after)
  after.zones.size == before.zones.size
    and (not before.is_in_trial or after.is_in_trial == (ending is none))
    and every k, was in before.zones {
      after.zones[k].last_ending
        == if k == before.auditioned and ending is not none { ending } else { was.last_ending }
    }
}

spec fn reason_to_end(before: Heap, fed: Ghosts, after: Heap) -> Ending? {
  if after.dropped_trials > before.dropped_trials { return :dropped }
  if after.finished_trials == before.finished_trials { return none }

  options = before.options
  policy = before.zones[before.auditioned].judge.policy
  now = try after.zones.get(before.auditioned)
  trial = try now.last_trial
  if now.judge.policy != policy { return :switched }
  if not any rival in Policy.all {
    judge.is_on_course(options.rules, trial, policy, rival, options.callbacks)
  } {
    return :no_rival_on_course
  }

  if trial.callback >= options.callbacks { return :out_of_callbacks }
  if fed.carried > options.carried_blocks { return :too_many_carried }
  none
}

// Either every policy and the log are as they were, or the log has one more entry. That tells of
// the only change of policy, and has trials that earned it under the caller's rules.
pub spec fn logs_its_switches(before: Heap, after: Heap) -> Bool {
  after.zones.size == before.zones.size
    and if after.log == before.log {
      every k, zone in before.zones { after.zones[k].judge.policy == zone.judge.policy }
    } else {
      after.log.last() is some(entry)
        and after.log[..after.log.size - 1] == before.log
        and entry.zone < before.zones.size
        and entry.from == before.zones[entry.zone].judge.policy
        and entry.rules == before.options.rules
        and entry.request == after.requests
        and entry.zone == before.auditioned
        and after.zones[entry.zone].last_trial is some(latest)
        and entry.trials == before.zones[entry.zone].judge.recent + [latest]
        and judge.has_earned(entry.rules, entry.trials, entry.from, entry.to)
        and every k, zone in before.zones {
          after.zones[k].judge.policy == if k == entry.zone { entry.to } else { zone.judge.policy }
        }
    }
}
