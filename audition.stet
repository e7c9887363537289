// An allocator that hands out blocks of one fixed region.

pub module

import ./holes { HoleMap }
import ./ledger
import ./plan { Plan }
import ./policies
import ./units { Granules, granule_size, page_size }

pub type ZoneCount = plan.ZoneCount
pub type Policy = policies.Policy
pub type SetupError = plan.SetupError

pub data Options {
  // The region is split into this many equal zones. Each has its own policy, so give one to each
  // part of a program that has its own habits.
  zones: ZoneCount = 1,

  // The policy that every zone starts with.
  policy: Policy = :first_fit,
}

// A request that's refused changes nothing.
pub type Refusal = no_such_zone | zone_full | not_a_block

Refusal is Shown {
  fn text(self) -> Text {
    match self {
      :no_such_zone => "the heap has no such zone"
      :zone_full => "the zone has no gap that's large enough"
      :not_a_block => "no live block starts at that offset"
    }
  }
}

type Zone { holes: HoleMap, policy: Policy }

// Where a live block is, within its zone.
data Block { zone: Size, start: Granules, size: Granules }

pub type Heap { region: List<u8>, plan: Plan, zones: List<Zone> }

// Makes a heap in a new region of at most `region_size` bytes, which also holds its bookkeeping.
pub fn Heap.new(region_size: Size, options: Options = Options {}) -> Heap fails SetupError {
  layout = Plan.new(region_size, options.zones)
  zone = Zone { holes: HoleMap.new(layout.pages), policy: options.policy }
  Heap {
    region: List.filled(layout.size, 0),
    plan: layout,
    zones: List.filled(options.zones, zone),
  }
}

// Returns the offset of a new block of at least `size` bytes, which is a multiple of 16. The block
// isn't cleared, so it may hold what an earlier one did.
pub fn Heap.allocate(edit self, size: Size, zone: Int = 0) -> Size fails Refusal {
  edit home = @zones.get(zone) else fail :no_such_zone
  if size > @plan.zone_size { fail :zone_full }
  granules = max(size.ceil_div(granule_size), 1)

  map_at = @plan.map_at(zone)
  ledger_at = @plan.ledger_at(zone)
  start =
    home.holes.place(edit @region[map_at..ledger_at], home.policy, granules) else fail :zone_full
  ledger.toggle(edit @region[ledger_at..ledger_at + @plan.ledger_size], start, granules)
  zone * @plan.zone_size + start * granule_size
}

// Frees the block that starts at `offset`. A later block may be given the same offset.
pub fn Heap.free(edit self, offset: Int) fails Refusal {
  block = @block_at(offset)
  map_at = @plan.map_at(block.zone)
  ledger_at = @plan.ledger_at(block.zone)
  ledger.toggle(edit @region[ledger_at..ledger_at + @plan.ledger_size], block.start, block.size)
  @zones[block.zone].holes.release(edit @region[map_at..ledger_at], block.start, block.size)
}

// Returns a live block's contents, to read or to change. Their size is what was asked for, rounded
// up to a multiple of 16.
pub fn Heap.bytes(self, offset: Int) -> edit [u8] fails Refusal {
  block = @block_at(offset)
  @region[offset..offset + block.size * granule_size]
}

// Returns how many bytes of blocks each zone can hold.
pub fn Heap.zone_size(self) -> Size { @plan.zone_size }

pub fn Heap.policy(self, zone: Int = 0) -> Policy fails Refusal { @zone(zone).policy }

// Returns the bytes of the 4 KiB pages that hold part of a zone's live blocks.
pub fn Heap.footprint(self, zone: Int = 0) -> Size fails Refusal {
  @zone(zone).holes.footprint() * page_size
}

fn Heap.zone(self, zone: Int) -> read Zone fails Refusal {
  @zones.get(zone) else fail :no_such_zone
}

inline fn Heap.block_at(self, offset: Int) -> Block fails Refusal {
  if not 0 <= offset < @plan.books_at or offset % granule_size != 0 { fail :not_a_block }
  zone = offset / @plan.zone_size
  start = offset % @plan.zone_size / granule_size
  at = @plan.ledger_at(zone)
  size = ledger.size_of(@region[at..at + @plan.ledger_size], start) else fail :not_a_block
  Block { zone, start, size }
}
