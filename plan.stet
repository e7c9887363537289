// Divides a region. Every zone's contents come first, so that a block's offset gives its zone. Then
// come each zone's books, which are its map of holes and its ledger, and last the ghosts' slice.
import ./books
import ./ghosts { TableRoom }
import ./units { Pages, page_size }

pub type ZoneCount = Size where it >= 1

pub type SetupError = region_too_small | zone_too_large | ghosts_need(Size)

SetupError is Shown {
  fn text(self) -> Text {
    match self {
      :region_too_small => "the region is too small for the ghosts and a page in each zone"
      :zone_too_large => "a zone has to be under 32 GiB, so the region needs more zones"
      :ghosts_need(bytes) => "the ghosts need a budget of {bytes} bytes, or else more zones, "
        + "shorter trials or, with callbacks, fewer carried blocks"
    }
  }
}

pub type Plan {
  pub readonly zones: ZoneCount,
  pub readonly pages: Pages,  // Of one zone.
  pub readonly zone_size: Size,
  pub readonly books_at: Size,
  pub readonly books_size: Size,  // Of one zone.
  pub readonly ghosts_at: Size,
  pub readonly size: Size,
}
  claim @books_at <= @ghosts_at <= @size
  claim @zone_size == @pages * page_size and @books_at == @zones * @zone_size
  claim @ghosts_at == @books_at + @zones * @books_size

// Makes the zones as large as the region allows. The budget only decides whether that's refused, so
// the one that `ghosts_need` names is always enough.
pub fn Plan.new(
  region_size: Size,
  ghost_budget: Size,
  zones: ZoneCount,
  table_room: TableRoom,
) -> Plan fails SetupError {
  claim if succeeds {
    result.size <= region_size and result.size - result.ghosts_at <= ghost_budget
  }

  claim if succeeds {
    result.zones == zones
      and result.books_size == books.memory_size(result.pages)
      and result.size - result.ghosts_at == ghosts.memory_size(result.pages, table_room)
  }

  // Another page in each zone wouldn't fit.
  claim if succeeds {
    result.pages < units.max_pages
      and bytes_needed(result.pages + 1, zones, table_room) > region_size
  }

  // Each refusal is true.
  claim if fails :region_too_small { bytes_needed(1, zones, table_room) > region_size }
  claim if fails :zone_too_large {
    bytes_needed(units.max_pages, zones, table_room) <= region_size
  }

  claim if fails :ghosts_need(needed) { needed > ghost_budget }

  if bytes_needed(1, zones, table_room) > region_size { fail :region_too_small }
  if bytes_needed(units.max_pages, zones, table_room) <= region_size { fail :zone_too_large }

  var pages = 1, too_many = units.max_pages
  while too_many - pages > 1 {
    // The answer stays between a count that fits,
    invariant bytes_needed(pages, zones, table_room) <= region_size

    // and one that doesn't.
    invariant bytes_needed(too_many, zones, table_room) > region_size
    decreases too_many - pages

    middle = (pages + too_many) / 2
    if bytes_needed(middle, zones, table_room) <= region_size {
      pages = middle
    } else {
      too_many = middle
    }
  }

  ghost_size = ghosts.memory_size(pages, table_room)
  if ghost_size > ghost_budget { fail :ghosts_need(ghost_size) }

  books_size = books.memory_size(pages)
  books_at = zones * pages * page_size
  ghosts_at = books_at + zones * books_size
  Plan {
    zones,
    pages,
    zone_size: pages * page_size,
    books_at,
    books_size,
    ghosts_at,
    size: ghosts_at + ghost_size,
  }
}

fn bytes_needed(pages: Pages, zones: ZoneCount, table_room: TableRoom) -> i128 {
  per_zone = pages * page_size + books.memory_size(pages)
  i128(zones) * i128(per_zone) + ghosts.memory_size(pages, table_room)
}

// Returns the part of the region that has a zone's books.
internal inline fn books_of(region: [u8], plan: Plan, zone: Size) -> edit [u8] {
  at = plan.books_at + zone * plan.books_size
  region[at..at + plan.books_size]
}

// A zone's books, within the region.
pub spec fn Plan.books_in(self, region: [u8], zone: Int) -> [u8] {
  opaque
  start = @books_at + zone * @books_size
  if zone >= 0 and start + @books_size <= region.size {
    region[start..start + @books_size]
  } else {
    []
  }
}

pub proof fn books_are_inside(plan: Plan, region: [u8], zone: Int) {
  spec start = plan.books_at + zone * plan.books_size

  require 0 <= zone < plan.zones and region.size == plan.size

  claim plan.books_at <= start and start + plan.books_size <= plan.ghosts_at
  claim plan.books_in(region, zone) == region[start..start + plan.books_size]
}

// An edit of one zone's books leaves the other books alone.
pub proof fn books_are_apart(plan: Plan, before: [u8], after: [u8], zone: Int) {
  spec start = plan.books_at + zone * plan.books_size

  require before.size == plan.size and after.size == plan.size
  require every i in plan.books_at..plan.ghosts_at {
    start <= i < start + plan.books_size or after[i] == before[i]
  }

  claim every other in 0..plan.zones {
    other == zone or plan.books_in(after, other) == plan.books_in(before, other)
  }
}

// An edit of the ghosts' slice leaves all the books alone.
pub proof fn ghosts_are_apart(plan: Plan, before: [u8], after: [u8]) {
  require before.size == plan.size and after.size == plan.size
  require every i in plan.books_at..plan.ghosts_at { after[i] == before[i] }
  claim every zone in 0..plan.zones { plan.books_in(after, zone) == plan.books_in(before, zone) }
}
