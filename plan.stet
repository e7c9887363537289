// Divides a region. Every zone's contents come first, so that a block's offset gives its zone, and
// then each zone's books, which are its map of holes and its ledger.
import ./holes { HoleMap }
import ./ledger
import ./units { Pages, page_size }

pub type ZoneCount = Size where it >= 1

pub type SetupError = region_too_small | zone_too_large

SetupError is Shown {
  fn text(self) -> Text {
    match self {
      :region_too_small => "the region is too small to give each zone a page"
      :zone_too_large => "a zone can't be larger than 32 GiB, so the region needs more zones"
    }
  }
}

pub type Plan {
  pub readonly pages: Pages,  // Of one zone.
  pub readonly zone_size: Size,
  pub readonly books_at: Size,
  pub readonly map_size: Size,
  pub readonly ledger_size: Size,
  pub readonly size: Size,
}

// Makes the zones as large as the region allows.
pub fn Plan.new(region_size: Size, zones: ZoneCount) -> Plan fails SetupError {
  most_pages = region_size / zones / page_size
  if most_pages > units.max_pages { fail :zone_too_large }
  if most_pages == 0 or bytes_needed(1, zones) > region_size { fail :region_too_small }

  var pages = 1, too_many = most_pages + 1
  while too_many - pages > 1 {
    decreases too_many - pages

    middle = (pages + too_many) / 2
    if bytes_needed(middle, zones) <= region_size { pages = middle } else { too_many = middle }
  }

  Plan {
    pages,
    zone_size: pages * page_size,
    books_at: zones * pages * page_size,
    map_size: HoleMap.new(pages).memory_size(),
    ledger_size: ledger.memory_size(pages),
    size: bytes_needed(pages, zones),
  }
}

fn bytes_needed(pages: Pages, zones: ZoneCount) -> Int {
  zones * (pages * page_size + HoleMap.new(pages).memory_size() + ledger.memory_size(pages))
}

pub fn Plan.map_at(self, zone: Size) -> Size { @books_at + zone * (@map_size + @ledger_size) }

pub fn Plan.ledger_at(self, zone: Size) -> Size { @map_at(zone) + @map_size }
