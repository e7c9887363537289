// A slow and obvious zone for the tests to compare with. It only keeps a list of blocks, counts in
// bytes, and calls nothing of the package's.
import random
import ./policies { Policy }

pub data Span { start: Int, size: Int }

// The blocks are in order of address.
pub data PlainZone { capacity: Int, blocks: List<Span> = [], last_end: Int = 0 }

fn PlainZone.holes(self) -> List<Span> {
  var holes = List<Span>(), end = 0
  for block in @blocks {
    if block.start > end { holes.push(Span { start: end, size: block.start - end }) }
    end = block.start + block.size
  }

  holes
}

// Returns the smallest size that's in the same class.
fn class_floor(size: Int) -> Int {
  if size < 512 { return size }
  if size >= 128 * 1024 { return 128 * 1024 }
  var power = 512
  while power * 2 <= size { power *= 2 }
  size - size % (power / 4)
}

fn PlainZone.choose(self, policy: Policy, size: Int) -> Span? {
  holes = @holes()
  fits = holes.filter(hole => hole.size >= size)
  preferred = match policy {
    :first_fit => fits
    :next_fit => fits.filter(hole => hole.start >= @last_end)
    :worst_fit => fits.sorted_by(hole => -hole.size)
    :best_fit => {
      own = holes.filter(hole => class_floor(hole.size) == class_floor(size))
      larger = holes.filter(hole => class_floor(hole.size) > class_floor(size))
      own.first_items(8).filter(hole => hole.size >= size)
        + larger.sorted_by(hole => class_floor(hole.size))
    }
  }

  (preferred + fits).first()
}

pub fn PlainZone.place(edit self, policy: Policy, asked: Int) -> Int? {
  size = max(asked, 1).round_up(16)
  top = @blocks.last().map(block => block.start + block.size) else 0
  start = @choose(policy, size)?.start else top
  if start + size > @capacity { return none }
  @blocks.insert(@blocks.count(block => block.start < start), Span { start, size })
  @last_end = start + size
  start
}

pub fn PlainZone.release(edit self, start: Int) { @blocks.retain(block => block.start != start) }

// Returns the bytes of the pages that hold part of a block.
pub fn PlainZone.footprint(self) -> Int {
  var pages = List<Int>()
  for block in @blocks {
    for page in block.start / 4096..=(block.start + block.size - 1) / 4096 {
      if pages.last() != page { pages.push(page) }
    }
  }

  pages.size * 4096
}

// `starts` goes from each live block's real start to its start in this copy.
data PlainGhost {
  policy: Policy,
  zone: PlainZone?,
  starts: Map<Int, Int>,
  footprints: List<Int> = [],
}

// Runs a whole copy of a zone under each policy.
pub type PlainTrial { ghosts: List<PlainGhost> }

pub fn PlainTrial.new(zone: PlainZone) -> PlainTrial {
  starts = Map.of(zone.blocks, block => (block.start, block.start))
  PlainTrial { ghosts: Policy.all.map(policy => PlainGhost { policy, zone, starts }) }
}

pub fn PlainTrial.place(edit self, real_start: Int, size: Int) {
  for edit ghost in @ghosts {
    edit zone = ghost.zone else continue
    if zone.place(ghost.policy, size) is some(start) {
      ghost.starts[real_start] = start
      ghost.footprints.push(zone.footprint())
    } else {
      ghost.zone = none
    }
  }
}

pub fn PlainTrial.release(edit self, real_start: Int) {
  for edit ghost in @ghosts {
    edit zone = ghost.zone else continue
    zone.release(ghost.starts.swap_remove(real_start) else panic("the block is live"))
    ghost.footprints.push(zone.footprint())
  }
}

// Returns each policy's mean footprint, or none if it ran out of room.
pub fn PlainTrial.footprints(self) -> List<Int?> {
  @ghosts.map(ghost => ghost.zone.map(_ => ghost.footprints.sum() / ghost.footprints.size))
}

// Returns a size in bytes that's often tiny, and sometimes lines up with a chunk or a page.
pub fn mixed_size(edit rng: random.Rng) -> Int {
  match rng.below(8) {
    0..=2 => rng.below(65)
    3 | 4 => rng.below(700)
    5 => 1024 * rng.between(1, 4)
    6 => rng.between(512, 640)
    else => rng.below(9000)
  }
}
