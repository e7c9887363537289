// A slow and obvious zone for the tests to compare with. It only keeps a list of blocks, counts in
// bytes, and calls nothing of the package's.
import random
import ./judge { Trial }
import ./policies { Policy }

pub data Span { start: Int, size: Int }

// The blocks are in order of address. `steps` is what the real index's searches should have cost.
pub data PlainZone { capacity: Int, blocks: List<Span> = [], last_end: Int = 0, steps: Int = 0 }

fn PlainZone.top(self) -> Int { @blocks.last().map(block => block.start + block.size) else 0 }

fn PlainZone.holes(self) -> List<Span> {
  var holes = List<Span>(), end = 0
  for block in @blocks {
    if block.start > end { holes.push(Span { start: end, size: block.start - end }) }
    end = block.start + block.size
  }

  holes
}

// Returns the smallest size that's in the same class.
fn class_floor(size: Int) -> Int {
  if size < 512 { return size }
  if size >= 128 * 1024 { return 128 * 1024 }
  var power = 512
  while power * 2 <= size { power *= 2 }
  size - size % (power / 4)
}

fn PlainZone.choose(self, policy: Policy, size: Int) -> Span? {
  holes = @holes()
  fits = holes.filter(hole => hole.size >= size)
  preferred = match policy {
    :first_fit => fits
    :next_fit => fits.filter(hole => hole.start >= @last_end)
    :worst_fit => fits.sorted_by(hole => -hole.size)
    :best_fit => {
      own = holes.filter(hole => class_floor(hole.size) == class_floor(size))
      larger = holes.filter(hole => class_floor(hole.size) > class_floor(size))
      own.first_items(8).filter(hole => hole.size >= size)
        + larger.sorted_by(hole => class_floor(hole.size))
    }
  }

  (preferred + fits).first()
}

// The index files each hole under the KiB that it starts in, and each of its nodes has 16 children.
// This is how many nodes there are from one place's up to the lowest that also covers the other.
fn levels_between(a: Int, b: Int) -> Int {
  var levels = 1, covered = 16 * 1024
  while a / covered != b / covered { (levels, covered) = (levels + 1, covered * 16) }
  levels
}

fn PlainZone.depth(self) -> Int { levels_between(0, @capacity - 1) }

// Returns the number of holes in the same KiB as `at` that start from `first` to `last`.
fn PlainZone.holes_seen(self, at: Int, first: Int, last: Int) -> Int {
  @holes().count(hole => hole.start / 1024 == at / 1024 and first <= hole.start <= last)
}

// The cost of going down from the root to a hole.
fn PlainZone.cost_from_root(self, found: Span) -> Int {
  @depth() + @holes_seen(found.start, 0, found.start)
}

// The cost of looking upward from `from`: the rest of its KiB, and then up the index and down
// again.
fn PlainZone.cost_from(self, from: Int, found: Span?) -> Int {
  if from >= @top() { return 0 }
  hole = found else return @holes_seen(from, from, @capacity) + @depth()
  nearby = @holes_seen(from, from, hole.start)
  if hole.start / 1024 == from / 1024 { return nearby }
  nearby + 2 * levels_between(from, hole.start) - 1 + @holes_seen(hole.start, 0, hole.start)
}

// Returns the cost of the search that ends at `chosen`.
fn PlainZone.cost(self, policy: Policy, size: Int, chosen: Span) -> Int {
  match policy {
    :first_fit | :worst_fit => @cost_from_root(chosen)
    :next_fit => if chosen.start >= @last_end {
      @cost_from(@last_end, chosen)
    } else {
      @cost_from(@last_end, none) + @cost_from_root(chosen)
    }
    :best_fit => {
      own = @holes().filter(hole => class_floor(hole.size) == class_floor(size))
      var steps = 0
      for k, hole in own.first_items(8) {
        if k == 0 { steps += @cost_from_root(hole) }
        if hole.size >= size { return steps }
        if k < 7 { steps += @cost_from(hole.start + hole.size, own.get(k + 1)) }
      }

      steps + @cost_from_root(chosen)
    }
  }
}

pub fn PlainZone.place(edit self, policy: Policy, asked: Int) -> Int? {
  size = max(asked, 1).round_up(16)
  chosen = @choose(policy, size)
  start = chosen?.start else @top()
  if start + size > @capacity { return none }
  if chosen is some(hole) { @steps += @cost(policy, size, hole) }
  @blocks.insert(@blocks.count(block => block.start < start), Span { start, size })
  @last_end = start + size
  start
}

pub fn PlainZone.release(edit self, start: Int) { @blocks.retain(block => block.start != start) }

pub fn PlainZone.shrink(edit self, start: Int, asked: Int) {
  edit block = @blocks.first_where(live => live.start == start) else panic("the block is live")
  block.size = max(asked, 1).round_up(16)
}

// Returns the bytes of the pages that hold part of a block.
pub fn PlainZone.footprint(self) -> Int {
  var pages = List<Int>()
  for block in @blocks {
    for page in block.start / 4096..=(block.start + block.size - 1) / 4096 {
      if pages.last() != page { pages.push(page) }
    }
  }

  pages.size * 4096
}

// `starts` goes from each live block's real start to its start in this copy.
data PlainGhost {
  policy: Policy,
  zone: PlainZone?,
  starts: Map<Int, Int>,
  footprints: List<Int> = [],
}

// Runs a whole copy of a zone under each policy. `carried` has the real start of each live block
// that was allocated since the copy.
pub type PlainTrial {
  ghosts: List<PlainGhost>,
  pub readonly allocations: Int = 0,
  pub readonly carried: List<Int> = [],
  pub readonly callback: Int = 0,
}

pub fn PlainTrial.new(real: PlainZone) -> PlainTrial {
  zone = PlainZone { ..real, steps: 0 }
  starts = Map.of(zone.blocks, block => (block.start, block.start))
  PlainTrial { ghosts: Policy.all.map(policy => PlainGhost { policy, zone, starts }) }
}

pub fn PlainTrial.place(edit self, real_start: Int, size: Int) {
  @allocations += 1
  @carried.push(real_start)
  for edit ghost in @ghosts {
    edit zone = ghost.zone else continue
    if zone.place(ghost.policy, size) is some(start) {
      ghost.starts[real_start] = start
      ghost.footprints.push(zone.footprint())
    } else {
      ghost.zone = none
    }
  }
}

pub fn PlainTrial.release(edit self, real_start: Int) {
  @carried.retain(start => start != real_start)
  for edit ghost in @ghosts {
    edit zone = ghost.zone else continue
    zone.release(ghost.starts.swap_remove(real_start) else panic("the block is live"))
    ghost.footprints.push(zone.footprint())
  }
}

// A shrink isn't a request, so it adds no footprint to the mean.
pub fn PlainTrial.shrink(edit self, real_start: Int, size: Int) {
  for edit ghost in @ghosts {
    edit zone = ghost.zone else continue
    zone.shrink(ghost.starts.get(real_start) else panic("the block is live"), size)
  }
}

// Every copy carries on as it stands, and only the scores start again.
pub fn PlainTrial.call_back(edit self) {
  @callback += 1
  @allocations = 0
  for edit ghost in @ghosts {
    ghost.footprints.clear()
    if edit ghost.zone is some(zone) { zone.steps = 0 }
  }
}

// Returns each policy's mean footprint and its steps, or none if it ran out of room.
pub fn PlainTrial.scores(self) -> List<(Int, Int)?> {
  @ghosts.map(ghost => {
    ghost.zone.map(zone => (ghost.footprints.sum() / ghost.footprints.size, zone.steps))
  })
}

pub fn PlainTrial.matches(self, trial: Trial) -> Bool {
  scores: List<(Int, Int)?> =
    trial.scores.map(score => score.map(got => (Int(got.footprint), Int(got.steps))))
  scores == @scores() and trial.allocations == @allocations and trial.callback == @callback
}

// Returns a size in bytes that's often tiny, and sometimes lines up with a chunk or a page.
pub fn mixed_size(edit rng: random.Rng) -> Int {
  match rng.below(8) {
    0..=2 => rng.below(65)
    3 | 4 => rng.below(700)
    5 => 1024 * rng.between(1, 4)
    6 => rng.between(512, 640)
    else => rng.below(9000)
  }
}
