// Times the heap. Each round frees a random live block and allocates another in its place. Then
// shrinks are timed beside frees, and last the pause that begins an audition.
import audition { Heap, Options, Policy }
import random

const rounds = 2_000_000
const never_rested = 1 << 56

// Returns the mean time of a request, in nanoseconds.
fn time_requests(blocks: Size, options: Options) -> Text {
  region_size = blocks * 1024 + (8 << 20)
  var heap = Heap.new(region_size, ghost_budget: region_size / 2, options: options)
  var rng = random.new(1)
  var live = List<Size>()
  for _ in 0..blocks { live.push(heap.allocate(rng.between(1, 600))) }

  start = Clock.monotonic()
  for _ in 0..rounds {
    edit offset = live[rng.below(blocks)]
    heap.free(offset)
    offset = heap.allocate(rng.between(1, 600))
  }

  "{(Clock.monotonic() - start).micros() * 1000 / (2 * rounds)}".pad_start(12)
}

// Returns the mean time to shrink a block to 16 bytes, or else to free it, in nanoseconds. That's
// done to every other block, in a random order.
fn time_giving_back(is_shrink: Bool, options: Options) -> Text {
  var heap = Heap.new(1 << 30, ghost_budget: 1 << 29, options: options), rng = random.new(1)
  var chosen = List<Size>()
  for _ in 0..500_000 {
    chosen.push(heap.allocate(rng.between(17, 600)))
    _ = heap.allocate(rng.between(17, 600))
  }

  rng.shuffle(edit chosen)
  start = Clock.monotonic()
  for offset in chosen {
    if is_shrink { heap.shrink(offset, 16) } else { heap.free(offset) }
  }

  "{(Clock.monotonic() - start).micros() * 1000 / chosen.size}".pad_start(12)
}

// Returns the pauses that begin a zone's first audition and its fifth, in microseconds. It has this
// many blocks, and below each is a gap.
fn time_pauses(blocks: Size, block_size: Size, gap_size: Size) -> Text {
  options = Options { rest_length: 3 * blocks + 180_000 }
  var heap = Heap.new(7 << 30, ghost_budget: 1 << 30, options: options), gaps = List<Size>()
  for _ in 0..blocks {
    gaps.push(heap.allocate(gap_size))
    _ = heap.allocate(block_size)
  }

  for gap in gaps { heap.free(gap) }

  var pauses = List<Text>()
  for auditions in 0..5 {
    due = (auditions + 1) * options.rest_length + auditions * options.trial_length
    while heap.requests + 2 < due { heap.free(heap.allocate(32)) }
    start = Clock.monotonic()
    heap.free(heap.allocate(32))
    pauses.push((Clock.monotonic() - start).micros().with_commas().pad_start(12))
  }

  pauses[0] + pauses[4]
}

fn main() {
  Console.print("ns for a request, with no trials, with the default options and with 15 callbacks")
  Console.print(
    "live blocks{Policy.all.map(policy => policy.name.pad_start(12)).join("")}     default   callbacks"
  )
  for blocks in [1000, 100_000, 1_000_000] {
    var line = blocks.with_commas().pad_start(11)
    for policy in Policy.all {
      line.add(time_requests(blocks, Options { policy, rest_length: never_rested }))
    }

    line.add(time_requests(blocks, Options {}))
    Console.print(line + time_requests(blocks, Options { callbacks: 15 }))
  }

  Console.print("\nns with a million blocks\n                 shrink        free")
  for (name, rest_length) in [("in a rest", never_rested), ("in a trial", 1)] {
    options = Options { rest_length, trial_length: 2_000_000 }
    Console.print(
      name.pad_start(11) + time_giving_back(true, options) + time_giving_back(false, options)
    )
  }

  Console.print("\nmicroseconds to begin an audition")
  Console.print("          gaps    block size      gap size       first       later")
  for (blocks, block_size, gap_size) in [
    (1, 16, 4 << 30),
    (64, 64 << 10, 64 << 20),
    (1000, 16, 4 << 20),
    (1000, 300, 300),
    (100_000, 300, 300),
    (81_920, 64 << 10, 64),
  ] {
    shape = [blocks, block_size, gap_size].map(n => n.with_commas().pad_start(14)).join("")
    Console.print(shape + time_pauses(blocks, block_size, gap_size))
  }
}
