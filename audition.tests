import random
import ./forwarding
import ./helpers { churn, dig_holes, fill, latest, new_heap, quick, small_heap }
import ./plain { PlainZone }

test "a block keeps what's written in it" {
  var heap = small_heap()
  note = heap.allocate(5)
  heap.bytes(note)[..5].copy_from("hello")
  heap.free(heap.allocate(100))
  expect heap.bytes(note).size == 16 and heap.bytes(note).starts_with("hello")
}

test "an empty block has an offset of its own" {
  var heap = small_heap()
  expect heap.allocate(0) == 0 and heap.allocate(0) == 16
}

test "a zone that's full or missing refuses a request" {
  var heap = small_heap(Options { ..quick, zones: 2 })
  expect heap.allocate(1 << 56) fails :zone_full
  expect heap.allocate(heap.zone_size()) == 0
  expect heap.allocate(1) fails :zone_full
  expect heap.allocate(1, zone: 1) == heap.zone_size()

  missing = each(-1, 2)
  expect heap.allocate(1, missing) fails :no_such_zone
  expect heap.policy(missing) fails :no_such_zone
  expect heap.footprint(missing) fails :no_such_zone
  expect heap.last_ending(missing) fails :no_such_zone
}

test "only the start of a live block can be freed, read or shrunk" {
  var heap = small_heap()
  live = heap.allocate(3000)
  freed = heap.allocate(64)
  _ = heap.allocate(64)
  heap.free(freed)
  heap.bytes(live).fill(0xff)

  before = copy heap
  wrong =
    each(freed, live + 1, live + 16, 1024, -16, heap.zone_size(), Int.max_value(), Int.min_value())
  expect heap.free(wrong) fails :not_a_block
  expect heap.bytes(wrong) fails :not_a_block
  expect heap.shrink(wrong, each(0, 3000, 1 << 56)) fails :not_a_block
  expect heap == before
}

test "each zone behaves as a plain one, and no block loses its contents" (
  seed: u32,
  policy: Policy,
) {
  var rng = random.new(seed)
  var heap = small_heap(Options { ..quick, zones: 3, policy, rest_length: 1000 })
  var models = List.filled(3, PlainZone { capacity: heap.zone_size() }), marks = Map<Int, u8>()
  for step in 0..300 {
    zone = rng.below(3)
    base = zone * heap.zone_size()
    edit model = models[zone]
    if rng.chance(0.6) {
      size = plain.mixed_size(edit rng)
      if model.place(policy, size) is some(start) {
        expect heap.allocate(size, zone) == base + start
        marks[base + start] = u8(1 + step % 255)
        heap.bytes(base + start).fill(u8(1 + step % 255))
      } else {
        expect heap.allocate(size, zone) fails :zone_full
      }
    } else if rng.choice(model.blocks) is some(block) {
      mark = marks.get(base + block.start) else panic("every block was marked")
      expect heap.bytes(base + block.start) == List.filled(block.size, mark)
      heap.free(base + block.start)
      model.release(block.start)
    }

    expect heap.footprint(zone) == model.footprint()
  }
}

test "a rival takes over after its third win, and the log has the trials" {
  var heap = small_heap(Options { ..quick, rest_length: 6 })
  dig_holes(edit heap)
  churn(edit heap, 8 + 6 + 8 + 6 + 6)
  expect heap.policy() == :first_fit and heap.log.is_empty() and heap.finished_trials == 2

  churn(edit heap, 2)
  expect heap.policy() == :best_fit and heap.allocate(32) == 4 * 4096 + 16
  [switch] = heap.take_log() else panic("there's one switch")
  expect switch is Switch { request: 42, zone: 0, from: :first_fit, to: :best_fit, .. }
  expect switch.trials.map(trial => trial.score(:first_fit)?.footprint) == [6144, 6144, 6144]
  expect switch.trials.map(trial => trial.score(:best_fit)?.footprint) == [4096, 4096, 4096]
  expect heap.log.is_empty()
  expect "{switch}" == """
    request 42: zone 0 switched from first_fit to best_fit, which won 3 trials in a row by at least 2%
      4.0 KiB against 6.0 KiB (33.3% less), with 3.0 steps per allocation against 3.0
      4.0 KiB against 6.0 KiB (33.3% less), with 3.0 steps per allocation against 3.0
      4.0 KiB against 6.0 KiB (33.3% less), with 3.0 steps per allocation against 3.0
    """
}

// Returns a zone's policy after `trials` trials in which best fit's footprint is a third smaller.
fn policy_after(trials: Int, rules: Rules) -> Policy {
  var heap = small_heap(Options { ..quick, zones: 2, rest_length: 6, rules })
  dig_holes(edit heap, zone: 1)
  churn(edit heap, trials * (8 + 6), zone: 1)
  expect heap.finished_trials == trials and heap.log.all(entry => entry.rules == rules)
  heap.policy(1)
}

test "a zone is judged by the caller's margin and streak" {
  expect policy_after(3, Rules { margin_percent: 33 }) == :best_fit
  expect policy_after(9, Rules { margin_percent: 34 }) == :first_fit
  expect policy_after(4, Rules { wins_needed: 5 }) == :first_fit
  expect policy_after(5, Rules { wins_needed: 5 }) == :best_fit
}

test "a zone is judged by the caller's allowance for searches" {
  for (extra_steps, expected) in [(u16(1), Policy.first_fit), (2, :best_fit)] {
    var heap = small_heap(Options { ..quick, rest_length: 10, rules: Rules { extra_steps } })

    // Best fit looks at two holes that are too small before it finds the one that fits.
    blocks = [4 * 4096, 16, 16, 16, 16, 16, 32, 16].map(size => heap.allocate(size))
    for k in [0, 2, 4, 6] { heap.free(blocks[k]) }
    churn(edit heap, 5 * (8 + 10))
    expect heap.policy() == expected
  }
}

test "an idle zone is passed over, and keeps its policy" {
  var heap = small_heap(Options { ..quick, zones: 3, rest_length: 6 })
  dig_holes(edit heap, zone: 1)
  churn(edit heap, 36, zone: 1)
  expect heap.dropped_trials == 0 and heap.last_trial(0) is none and heap.last_trial(2) is none
  expect [0, 1, 2].map(zone => heap.policy(zone)) == [:first_fit, :best_fit, :first_fit]
}

test "busy zones take turns, whichever zones are idle" {
  mask = each(1..32)
  busy = [0, 1, 2, 3, 4].filter(zone => (mask >> zone) & 1 == 1)
  var heap = small_heap(Options { ..quick, zones: 5, rest_length: 12 }), turns = List<Int>()
  while turns.size < 3 * busy.size {
    for zone in busy {
      finished = heap.finished_trials
      churn(edit heap, 2, zone)
      if heap.finished_trials > finished { turns.push(zone) }
    }
  }

  expect turns == busy.repeat(3) and heap.dropped_trials == 0
}

test "a zone that goes quiet loses its trial and its streak" {
  var heap = small_heap(Options { ..quick, zones: 2, rest_length: 6, patience: 2 })
  dig_holes(edit heap)
  churn(edit heap, 8 + 6 + 8 + 6)  // It has won twice, and its third trial has begun.
  churn(edit heap, 30, zone: 1)
  expect heap.dropped_trials == 0
  churn(edit heap, 2 + 6 + 8, zone: 1)
  expect heap.dropped_trials == 1 and heap.last_trial(1) is not none

  churn(edit heap, 2 * (6 + 8))
  expect heap.policy(0) == :first_fit
  churn(edit heap, 6 + 8)
  expect heap.policy(0) == :best_fit
}

test "a refusal during a trial changes nothing" {
  var heap = small_heap()
  dig_holes(edit heap)
  before = copy heap
  expect heap.is_in_trial
  expect heap.allocate(heap.zone_size() - 4096) fails :zone_full
  expect heap.free(0) fails :not_a_block
  expect heap == before
}

type Call =
  | allocate(size: u16, zone: u8)
  | allocate_any(Size, Int)
  | free_live(u8)
  | free_any(Int)
  | shrink_live(pick: u8, size: u16)
  | shrink_any(Int, Size)

test "no options or calls make the heap panic" (
  trial_length: u8,
  rest_length: u8,
  patience: Patience,
  callbacks: u16,
  carried_blocks: u8,
  rules: Rules,
  calls: List<Call>,
) {
  options = Options {
    zones: 2,
    trial_length: 1 + Int(trial_length % 4),
    rest_length: 1 + Int(rest_length % 4),
    patience,
    callbacks,
    carried_blocks: carried_blocks % 8,
    rules,
  }

  var heap = small_heap(options), live = List<Size>()
  for call in calls.repeat(10) {
    match call {
      :allocate(size, zone) =>
        live.push(heap.allocate(size, zone % 2) catch :zone_full { continue })
      :allocate_any(size, zone) => live.push(heap.allocate(size, zone) catch _ { continue })
      :free_live(pick) => if not live.is_empty() {
        heap.free(live.swap_remove(Int(pick) % live.size))
      }
      :free_any(offset) => if live.find_where(block => block == offset) is some(at) {
        heap.free(live.swap_remove(at))
      } else {
        expect heap.free(offset) fails :not_a_block
      }
      :shrink_live(pick, size) => if not live.is_empty() {
        block = live[Int(pick) % live.size]
        heap.shrink(block, Int(size) % (heap.bytes(block).size + 1))
      }
      :shrink_any(offset, size) => if live.all(block => block != offset) {
        expect heap.shrink(offset, size) fails :not_a_block
      } else if size > heap.bytes(offset).size {
        expect heap.shrink(offset, size) fails :larger_than_block
      } else {
        heap.shrink(offset, size)
      }
    }
  }

  for block in live { heap.free(block) }
  expect heap.footprint(0) == 0 and heap.footprint(1) == 0
}

test "each failure says what's wrong" {
  expect "{Refusal.zone_full}" == "the zone has no gap that's large enough"
  expect "{Refusal.larger_than_block}" == "the new size is larger than the block"

  // That is four maps of 2,832 bytes, and a table of 13 slots.
  expect Heap.new(1 << 17, 1000, quick) fails :ghosts_need(11_588)
  expect "{SetupError.ghosts_need(11_588)}".contains("a budget of 11588 bytes")
}

// A budget of 0 gets a refusal that names the ghosts' size, without making so large a region.
test "a region of over 32 GiB is accepted while its zone is under that" {
  expect Heap.new(each(33, 36) << 30, 0) fails :ghosts_need(_)
  expect Heap.new(37 << 30, 0) fails :zone_too_large
}

test "the budget that a refusal names is the least that will do" (kib: u8, extra_zones: u8) {
  region_size = (64 + Int(kib)) << 10
  options = Options { ..quick, zones: 1 + Int(extra_zones % 8) }
  _ = Heap.new(region_size, 0, options) catch :ghosts_need(needed) {
    expect Heap.new(region_size, needed - 1, options) fails :ghosts_need(needed)
    expect Heap.new(region_size, needed, options).ghost_size() == needed
    return
  }

  panic("ghosts can't fit in no bytes")
}

const pacing = Options { zones: 2, trial_length: 8, rest_length: 40, patience: 2 }

// Each run is a zone, and how many small blocks to allocate in it. This returns the zone and the
// request of each trial that finishes.
fn trials_during(edit heap: Heap, runs: [(Int, Int)]) -> List<(Int, Int)> {
  var finishes = List<(Int, Int)>()
  for zone in runs.flat_map(((zone, requests)) => List.filled(requests, zone)) {
    finished = heap.finished_trials
    fill(edit heap, 1, zone, size: 16)
    if heap.finished_trials > finished { finishes.push((zone, heap.requests)) }
  }

  finishes
}

test "zones with one block each don't hold up the zone that does the work" {
  set_time_limit(120s)
  var heap = new_heap(Options { zones: 16 })
  for zone in 1..16 { _ = heap.allocate(16, zone) }
  dig_holes(edit heap)

  // That was 21 requests, so each trial ends with an allocation.
  for trials in 1..=3 {
    churn(edit heap, trials * 200_000 - 1 - heap.requests)
    expect heap.requests == trials * 200_000 - 1 and heap.finished_trials == trials - 1
    block = heap.allocate(32)
    expect heap.finished_trials == trials
    heap.free(block)
  }

  expect heap.dropped_trials == 0
  expect heap.log is [Switch { request: 600_000, zone: 0, from: :first_fit, to: :best_fit, .. }]
}

test "a zone below the pace is passed over, and its refused requests don't help it" {
  var heap = new_heap(pacing)
  expect trials_during(edit heap, [(0, 9)]) == []
  for _ in 0..5 { expect heap.allocate(64 << 20, 0) fails :zone_full }
  expect trials_during(edit heap, [(1, 39)]) == [(1, 48)]
  expect heap.dropped_trials == 0
  expect heap.last_trial(0) is none and heap.last_trial(1) is not none
}

test "a zone that just keeps pace gets the trial" {
  var heap = new_heap(pacing)
  expect trials_during(edit heap, [(0, 10), (1, 30)]) == []
  expect heap.is_in_trial and heap.auditioned == 0
  expect trials_during(edit heap, [(1, 31)]) == []
  expect heap.dropped_trials == 0
  expect trials_during(edit heap, [(1, 1)]) == []
  expect heap.requests == 72 and heap.dropped_trials == 1
}

test "the pace isn't rounded down" {
  var heap = new_heap(Options { ..pacing, rest_length: 41 })
  expect trials_during(edit heap, [(0, 10), (1, 39)]) == [(1, 49)]
  expect heap.last_trial(0) is none
}

test "the request that ends a rest counts in that stretch, and not in the next" {
  var heap = new_heap(pacing)
  expect trials_during(edit heap, [(0, 9), (1, 30), (0, 1 + 8)]) == [(0, 48)]

  // Zone 1 makes request 40, and then only 11 of the next 48.
  heap = new_heap(pacing)
  expect trials_during(edit heap, [(0, 39), (1, 1), (0, 8), (1, 11), (0, 29 + 8)])
    == [(0, 48), (0, 96)]
}

test "requests during another zone's trial count toward the pace" {
  var heap = new_heap(pacing)
  expect trials_during(edit heap, [(0, 9), (1, 31), (0, 16), (1, 56), (0, 8)])
    == [(1, 64), (0, 120)]
}

test "requests from an earlier stretch don't count toward the pace" {
  var heap = new_heap(pacing)
  expect trials_during(edit heap, [(0, 9), (1, 31), (0, 15), (1, 56), (0, 8)])
    == [(1, 63), (1, 111)]
  expect heap.last_trial(0) is none
}

test "equally busy zones take turns from zone 0" {
  var heap = new_heap(Options { ..pacing, zones: 3 })
  runs = List.filled_by(256, request => (request % 3, 1))
  expect trials_during(edit heap, runs) == [(0, 64), (1, 128), (2, 192), (0, 256)]
}

test "a zone that's passed over keeps its streak" {
  var heap = new_heap(pacing)
  dig_holes(edit heap)
  churn(edit heap, 90)
  before = copy heap.zones[0]
  expect trials_during(edit heap, [(1, 96)]) == [(1, 144), (1, 192)]
  expect heap.zones[0] == before

  churn(edit heap, 48)
  expect heap.log is [Switch { request: 240, zone: 0, from: :first_fit, to: :best_fit, .. }]
  expect heap.finished_trials == 5 and heap.dropped_trials == 0
}

test "dropping a trial doesn't complete a streak" {
  var heap = new_heap(Options { ..pacing, rest_length: 6 })
  dig_holes(edit heap)
  churn(edit heap, 28)  // Best fit has won twice, and a third trial has begun.
  churn(edit heap, 30, zone: 1)
  block = heap.allocate(32, zone: 1)
  expect heap.finished_trials == 2 and heap.dropped_trials == 0

  heap.free(block)
  expect heap.requests == 66 and heap.dropped_trials == 1
  expect heap.policy(0) == :first_fit and heap.log.is_empty()
}

// Returns a heap whose first trial has just begun.
fn heap_in_a_trial(options: Options) -> Heap {
  var heap = new_heap(Options { ..options, rest_length: 2 })
  churn(edit heap, 2)
  heap
}

fn Heap.hash_table(self) -> [u8] {
  @region[@plan.ghosts_at + Policy.all.size * @ghosts.map_size..]
}

// Allocates these blocks in one trial. A search of the hash table can go to the end of a run of
// full slots, so this returns the length of the run that a block is in, on average.
fn crowding(sizes: [Size], options: Options) -> F64 {
  var heap = heap_in_a_trial(options), run = 0, total = 0
  for size in sizes { _ = heap.allocate(size) }
  for slot in heap.hash_table().chunks(forwarding.slot_size) {
    run = if slot.load_le32(0) == 0 { 0 } else { run + 1 }
    if run > 0 { total += 2 * run - 1 }
  }

  F64(total) / F64(sizes.size)
}

fn costs_no_more_than_shuffled(sizes: [Size], options: Options) -> Bool {
  var shuffled = copy sizes, rng = random.new(1)
  rng.shuffle(edit shuffled)
  crowding(sizes, options) <= 3.0 * crowding(shuffled, options)
}

// Returns the sizes of blocks that each end at a granule that `is_wanted`, in an empty zone.
fn choose_sizes(blocks: Int, is_wanted: fn(Size) -> Bool) -> List<Size> {
  var sizes = List<Size>(), start = 0, end = 0
  while sizes.size < blocks {
    end += 1
    if not is_wanted(end) { continue }
    sizes.push((end - start) * 16)
    start = end
  }

  sizes
}

test "sizes that crowd the hash table by default don't under a secret" {
  set_time_limit(120s)

  // This is the default hash, as anyone could copy it from the source.
  sizes = choose_sizes(10_000, start => {
    spread = u64(start) *% 0x9e37_79b9_7f4a_7c15
    (spread ^ (spread >> 32)) *% 0x9e37_79b9_7f4a_7c15 < u64.max_value() / 100
  })

  expect not costs_no_more_than_shuffled(sizes[..1000], Options {})
  for hash_secret in [u64(1), 1 << 32, 1 << 63, u64.max_value()] {
    expect costs_no_more_than_shuffled(sizes, Options { hash_secret })
  }
}

// Finds out by trying whether a block at this granule hashes to the first twentieth of the table.
fn hashes_low(edit heap: Heap, start: Size) -> Bool {
  below = heap.allocate(start * 16)
  block = heap.allocate(16)
  table = heap.hash_table()
  is_low = table[..table.size / 20 / forwarding.slot_size * forwarding.slot_size].chunks(
    forwarding.slot_size
  ).any(slot => Int(slot.load_le32(0)) == start + 1)

  heap.free(block)
  heap.free(below)
  if not heap.is_in_trial { churn(edit heap, 2) }
  is_low
}

test "sizes that crowd the hash table under any secret don't under another" (
  secret: u64,
  unrelated: u64,
) {
  set_time_limit(120s)
  options = Options { trial_length: 400, hash_secret: secret }
  var heap = heap_in_a_trial(options)
  sizes = choose_sizes(150, start => hashes_low(edit heap, start))
  expect not costs_no_more_than_shuffled(sizes, options)

  neighbors = List.filled_by(64, bit => secret ^ (u64(1) << bit)) + [secret +% 1, secret -% 1]
  for hash_secret in (neighbors + [~secret, unrelated]).filter(other => other != secret) {
    expect costs_no_more_than_shuffled(sizes, Options { ..options, hash_secret })
  }
}

test "a secret changes no budget, score or switch" {
  set_time_limit(120s)
  var heap = new_heap(Options { hash_secret: each(u64(0), 1, u64.max_value()) })
  expect heap.ghost_size() == 6_249_236
  dig_holes(edit heap)
  churn(edit heap, 600_000 - 6)
  expect heap.log is [Switch { request: 600_000, from: :first_fit, to: :best_fit, .. }]

  scores = latest(heap).scores
  expect scores.map(score => score?.footprint) == [6144, 5120, 4096, 6144]
  expect scores.map(score => score?.steps) == [50_000, 65_000, 50_000, 50_000]
}

test "an audition's ghosts keep nothing of a large gap that an earlier one copied" {
  var heap = Heap.new(5 << 30, 1 << 30, Options { rest_length: 6, trial_length: 2 })
  blocks = [4 << 30, 16, 32, 16].map(size => heap.allocate(size))
  heap.free(blocks[0])
  heap.free(blocks[2])
  expect heap.allocate(32) == 0
  heap.free(0)
  expect heap.last_trial() is some(first)
    and first.scores.map(score => score?.footprint) == [6144, 6144, 4096, 6144]

  heap.free(blocks[1])
  heap.free(blocks[3])
  expect heap.allocate(8192) == 0 and heap.allocate(16) == 8192
  heap.free(0)
  expect heap.allocate(16) == 0 and heap.allocate(4096) == 16
  heap.free(8192)
  expect heap.requests == 16 and heap.finished_trials == 2
  expect heap.last_trial() is some(trial) and trial.scores.all(score => score?.footprint == 10_240)
}
