// Callbacks, as a caller sees them.
import ./audition { Heap, Options, Policy, Rules, Switch }
import ./helpers { churn, fill, latest, new_heap }

const slow_lead = Options { trial_length: 4, rest_length: 100, callbacks: 15 }

// Makes 100 requests, which leave a large hole and then 32 holes of 2,048 bytes. Best fit fills the
// small ones, whose pages are in use already, and first fit slowly eats into the large one.
fn holed_heap(options: Options = slow_lead) -> Heap {
  var heap = new_heap(options)
  first = heap.allocate(65_536)
  blocks = List.filled_by(64, _ => heap.allocate(2048))
  fill(edit heap, 2, size: 315_392)
  heap.free(first)
  for k in 1..64 by 2 { heap.free(blocks[k]) }
  expect heap.requests == 100 and heap.footprint() == 761_856
  heap
}

fn footprints(heap: Heap, policies: [Policy]) -> List<Size?> {
  policies.map(policy => latest(heap).score(policy)?.footprint)
}

test "a slow lead builds up over callbacks, until the zone switches" {
  var heap = holed_heap()
  for callback, first_fit in [768_000, 776_192, 784_384, 792_576, 800_768] {
    fill(edit heap, 3)
    expect heap.finished_trials == callback and heap.last_ending() is none
    fill(edit heap, 1)
    expect heap.finished_trials == callback + 1 and latest(heap).callback == callback
    expect footprints(heap, [:first_fit, :best_fit]) == [Size(first_fit), 761_856]
  }

  expect heap.last_ending() == :switched and heap.policy() == :best_fit
  [switch] = heap.take_log() else panic("there's one switch")
  expect switch is Switch { request: 120, zone: 0, from: :first_fit, to: :best_fit, .. }
  expect switch.trials.map(trial => trial.callback) == [2, 3, 4]
  expect switch.trials.all(trial => trial.allocations == 4)
  expect "{switch}".ends_with(", in callback 4")
}

test "without callbacks, an audition is one trial" {
  var heap = holed_heap(Options { ..slow_lead, callbacks: 0 })
  fill(edit heap, 20)
  expect heap.finished_trials == 1 and heap.log.is_empty()
  expect footprints(heap, [:first_fit, :best_fit]) == [768_000, 761_856]
  expect heap.last_ending() == :no_rival_on_course
}

test "an audition ends when it has had all its callbacks" {
  var heap = holed_heap(Options { ..slow_lead, callbacks: 3 })
  fill(edit heap, 15)
  expect heap.last_ending() is none
  fill(edit heap, 1)
  expect heap.last_ending() == :out_of_callbacks
  fill(edit heap, 4)
  expect heap.finished_trials == 4 and heap.log.is_empty()
}

test "having had all its callbacks is given before carrying too many blocks" {
  var heap = holed_heap(Options { ..slow_lead, callbacks: 3, carried_blocks: 15 })
  fill(edit heap, 16)
  expect heap.last_ending() == :out_of_callbacks
}

test "a switch in the last callback is the reason that's given" {
  var heap = holed_heap(Options { ..slow_lead, callbacks: 4 })
  fill(edit heap, 20)
  expect heap.log is [Switch { request: 120, .. }] and heap.last_ending() == :switched
}

test "a rival that's just on course is called back" {
  options = Options { ..slow_lead, rules: Rules { margin_percent: 4 } }
  var heap = holed_heap(Options { ..options, callbacks: 4 })
  fill(edit heap, 8)
  expect heap.finished_trials == 2 and latest(heap).callback == 1

  heap = holed_heap(Options { ..options, callbacks: 3 })
  fill(edit heap, 4)
  expect heap.last_ending() == :no_rival_on_course
  fill(edit heap, 4)
  expect heap.finished_trials == 1
}

test "a callback begins with as many carried blocks as are allowed, and no more" {
  var heap = holed_heap(Options { ..slow_lead, carried_blocks: 16 })
  fill(edit heap, 20)
  expect heap.log is [Switch { request: 120, .. }]

  heap = holed_heap(Options { ..slow_lead, carried_blocks: 15 })
  fill(edit heap, 15)
  expect heap.last_ending() is none
  fill(edit heap, 1)
  expect heap.last_ending() == :too_many_carried
  fill(edit heap, 4)
  expect heap.finished_trials == 4 and heap.log.is_empty()
}

test "freed blocks aren't carried, and a lead that stops growing falls off course" {
  var heap = holed_heap(Options { ..slow_lead, policy: :next_fit, carried_blocks: 4 })
  fill(edit heap, 4)
  churn(edit heap, 4)
  for trials in 3..=9 {
    expect heap.last_ending() is none
    churn(edit heap, 4)
    expect heap.finished_trials == trials
    expect footprints(heap, [:next_fit, :best_fit]) == [770_048, 761_856]
  }

  expect heap.requests == 136 and heap.last_ending() == :no_rival_on_course
  churn(edit heap, 28)
  expect heap.finished_trials == 9 and heap.log.is_empty()
}

// Best fit stays a little ahead, and the streak that it needs is longer than any audition.
test "the longest audition needs no room for the blocks that it has freed" {
  rules = Rules { margin_percent: 1, wins_needed: 1 << 20 }
  options = Options { ..slow_lead, policy: :next_fit, callbacks: 65_535, carried_blocks: 4, rules }
  var heap = holed_heap(options)
  fill(edit heap, 4)
  churn(edit heap, 4 * 65_534)
  expect heap.last_ending() is none
  churn(edit heap, 4)
  expect heap.last_ending() == :out_of_callbacks and latest(heap).callback == 65_535
  expect footprints(heap, [:next_fit, :best_fit]) == [770_048, 761_856]
}

const impatient = Options { ..slow_lead, zones: 2, patience: 2 }

test "a callback that runs out of patience is dropped" {
  var heap = holed_heap(impatient)
  fill(edit heap, 12)
  fill(edit heap, 15, zone: 1, size: 16)
  expect heap.dropped_trials == 0 and heap.last_ending() is none
  fill(edit heap, 1, zone: 1, size: 16)
  expect heap.requests == 128 and heap.dropped_trials == 1 and heap.finished_trials == 3
  expect latest(heap).callback == 2
  expect heap.last_ending(0) == :dropped and heap.last_ending(1) is none
}

test "each callback has its own patience" {
  var heap = holed_heap(impatient)
  fill(edit heap, 4)
  for _ in 0..4 {
    fill(edit heap, 12, zone: 1, size: 16)
    fill(edit heap, 4)
  }

  expect heap.dropped_trials == 0 and heap.log is [Switch { request: 168, zone: 0, .. }]
}

test "a callback doesn't restart the stretch, and the rest begins when the audition ends" {
  var heap = holed_heap(Options { ..slow_lead, zones: 2 })
  fill(edit heap, 4, zone: 1, size: 16)
  fill(edit heap, 20)
  expect heap.log is [Switch { request: 124, zone: 0, .. }]
  churn(edit heap, 100)
  fill(edit heap, 3, zone: 1, size: 16)
  expect heap.last_trial(1) is none
  fill(edit heap, 1, zone: 1, size: 16)
  expect heap.requests == 228 and latest(heap, 1).callback == 0
}

// This is the "minimal standard" generator, which the owner's case below was worked out with. Which
// rival wins there depends on the exact numbers, so std's generator can't stand in for it.
fn draw(edit x: Int) -> Size {
  x = x * 48_271 % 2_147_483_647
  x
}

// Returns the log of a service that keeps 100,000 blocks, and replaces them at random.
fn log_of_a_long_run(callbacks: u16) -> List<Switch> {
  var heap = Heap.new(256 << 20, 64 << 20, Options { policy: :worst_fit, callbacks }), x = 1
  var blocks = List.filled_by(100_000, _ => heap.allocate(1 + draw(edit x) % 600))
  for _ in 0..450_000 {
    edit block = blocks[draw(edit x) % 100_000]
    heap.free(block)
    block = heap.allocate(1 + draw(edit x) % 600)
  }

  heap.take_log()
}

test "a large zone only leaves worst fit with callbacks" {
  set_time_limit(120s)
  [switch] = log_of_a_long_run(15) else panic("there's one switch")
  expect switch is Switch { request: 260_000, from: :worst_fit, to: :best_fit, .. }
  expect switch.trials.map(trial => trial.callback) == [1, 2, 3]
  expect log_of_a_long_run(0).is_empty()
}
