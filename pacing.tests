// Which zone is auditioned, and when its trial is dropped.
import ./audition { Heap, Options, Patience, Switch, is_same_zone, zone_on_trial }
import ./helpers { churn, dig_holes, fill, new_heap, quick, small_heap }

const pacing = Options { zones: 2, trial_length: 8, rest_length: 40, patience: 2 }

// Each run is a zone, and how many small blocks to allocate in it. This returns the zone and the
// request of each trial that finishes.
fn trials_during(edit heap: Heap, runs: [(Int, Int)]) -> List<(Int, Int)> {
  var finishes = List<(Int, Int)>()
  for zone in runs.flat_map(((zone, requests)) => List.filled(requests, zone)) {
    finished = heap.finished_trials
    fill(edit heap, 1, zone, size: 16)
    if heap.finished_trials > finished { finishes.push((zone, heap.requests)) }
  }

  finishes
}

test "an idle zone is passed over, and keeps its policy" {
  var heap = small_heap(Options { ..quick, zones: 3, rest_length: 6 })
  dig_holes(edit heap, zone: 1)
  churn(edit heap, 36, zone: 1)
  expect heap.dropped_trials == 0 and heap.last_trial(0) is none and heap.last_trial(2) is none
  expect [0, 1, 2].map(zone => heap.policy(zone)) == [:first_fit, :best_fit, :first_fit]
}

test "busy zones take turns, whichever zones are idle" {
  mask = each(1..32)
  busy = [0, 1, 2, 3, 4].filter(zone => (mask >> zone) & 1 == 1)
  var heap = small_heap(Options { ..quick, zones: 5, rest_length: 12 }), turns = List<Int>()
  while turns.size < 3 * busy.size {
    for zone in busy {
      finished = heap.finished_trials
      churn(edit heap, 2, zone)
      if heap.finished_trials > finished { turns.push(zone) }
    }
  }

  expect turns == busy.repeat(3) and heap.dropped_trials == 0
}

test "equally busy zones take turns from zone 0" {
  var heap = new_heap(Options { ..pacing, zones: 3 })
  runs = List.filled_by(256, request => (request % 3, 1))
  expect trials_during(edit heap, runs) == [(0, 64), (1, 128), (2, 192), (0, 256)]
}

test "zones with one block each don't hold up the zone that does the work" {
  set_time_limit(120s)
  var heap = new_heap(Options { zones: 16 })
  for zone in 1..16 { _ = heap.allocate(16, zone) }
  dig_holes(edit heap)

  // That was 21 requests, so each trial ends with an allocation.
  for trials in 1..=3 {
    churn(edit heap, trials * 200_000 - 1 - heap.requests)
    expect heap.requests == trials * 200_000 - 1 and heap.finished_trials == trials - 1
    block = heap.allocate(32)
    expect heap.finished_trials == trials
    heap.free(block)
  }

  expect heap.dropped_trials == 0
  expect heap.log is [Switch { request: 600_000, zone: 0, from: :first_fit, to: :best_fit, .. }]
}

test "a zone below the pace is passed over, and its refused requests don't help it" {
  var heap = new_heap(pacing)
  expect trials_during(edit heap, [(0, 9)]) == []
  for _ in 0..5 { expect heap.allocate(64 << 20, 0) fails :zone_full }
  expect trials_during(edit heap, [(1, 39)]) == [(1, 48)]
  expect heap.dropped_trials == 0
  expect heap.last_trial(0) is none and heap.last_trial(1) is not none
}

test "a zone that just keeps pace gets the trial" {
  var heap = new_heap(pacing)
  expect trials_during(edit heap, [(0, 10), (1, 30)]) == []
  expect zone_on_trial(heap) == 0
  expect trials_during(edit heap, [(1, 31)]) == []
  expect heap.dropped_trials == 0
  expect trials_during(edit heap, [(1, 1)]) == []
  expect heap.requests == 72 and heap.dropped_trials == 1
}

test "the pace isn't rounded down" {
  var heap = new_heap(Options { ..pacing, rest_length: 41 })
  expect trials_during(edit heap, [(0, 10), (1, 39)]) == [(1, 49)]
  expect heap.last_trial(0) is none
}

test "the request that ends a rest counts in that stretch, and not in the next" {
  var heap = new_heap(pacing)
  expect trials_during(edit heap, [(0, 9), (1, 30), (0, 1 + 8)]) == [(0, 48)]

  // Zone 1 makes request 40, and then only 11 of the next 48.
  heap = new_heap(pacing)
  expect trials_during(edit heap, [(0, 39), (1, 1), (0, 8), (1, 11), (0, 29 + 8)])
    == [(0, 48), (0, 96)]
}

test "requests during another zone's trial count toward the pace" {
  var heap = new_heap(pacing)
  expect trials_during(edit heap, [(0, 9), (1, 31), (0, 16), (1, 56), (0, 8)])
    == [(1, 64), (0, 120)]
}

test "requests from an earlier stretch don't count toward the pace" {
  var heap = new_heap(pacing)
  expect trials_during(edit heap, [(0, 9), (1, 31), (0, 15), (1, 56), (0, 8)])
    == [(1, 63), (1, 111)]
  expect heap.last_trial(0) is none
}

test "a zone that's passed over keeps its streak" {
  var heap = new_heap(pacing)
  dig_holes(edit heap)
  churn(edit heap, 90)
  before = copy heap
  expect trials_during(edit heap, [(1, 96)]) == [(1, 144), (1, 192)]
  expect is_same_zone(heap, before, 0)

  churn(edit heap, 48)
  expect heap.log is [Switch { request: 240, zone: 0, from: :first_fit, to: :best_fit, .. }]
  expect heap.finished_trials == 5 and heap.dropped_trials == 0
}

test "a zone that goes quiet loses its trial and its streak" {
  var heap = small_heap(Options { ..quick, zones: 2, rest_length: 6, patience: 2 })
  dig_holes(edit heap)
  churn(edit heap, 8 + 6 + 8 + 6)  // It has won twice, and its third trial has begun.
  churn(edit heap, 30, zone: 1)
  expect heap.dropped_trials == 0
  churn(edit heap, 2 + 6 + 8, zone: 1)
  expect heap.dropped_trials == 1 and heap.last_trial(1) is not none

  churn(edit heap, 2 * (6 + 8))
  expect heap.policy(0) == :first_fit
  churn(edit heap, 6 + 8)
  expect heap.policy(0) == :best_fit
}

test "dropping a trial doesn't complete a streak" {
  var heap = new_heap(Options { ..pacing, rest_length: 6 })
  dig_holes(edit heap)
  churn(edit heap, 28)  // Best fit has won twice, and a third trial has begun.
  churn(edit heap, 30, zone: 1)
  block = heap.allocate(32, zone: 1)
  expect heap.finished_trials == 2 and heap.dropped_trials == 0

  heap.free(block)
  expect heap.requests == 66 and heap.dropped_trials == 1
  expect heap.policy(0) == :first_fit and heap.log.is_empty()
}

// Zone 1 has a tenth of the work, and each of its bursts would fill five trials.
fn after_bursts(patience: Patience) -> Heap {
  var heap = new_heap(Options { zones: 2, rest_length: 180, trial_length: 20, patience })
  dig_holes(edit heap, zone: 1)
  for _ in 0..20 {
    churn(edit heap, 100, zone: 1)
    churn(edit heap, 900)
  }

  heap
}

test "a zone that works in bursts can have every trial dropped, until it has more patience" {
  hasty = after_bursts(Options {}.patience)
  expect hasty.last_trial(1) is none and hasty.policy(1) == :first_fit
  expect hasty.last_ending(1) == :dropped and hasty.dropped_trials == 16

  patient = after_bursts(32)
  expect patient.dropped_trials == 0
  expect patient.log is [Switch { request: 6026, zone: 1, to: :best_fit, .. }]
}

test "equally busy zones switch in turn, and the log gives each switch once" {
  var heap = new_heap(Options { zones: 4, rest_length: 180, trial_length: 20 })
  for zone in 0..4 { dig_holes(edit heap, zone) }
  for _ in 0..400 {
    for zone in 0..4 { churn(edit heap, 2, zone) }
  }

  log = heap.take_log()
  expect log.map(switch => (switch.zone, switch.request))
    == [(0, 2322), (1, 2580), (2, 2838), (3, 3096)]
  expect log.all(switch => switch.to == :best_fit)
  expect heap.take_log().is_empty()
}
