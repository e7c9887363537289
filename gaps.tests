// Auditions of zones that have gigabytes of gaps, which a copy skips. test/gaps.stet times them.
import ./audition { Heap, Options }
import ./helpers { churn, dig_holes, latest }

test "an audition's ghosts keep nothing of a large gap that an earlier one copied" {
  var heap = Heap.new(5 << 30, 1 << 30, Options { rest_length: 6, trial_length: 2 })
  blocks = [4 << 30, 16, 32, 16].map(size => heap.allocate(size))
  heap.free(blocks[0])
  heap.free(blocks[2])
  expect heap.allocate(32) == 0
  heap.free(0)
  expect heap.last_trial() is some(first)
    and first.scores.map(score => score?.footprint) == [6144, 6144, 4096, 6144]

  heap.free(blocks[1])
  heap.free(blocks[3])
  expect heap.allocate(8192) == 0 and heap.allocate(16) == 8192
  heap.free(0)
  expect heap.allocate(16) == 0 and heap.allocate(4096) == 16
  heap.free(8192)
  expect heap.requests == 16 and heap.finished_trials == 2
  expect heap.last_trial() is some(trial) and trial.scores.all(score => score?.footprint == 10_240)
}

test "an audition's ghosts keep nothing of a large gap in another zone" {
  var heap = Heap.new(5 << 30, 1 << 30, Options { zones: 2, rest_length: 6, trial_length: 2 })
  dig_holes(edit heap, large: 2 << 30)
  churn(edit heap, 2)
  expect latest(heap).scores.map(score => score?.footprint) == [6144, 6144, 4096, 6144]

  blocks = [8192, 16, 16, 16].map(size => heap.allocate(size, zone: 1))
  heap.free(blocks[3])
  heap.free(blocks[0])
  expect heap.allocate(16, zone: 1) == heap.zone_size()
  expect heap.allocate(8192, zone: 1) == heap.zone_size() + 8224
  expect heap.requests == 16 and heap.finished_trials == 2
  expect latest(heap, 1).scores.all(score => score?.footprint == 12_288)
}
