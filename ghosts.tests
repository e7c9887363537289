import random
import ./plain { PlainTrial, PlainZone }

// A real zone and its ghosts.
type Stage { real: HoleMap, real_memory: List<u8>, ghosts: Ghosts, memory: List<u8> }

fn Stage.new(pages: Pages, trial_length: TrialLength, table_room: TableRoom) -> Stage {
  real = HoleMap.new(pages)
  Stage {
    real,
    real_memory: List.filled(real.memory_size(), 0),
    ghosts: Ghosts.new(pages, trial_length, table_room, hash_secret: 0),
    memory: List.filled(memory_size(pages, table_room), 0),
  }
}

fn Stage.begin(edit self, policy: Policy) {
  @ghosts.begin(edit @memory, @real, @real_memory, Spans.new(), policy)
}

// The current policy's ghost has the real zone's map, and each of its blocks at the real start.
fn Stage.expect_an_exact_copy(self, policy: Policy, model: PlainZone) {
  k = Int(policy)
  expect @ghosts.each[k].holes == @real and @memory.chunk(k, @ghosts.map_size) == @real_memory
  table = @memory[table_at(@ghosts.map_size)..]
  expect model.blocks.all(
    block => forwarding.get(table, @ghosts.salt, block.start / 16)[k] == block.start / 16
  )
}

// Makes two requests of a trial. Only best fit has room for the second, a block of 100 at 0.
fn outlast_the_rivals(trial_length: TrialLength) -> Stage {
  var stage = Stage.new(1, trial_length, table_room: trial_length + 2)
  for size in [100, 1, 50, 105] {
    _ = stage.real.place(edit stage.real_memory, :best_fit, size)
  }

  stage.real.release(edit stage.real_memory, 0, 100)
  stage.real.release(edit stage.real_memory, 101, 50)

  stage.begin(:best_fit)
  stage.ghosts.allocate(edit stage.memory, 101, 50)
  stage.ghosts.allocate(edit stage.memory, 0, 100)
  stage
}

test "a ghost that runs out of room has no score, until the next audition" {
  var stage = outlast_the_rivals(2)
  expect Policy.all.filter(policy => stage.ghosts.trial().score(policy) is not none) == [:best_fit]

  stage.ghosts.call_back()
  stage.ghosts.cut(edit stage.memory, 101, 50, kept: 0)
  stage.ghosts.cut(edit stage.memory, 0, 100, kept: 0)
  expect Policy.all.filter(policy => stage.ghosts.trial().score(policy) is not none) == [:best_fit]

  stage.begin(:best_fit)
  stage.ghosts.allocate(edit stage.memory, 0, 10)
  stage.ghosts.cut(edit stage.memory, 0, 10, kept: 0)
  expect Policy.all.all(policy => stage.ghosts.trial().score(policy) is not none)
}

test "a shrink leaves alone a ghost that ran out of room before it had the block" {
  var stage = outlast_the_rivals(3)
  before = copy stage
  stage.ghosts.cut(edit stage.memory, 0, 100, kept: 1)
  for k, policy in Policy.all {
    map_size = stage.ghosts.map_size
    is_unchanged = stage.memory.chunk(k, map_size) == before.memory.chunk(k, map_size)
    expect is_unchanged == (policy != :best_fit)
  }

  stage.ghosts.allocate(edit stage.memory, 1, 99)
  expect Policy.all.filter(policy => stage.ghosts.trial().score(policy) is not none) == [:best_fit]
}

// Each round has a different zone, so the ghosts' memory is full of the last one's holes.
test "every ghost scores what a plain copy of the zone would" (seed: u32, callbacks: u8) {
  var rng = random.new(seed), stage = Stage.new(12, 40, table_room: 40 + 120)
  for policy in Policy.all {
    stage.real = HoleMap.new(12)
    stage.real_memory.fill(0)
    var model = PlainZone { capacity: 12 * 4096 }, expected: PlainTrial? = none
    var lead_in = rng.below(150)
    while expected is none or not stage.ghosts.is_done() {
      if lead_in == 0 {
        stage.begin(policy)
        expected = PlainTrial.new(model)
      }

      lead_in -= 1
      if rng.chance(0.6) {
        size = max(plain.mixed_size(edit rng), 1)
        start = model.place(policy, size) else continue
        _ = stage.real.place(edit stage.real_memory, policy, size.ceil_div(16))
        if edit expected is some(trial) {
          trial.place(start, size)
          stage.ghosts.allocate(edit stage.memory, start / 16, size.ceil_div(16))
        }
      } else if rng.choice(model.blocks) is some(block) {
        model.release(block.start)
        stage.real.release(edit stage.real_memory, block.start / 16, block.size / 16)
        if edit expected is some(trial) {
          trial.release(block.start)
          stage.ghosts.cut(edit stage.memory, block.start / 16, block.size / 16, kept: 0)
        }
      }

      if rng.chance(0.3) and rng.choice(model.blocks) is some(block) and block.size > 16 {
        (start, size) = (block.start / 16, block.size / 16)
        kept = rng.between(1, size - 1)
        model.shrink(start * 16, kept * 16)
        stage.real.release(edit stage.real_memory, start + kept, size - kept)
        if edit expected is some(trial) {
          trial.shrink(start * 16, kept * 16)
          stage.ghosts.cut(edit stage.memory, start, size, kept)
        }
      }

      if expected is some(trial) {
        stage.expect_an_exact_copy(policy, model)
        expect stage.ghosts.carried == trial.carried.size
      }

      if edit expected is some(trial)
          and stage.ghosts.is_done()
          and trial.callback < callbacks % 4 {
        expect trial.matches(stage.ghosts.trial())
        trial.call_back()
        stage.ghosts.call_back()
      }
    }

    expect expected is some(trial) and trial.matches(stage.ghosts.trial())
  }
}
