// Compares the heap, auditions and all, with a plain model that's written from the documentation.
import random
import ./audition { Heap, Options, Policy, Rules }
import ./plain { PlainTrial, PlainZone }

// Search costs depend on the real index, so these rules never hold them against a rival.
const options = Options {
  zones: 2,
  policy: :worst_fit,  // It never earns a zone on this load, so it's given them to start with.
  trial_length: 60,
  rest_length: 3,
  patience: 2,
  rules: Rules { margin_percent: 1, wins_needed: 2, extra_steps: 65_535 },
}

data ModelZone {
  blocks: PlainZone,
  policy: Policy = :worst_fit,
  streaks: [Int; 4] = [0; 4],
  is_busy: Bool = false,
}

data Model {
  zones: List<ModelZone>,
  auditioned: Int = 1,
  trial: PlainTrial? = none,
  elapsed: Int = 0,
  fed: Int = 0,
  switches: Int = 0,
}

// Follows a request that the heap has served. `size` is none for a free.
fn Model.follow(edit self, heap: Heap, zone: Int, start: Int, size: Int?) {
  @zones[zone].is_busy = true
  @elapsed += 1
  edit trial = @trial else {
    if @elapsed == 3 {
      if @zones[1 - @auditioned].is_busy { @auditioned = 1 - @auditioned }
      @trial = PlainTrial.new(@zones[@auditioned].blocks)
      (@elapsed, @fed) = (0, 0)
    }

    return
  }

  if zone != @auditioned {
    if @elapsed < 60 * 2 * 2 { return }
    @zones[@auditioned].streaks = [0; 4]
  } else {
    if size is some(bytes) { trial.place(start, bytes) } else { trial.release(start) }
    @fed += 1
    if @fed < 60 { return }
    @judge(heap, trial.footprints())
  }

  @zones[@auditioned].is_busy = false
  @trial = none
  @elapsed = 0
}

fn Model.judge(edit self, heap: Heap, footprints: List<Int?>) {
  reported = heap.last_trial(@auditioned) else panic("a trial has ended")
  for policy in Policy.all {
    expect reported.score(policy).map(score => Int(score.footprint)) == footprints[Int(policy)]
  }

  edit zone = @zones[@auditioned]
  held = footprints[Int(zone.policy)] else panic("the real zone had room")
  for k, footprint in footprints {
    has_won = footprint is some(offered) and offered < held and offered * 100 <= held * 99
    zone.streaks[k] = if has_won { zone.streaks[k] + 1 } else { 0 }
  }

  winners = Policy.all.filter(policy => zone.streaks[Int(policy)] == 2)
  winner = winners.min_by(policy => {
    score = reported.score(policy) else panic("a winner has a score")
    (score.footprint, score.steps)
  }) else return

  entry = heap.log.last() else panic("the switch is in the log")
  expect entry.request == heap.requests and entry.zone == @auditioned
  expect entry.from == zone.policy and entry.to == winner
  expect entry.trials.size == 2 and entry.trials[1] == reported
  zone.policy = winner
  zone.streaks = [0; 4]
  @switches += 1
}

// Each block is filled with a byte of its own, which is checked when it's freed and at the end.
fn compare_with_model(seed: Int, steps: Int) -> Heap {
  var rng = random.new(seed), heap = Heap.new(1 << 17, 1 << 14, options), marks = Map<Int, u8>()
  blank = ModelZone { blocks: PlainZone { capacity: heap.zone_size() } }
  var model = Model { zones: [blank, blank] }, share = 0.5, target = 60
  for step in 0..steps {
    // The number of blocks keeps rising and falling, since every policy ties in a full zone.
    if step % 400 == 399 {
      (share, target) = (rng.float(), [6, 12, 20, 60][rng.below(4)])
    }

    zone = Int(rng.chance(share))
    base = zone * heap.zone_size()
    if rng.chance(if model.zones[zone].blocks.blocks.size < target { 0.8 } else { 0.2 }) {
      size = plain.mixed_size(edit rng)
      policy = model.zones[zone].policy
      start = model.zones[zone].blocks.place(policy, size) else {
        expect heap.allocate(size, zone) fails :zone_full
        continue
      }

      expect heap.allocate(size, zone) == base + start
      marks[base + start] = u8(1 + step % 255)
      heap.bytes(base + start).fill(u8(1 + step % 255))
      model.follow(heap, zone, start, size)
    } else if rng.choice(model.zones[zone].blocks.blocks) is some(block) {
      mark = marks.swap_remove(base + block.start) else panic("every block was marked")
      expect heap.bytes(base + block.start) == List.filled(block.size, mark)
      heap.free(base + block.start)
      model.zones[zone].blocks.release(block.start)
      model.follow(heap, zone, block.start, none)
    }

    expect heap.policy(zone) == model.zones[zone].policy and heap.log.size == model.switches
    expect heap.footprint(zone) == model.zones[zone].blocks.footprint()
  }

  for offset, mark in marks { expect heap.bytes(offset).all(byte => byte == mark) }
  heap
}

test "the heap agrees with the model" (seed: u32) { _ = compare_with_model(seed, 1000) }

test "the heap agrees with the model through many switches and dropped trials" {
  heap = compare_with_model(1, 150_000)
  expect heap.log.size >= 20 and heap.dropped_trials >= 20
  expect Policy.all.all(policy => heap.log.any(entry => entry.from == policy))
}
