// Compares the heap, auditions and all, with a plain model that's written from the documentation.
import random
import ./audition { Ending, Heap, Options, Policy, Rules }
import ./plain { PlainTrial, PlainZone }

// These rules never hold a search's cost against a rival.
const lenient = Options {
  zones: 2,
  policy: :worst_fit,  // It never earns a zone on this load, so it's given them to start with.
  trial_length: 60,
  rest_length: 3,
  patience: 2,
  rules: Rules { margin_percent: 1, wins_needed: 2, extra_steps: 65_535 },
}

// These often do, and have zones that can be passed over.
const strict = Options {
  ..lenient,
  zones: 4,
  trial_length: 30,
  rules: Rules { margin_percent: 1, wins_needed: 2, extra_steps: 0 },
}

// These hold callbacks, and often carry too many blocks for one.
const persistent = Options {
  ..lenient,
  trial_length: 12,
  callbacks: 2,
  carried_blocks: 10,
  rules: Rules { margin_percent: 3, wins_needed: 3, extra_steps: 1 },
}

data ModelZone {
  blocks: PlainZone,
  policy: Policy,
  streaks: [Int; 4] = [0; 4],
  ending: Ending? = none,
}

// `stretch` has the zone of each request since the last audition began. `vetoes` counts the wins
// that were lost to a costly search, `skips` the auditions that began by passing over a zone to
// reach a higher one, and `laggards` the zones that were passed over although they had made a
// request. `endings` has the reason and the last callback number of each audition.
data Model {
  options: Options,
  zones: List<ModelZone>,
  auditioned: Int,
  stretch: List<Int> = [],
  trial: PlainTrial? = none,
  elapsed: Int = 0,
  fed: Int = 0,
  switches: List<(Policy, Policy)> = [],
  endings: List<(Ending, Int)> = [],
  finished: Int = 0,
  dropped: Int = 0,
  vetoes: Int = 0,
  skips: Int = 0,
  laggards: Int = 0,
}

// Follows a request that the heap has served. `size` is none for a free.
fn Model.follow(edit self, heap: Heap, zone: Int, start: Int, size: Int?) {
  @stretch.push(zone)
  @elapsed += 1
  edit trial = @trial else {
    if @elapsed == @options.rest_length {
      last = @auditioned
      loop {
        @auditioned = (@auditioned + 1) % @zones.size
        own = @stretch.count(served => served == @auditioned)
        if own * @options.zones * @options.patience >= @stretch.size { break }
        if own > 0 { @laggards += 1 }
      }

      @stretch.clear()
      if @auditioned > last + 1 { @skips += 1 }
      @trial = PlainTrial.new(@zones[@auditioned].blocks)
      (@elapsed, @fed) = (0, 0)
    }

    return
  }

  callback = trial.callback
  ending: Ending? = if zone != @auditioned {
    if @elapsed < @options.trial_length * @zones.size * @options.patience { return }
    @dropped += 1
    @zones[@auditioned].streaks = [0; 4]
    :dropped
  } else {
    if size is some(bytes) { trial.place(start, bytes) } else { trial.release(start) }
    @fed += 1
    if @fed < @options.trial_length { return }
    @finished += 1
    @judge(heap, trial)
  }

  (@elapsed, @fed) = (0, 0)
  if ending is some(reason) {
    @zones[@auditioned].ending = reason
    @endings.push((reason, callback))
    @trial = none
  } else if edit @trial is some(judged) {
    judged.call_back()
  }
}

// A shrink isn't a request, so it only changes the block, in its zone and in any copies of that.
fn Model.shrink(edit self, zone: Int, start: Int, size: Int) {
  @zones[zone].blocks.shrink(start, size)
  if zone == @auditioned and edit @trial is some(trial) { trial.shrink(start, size) }
}

// Returns why the audition ends, if it does.
fn Model.judge(edit self, heap: Heap, trial: PlainTrial) -> Ending? {
  reported = heap.last_trial(@auditioned) else panic("a trial has ended")
  expect trial.matches(reported)

  edit zone = @zones[@auditioned]
  rules = @options.rules
  scores = trial.scores()
  (held, held_steps) = scores[Int(zone.policy)] else panic("the real zone had room")
  var is_any_on_course = false
  for k, score in scores {
    (offered, steps) = score else (held, held_steps)
    is_smaller = offered < held and offered * 100 <= held * (100 - rules.margin_percent)
    is_cheap = steps - held_steps <= rules.extra_steps * trial.allocations
    if is_smaller and not is_cheap { @vetoes += 1 }
    zone.streaks[k] = if is_smaller and is_cheap { zone.streaks[k] + 1 } else { 0 }

    saved = held - offered
    needed = held * rules.margin_percent * (trial.callback + 1)
    if saved > 0 and is_cheap and saved * 100 * (Int(@options.callbacks) + 1) >= needed {
      is_any_on_course = true
    }
  }

  winners = Policy.all.filter(policy => zone.streaks[Int(policy)] == rules.wins_needed)
  winner = winners.min_by(policy => scores[Int(policy)] else panic("a winner has a score")) else {
    if not is_any_on_course { return :no_rival_on_course }
    if trial.callback == @options.callbacks { return :out_of_callbacks }
    if trial.carried.size > @options.carried_blocks { return :too_many_carried }
    return none
  }

  entry = heap.log.last() else panic("the switch is in the log")
  expect entry.request == heap.requests and entry.zone == @auditioned
  expect entry.from == zone.policy and entry.to == winner
  expect entry.rules == rules
  expect entry.trials.size == rules.wins_needed and entry.trials.last() == reported
  @switches.push((zone.policy, winner))
  zone.policy = winner
  zone.streaks = [0; 4]
  :switched
}

// Each block is filled with a byte of its own, which is checked when it's freed and at the end.
// Only two zones are in use at a time, unless the load `is_even`.
fn compare_with_model(
  options: Options,
  seed: Int,
  steps: Int,
  shrinks: Bool = false,
  is_even: Bool = false,
) -> Model {
  var heap = Heap.new(options.zones << 16, 1 << 14, options), marks = Map<Int, u8>()
  blank = ModelZone { blocks: PlainZone { capacity: heap.zone_size() }, policy: options.policy }
  zones = List.filled(options.zones, blank)
  var model = Model { options, zones, auditioned: options.zones - 1 }
  var rng = random.new(seed), share = 0.5, target = 60, low = 0, high = options.zones - 1
  for step in 0..steps {
    // The number of blocks keeps rising and falling, since every policy ties in a full zone.
    if step % 400 == 399 {
      (share, target) = (rng.float(), [6, 12, 20, 60][rng.below(4)])
      if options.zones > 2 {
        (low, high) = (rng.below(options.zones), rng.below(options.zones))
      }
    }

    zone = if is_even { rng.below(options.zones) } else if rng.chance(share) { high } else { low }
    base = zone * heap.zone_size()
    if shrinks and rng.chance(0.3) and rng.choice(model.zones[zone].blocks.blocks) is some(block) {
      size = rng.below(block.size + 32)
      if size > block.size {
        expect heap.shrink(base + block.start, size) fails :larger_than_block
      } else {
        heap.shrink(base + block.start, size)
        model.shrink(zone, block.start, size)
      }
    } else if rng.chance(if model.zones[zone].blocks.blocks.size < target { 0.8 } else { 0.2 }) {
      size = plain.mixed_size(edit rng)
      policy = model.zones[zone].policy
      start = model.zones[zone].blocks.place(policy, size) else {
        expect heap.allocate(size, zone) fails :zone_full
        continue
      }

      expect heap.allocate(size, zone) == base + start
      marks[base + start] = u8(1 + step % 255)
      heap.bytes(base + start).fill(u8(1 + step % 255))
      model.follow(heap, zone, start, size)
    } else if rng.choice(model.zones[zone].blocks.blocks) is some(block) {
      mark = marks.swap_remove(base + block.start) else panic("every block was marked")
      expect heap.bytes(base + block.start) == List.filled(block.size, mark)
      heap.free(base + block.start)
      model.zones[zone].blocks.release(block.start)
      model.follow(heap, zone, block.start, none)
    }

    expect heap.policy(zone) == model.zones[zone].policy and heap.log.size == model.switches.size
    expect heap.finished_trials == model.finished and heap.dropped_trials == model.dropped
    for k, modeled in model.zones { expect heap.last_ending(k) == modeled.ending }
    expect heap.footprint(zone) == model.zones[zone].blocks.footprint()
  }

  for offset, mark in marks { expect heap.bytes(offset).all(byte => byte == mark) }
  model
}

test "the heap agrees with the model" (seed: u32) { _ = compare_with_model(lenient, seed, 1000) }

test "the heap agrees with the model when three zones are in use at once" (
  seed: u32,
  policy: Policy,
) {
  options = Options { zones: 3, policy, trial_length: 8, rest_length: 300 }
  _ = compare_with_model(options, seed, 600, is_even: true)
}

test "the heap agrees with the model under any options" (
  seed: u32,
  policy: Policy,
  zones: u8,
  trial_length: u8,
  rest_length: u8,
  margin: u8,
  patience: u8,
  extra_steps: u8,
  wins: u8,
  callbacks: u8,
  carried_blocks: u8,
  hash_secret: u64,
) {
  options = Options {
    zones: 1 + Int(zones % 5),
    policy,
    trial_length: 1 + Int(trial_length % 40),
    rest_length: 1 + Int(rest_length % 20),
    patience: 1 + u16(patience % 3),
    callbacks: [u16(0), 0, 1, 3, 15, 65_535][callbacks % 6],
    carried_blocks: carried_blocks % 40,
    rules: Rules {
      margin_percent: Int(margin % 12),
      extra_steps: extra_steps % 3,
      wins_needed: 2 + Int(wins % 2),
    },
    hash_secret,
  }

  for shrinks in [false, true] { _ = compare_with_model(options, seed, 1000, shrinks) }
}

test "the heap agrees with the model through many switches and dropped trials" {
  model = compare_with_model(lenient, 1, 150_000)
  expect model.switches.size >= 20 and model.dropped >= 20
  expect Policy.all.all(policy => model.switches.any(((from, _)) => from == policy))
}

test "the heap agrees with the model when searches cost wins, and zones are idle" {
  model = compare_with_model(strict, 1, 100_000)
  expect model.switches.size >= 5 and model.vetoes >= 20 and model.skips >= 20
  expect model.laggards >= 20
}

test "the heap agrees with the model when callbacks end for every reason" {
  model = compare_with_model(persistent, 1, 100_000)
  for ending in Ending.all {
    expect model.endings.count(((why, callback)) => why == ending and callback > 0) >= 5
  }
}

test "the heap agrees with the model when blocks are shrunk, however auditions end" {
  model = compare_with_model(persistent, 1, 250_000, shrinks: true)
  for ending in Ending.all {
    expect model.endings.count(((why, callback)) => why == ending and callback > 0) >= 5
  }
}
