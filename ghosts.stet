// A ghost of one zone for each policy. A ghost is only a map of holes, with no contents.
//
// The methods take the ghosts' slice of the region, which has the maps and then the forwarding
// table. They're given nothing else that they could change.
import ./forwarding
import ./holes { HoleMap }
import ./judge { Score, Trial }
import ./policies { Policy, policy_count }
import ./units { Granules, Pages, page_size }

// The upper limit keeps a trial's totals from overflowing.
pub type TrialLength = Int where 1 <= it < 1 << 32

// `total_pages` adds up the footprint after each request. A ghost that has run out of room takes no
// further part in the trial.
type Ghost { holes: HoleMap, total_pages: Size = 0, steps: Size = 0, ran_out: Bool = false }

pub type Ghosts {
  each: [Ghost; policy_count],
  map_size: Size,
  pub readonly trial_length: TrialLength,
  incumbent: Policy = :first_fit,
  pub readonly requests: Size = 0,
  allocations: Size = 0,
}
  claim every method { @trial_length == old @trial_length }

// The ghosts' memory is this many bytes, which are zeros at first. It's enough for any trial,
// however fragmented the zone is.
pub fn memory_size(pages: Pages, trial_length: TrialLength) -> Size {
  policy_count * HoleMap.new(pages).memory_size() + forwarding.memory_size(u32(trial_length))
}

pub fn Ghosts.new(pages: Pages, trial_length: TrialLength) -> Ghosts {
  holes = HoleMap.new(pages)
  Ghosts { each: [Ghost { holes }; policy_count], map_size: holes.memory_size(), trial_length }
}

// Starts a trial, by copying a real zone's boundaries into every ghost.
pub fn Ghosts.begin(
  edit self,
  edit memory: [u8],
  real: HoleMap,
  real_memory: [u8],
  incumbent: Policy,
) {
  require real_memory.size == @map_size
  claim @is_fresh()

  for k, edit ghost in @each {
    ghost.holes.copy_from(edit memory.chunk(k, @map_size), real, real_memory)
    ghost.total_pages = 0
    ghost.steps = 0
    ghost.ran_out = false
  }

  memory[policy_count * @map_size..].fill(0)
  @incumbent = incumbent
  @requests = 0
  @allocations = 0
}

// Feeds the ghosts an allocation, which the real zone put at `real_start`.
pub fn Ghosts.allocate(edit self, edit memory: [u8], real_start: Granules, size: Granules) {
  require not @is_done()
  claim has_measured(old self, self) and @allocations == old @allocations + 1

  var starts = [u32(0); policy_count]
  for k, edit ghost in @each {
    if ghost.ran_out { continue }
    match ghost.holes.place(edit memory.chunk(k, @map_size), Policy.all[k], size) {
      some(placed) => {
        starts[k] = u32(placed.start)
        ghost.steps += placed.steps
      }
      none => ghost.ran_out = true
    }

    ghost.total_pages += ghost.holes.footprint()
  }

  // Rivals are measured against this ghost, so their scores would mean nothing if it strayed.
  control = Int(@incumbent)
  if @each[control].ran_out or starts[control] != real_start {
    panic("the ghost of the current policy didn't get the real offset")
  }

  forwarding.put(edit memory[policy_count * @map_size..], real_start, starts)
  @requests += 1
  @allocations += 1
}

// Feeds the ghosts the release of the block that's really at `real_start`.
pub fn Ghosts.release(edit self, edit memory: [u8], real_start: Granules, size: Granules) {
  require not @is_done()
  claim has_measured(old self, self) and @allocations == old @allocations

  starts = forwarding.get(memory[policy_count * @map_size..], real_start)
  for k, edit ghost in @each {
    if ghost.ran_out { continue }
    ghost.holes.release(edit memory.chunk(k, @map_size), Int(starts[k]), size)
    ghost.total_pages += ghost.holes.footprint()
  }

  @requests += 1
}

pub fn Ghosts.is_done(self) -> Bool { @requests >= @trial_length }

pub fn Ghosts.trial(self) -> Trial {
  require @is_done()
  claim @reports(result)

  var trial = Trial { allocations: @allocations, scores: [none; policy_count] }
  for k, ghost in @each {
    if ghost.ran_out { continue }
    footprint = ghost.total_pages.mul_div(page_size, @requests, :floor)
      else panic("a mean is no larger than the zone")
    trial.scores[k] = Score { footprint, steps: ghost.steps }
  }

  trial
}

// Nothing has been measured yet.
pub spec fn Ghosts.is_fresh(self) -> Bool {
  @requests == 0 and @allocations == 0 and every ghost in @each {
    not ghost.ran_out and ghost.total_pages == 0 and ghost.steps == 0
  }
}

// One more request has been counted, and each ghost that's still running has added the footprint
// that it left.
pub spec fn has_measured(before: Ghosts, after: Ghosts) -> Bool {
  after.requests == before.requests + 1 and every k, ghost in after.each {
    ghost.ran_out
      or not before.each[k].ran_out
        and ghost.total_pages == before.each[k].total_pages + ghost.holes.footprint()
  }
}

// Each policy's score is its own ghost's mean footprint and count of steps.
pub spec fn Ghosts.reports(self, trial: Trial) -> Bool {
  @requests > 0 and trial.allocations == @allocations and every k, ghost in @each {
    if trial.scores[k] is some(score) {
      not ghost.ran_out
        and score.footprint == ghost.total_pages * page_size / @requests
        and score.steps == ghost.steps
    } else {
      ghost.ran_out
    }
  }
}
