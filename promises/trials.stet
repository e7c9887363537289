// What a heap promises about its trials, and the switches that they lead to.
//
// To find the definition behind a rule, go by its question:
// - When does an audition begin, and in which zone?  `takes_turns`, in turns.stet
// - Which requests does a trial measure?             `measures_only_its_zone`
// - When is a trial finished and judged, or dropped? `finishes_or_drops_on_time`
// - Does a callback follow, and if not, why not?     `calls_back_or_says_why_not`
// - What scores does the next trial start from?      `starts_afresh_or_carries_on`
// - What layout does an audition start from?         `starts_from_copies`
// - Which blocks are carried?                        `carries_its_blocks`
// - What does the log say?                           `logs_its_switches`
// - What does a shrink leave alone?                  `is_not_a_request`
part of audition

// The whole of what a request that's served in zone `served` does to the auditions. It only joins
// up the five rules that it names. `fed` is the ghosts once they've had the request, and before any
// trial begins.
pub spec fn holds_auditions(before: Heap, after: Heap, served: Int) -> Bool {
  takes_turns(before, after, served) and any fed: Ghosts {
    measures_only_its_zone(before, fed, served)
      and finishes_or_drops_on_time(before, fed, after, served)
      and calls_back_or_says_why_not(before, fed, after)
      and starts_afresh_or_carries_on(before, fed, after)
  }
}

// A trial measures each request of its own zone and no other.
spec fn measures_only_its_zone(before: Heap, fed: Ghosts, served: Int) -> Bool {
  if before.is_in_trial and served == before.auditioned {
    ghosts.has_measured(before.ghosts, fed)
  } else {
    identical(fed, before.ghosts)
  }
}

// A trial is finished after `trial_length` requests, and then its zone's judge hears what the
// ghosts measured. If it runs out of patience first, it's dropped, and that zone's streaks end
// but its policy stays. Nothing else reaches a judge.
spec fn finishes_or_drops_on_time(before: Heap, fed: Ghosts, after: Heap, served: Int) -> Bool {
  options = before.options
  is_fed = before.is_in_trial and served == before.auditioned
  is_finished = is_fed and fed.requests >= options.trial_length
  is_dropped = before.is_in_trial
    and not is_fed
    and (after.requests - before.phase_began) / options.zones
      >= options.trial_length * options.patience

  after.zones.size == before.zones.size
    and after.finished_trials == before.finished_trials + Int(is_finished)
    and after.dropped_trials == before.dropped_trials + Int(is_dropped)
    and every k, was in before.zones {
      now = after.zones[k]
      if k == before.auditioned and is_finished {
        now.last_trial is some(trial)
          and fed.reports(trial)
          and judge.has_heard(was.judge, trial, now.judge)
      } else if k == before.auditioned and is_dropped {
        now.last_trial == was.last_trial
          and now.judge.recent.is_empty()
          and now.judge.policy == was.judge.policy
      } else {
        now.last_trial == was.last_trial and now.judge == was.judge
      }
    }
}

// An audition goes on exactly until there's a reason for it to end, and its zone keeps that reason.
spec fn calls_back_or_says_why_not(before: Heap, fed: Ghosts, after: Heap) -> Bool {
  ending = reason_to_end(before, fed, after)
  after.zones.size == before.zones.size
    and (not before.is_in_trial or after.is_in_trial == (ending is none))
    and every k, was in before.zones {
      after.zones[k].last_ending
        == if k == before.auditioned and ending is not none { ending } else { was.last_ending }
    }
}

spec fn reason_to_end(before: Heap, fed: Ghosts, after: Heap) -> Ending? {
  if after.dropped_trials > before.dropped_trials { return :dropped }
  if after.finished_trials == before.finished_trials { return none }

  options = before.options
  policy = before.zones[before.auditioned].judge.policy
  now = try after.zones.get(before.auditioned)
  trial = try now.last_trial
  if now.judge.policy != policy { return :switched }
  if not any rival in Policy.all {
    judge.is_on_course(options.rules, trial, policy, rival, options.callbacks)
  } {
    return :no_rival_on_course
  }

  if trial.callback >= options.callbacks { return :out_of_callbacks }
  if fed.carried > options.carried_blocks { return :too_many_carried }
  none
}

// An audition starts from nothing, and a callback from where the last trial left off.
spec fn starts_afresh_or_carries_on(before: Heap, fed: Ghosts, after: Heap) -> Bool {
  if not before.is_in_trial and after.is_in_trial {
    after.ghosts.is_fresh()
  } else if calls_back(before, after) {
    after.ghosts.carries_on_from(fed)
  } else {
    identical(after.ghosts, fed)
  }
}

// If an audition has just begun, every ghost is an exact copy of its zone, whatever it held before.
pub spec fn starts_from_copies(before: Heap, after: Heap) -> Bool {
  if before.is_in_trial or not after.is_in_trial { return true }
  real = after.zones[after.auditioned].books
  after.ghosts.are_copies_of(
    after.region[after.plan.ghosts_at..],
    real.holes,
    real.map_in(after.plan.books_in(after.region, after.auditioned)),
  )
}

// What allocating or freeing the block at `offset` does to the carried blocks. Those are the ones
// that were allocated in the auditioned zone since its copy, and are still live.
pub spec fn carries_its_blocks(
  before: Heap,
  after: Heap,
  served: Int,
  offset: Int,
  is_new: Bool,
) -> Bool {
  was_in = before.region[before.plan.ghosts_at..]
  now_in = after.region[after.plan.ghosts_at..]
  if not before.is_in_trial {
    not after.is_in_trial or after.ghosts.carries_nothing(now_in)
  } else if served == before.auditioned {
    start = (offset - served * before.plan.zone_size) / granule_size
    ghosts.carries_one(before.ghosts, was_in, after.ghosts, now_in, start, is_new)
  } else {
    after.ghosts.carried == before.ghosts.carried and now_in == was_in
  }
}

// Either every policy and the log are as they were, or the log has one more entry. That tells of
// the only change of policy, and has trials that earned it under the caller's rules.
pub spec fn logs_its_switches(before: Heap, after: Heap) -> Bool {
  after.zones.size == before.zones.size
    and if after.log == before.log {
      every k, zone in before.zones { after.zones[k].judge.policy == zone.judge.policy }
    } else {
      after.log.last() is some(entry)
        and after.log[..after.log.size - 1] == before.log
        and entry.zone < before.zones.size
        and entry.from == before.zones[entry.zone].judge.policy
        and entry.rules == before.options.rules
        and entry.request == after.requests
        and entry.zone == before.auditioned
        and after.zones[entry.zone].last_trial is some(latest)
        and entry.trials == before.zones[entry.zone].judge.recent + [latest]
        and judge.has_earned(entry.rules, entry.trials, entry.from, entry.to)
        and every k, zone in before.zones {
          after.zones[k].judge.policy == if k == entry.zone { entry.to } else { zone.judge.policy }
        }
    }
}

// Only the zones' books and the ghosts' maps may have changed. So no count, turn, score, streak or
// policy has, and nor has the log.
pub spec fn is_not_a_request(before: Heap, after: Heap) -> Bool {
  was_in = before.region[before.plan.ghosts_at..]
  now_in = after.region[after.plan.ghosts_at..]
  identical(after, Heap {
    ..before,
    region: after.region,
    zones: after.zones,
    ghosts: after.ghosts,
  })
    and (every k, was in before.zones {
      identical(after.zones[k], Zone { ..was, books: after.zones[k].books })
    })
    and ghosts.only_changes_maps(before.ghosts, was_in, after.ghosts, now_in)
}

// A trial that has had all of its requests is over.
pub spec fn Heap.is_on_time(self) -> Bool { not @is_in_trial or not @ghosts.is_done() }

// This zone's trial had one request to go, and has now had it.
pub spec fn finishes_a_trial(before: Heap, after: Heap, zone: Int) -> Bool {
  before.is_in_trial
    and before.auditioned == zone
    and before.ghosts.requests + 1 == before.options.trial_length
    and after.requests == before.requests + 1
    and after.finished_trials == before.finished_trials + 1
}

// One trial has finished, and another has begun at once.
pub spec fn calls_back(before: Heap, after: Heap) -> Bool {
  after.finished_trials > before.finished_trials and after.is_in_trial
}
