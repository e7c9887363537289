// What a heap promises about when an audition begins, and which zone gets it.
part of audition

// Whatever the options are, an audition never goes to a zone that made no request in the stretch,
// and a zone that made an equal share of them is never skipped.
pub proof fn turns_follow_the_work(before: Heap, after: Heap, served: Int) {
  require 0 <= served < before.zones.size and takes_turns(before, after, served)
  require not before.is_in_trial and after.is_in_trial

  claim after.auditioned == served or before.stretch.counts[after.auditioned] > 0
  claim every k, count in before.stretch.counts {
    if (count + Int(k == served)) * before.zones.size > before.stretch.counts.sum() {
      before.place_in_line(after.auditioned) <= before.place_in_line(k)
    }
  }
}

// What a request that's served in zone `served` does to the turns. It counts toward that zone's
// pace. Once a rest is over, the first zone in the circle that keeps pace is auditioned, and every
// count starts afresh. That zone keeps the ghosts until its audition ends, and each of its trials
// is timed from when it begins.
pub spec fn takes_turns(before: Heap, after: Heap, served: Int) -> Bool {
  has_begun = not before.is_in_trial and after.is_in_trial
  has_ended = before.is_in_trial and not after.is_in_trial
  after.zones.size == before.zones.size
    and after.requests == before.requests + 1
    and after.phase_began
      == (if has_begun or has_ended or calls_back(before, after) {
        after.requests
      } else {
        before.phase_began
      })
    and has_begun
      == (not before.is_in_trial
        and after.requests - before.phase_began >= before.options.rest_length)
    and (every k, count in before.stretch.counts {
      after.stretch.counts[k] == if has_begun { 0 } else { count + Int(k == served) }
    })
    and if has_begun {
      before.keeps_pace(after.auditioned, served) and every k in 0..before.zones.size {
        if before.keeps_pace(k, served) {
          before.place_in_line(after.auditioned) <= before.place_in_line(k)
        }
      }
    } else {
      after.auditioned == before.auditioned
    }
}

// Whether a zone keeps pace in a stretch that ends with one more request, in zone `served`.
pub spec fn Heap.keeps_pace(self, zone: Int, served: Int) -> Bool {
  0 <= zone < @zones.size
    and (@stretch.counts[zone] + Int(zone == served)) * @options.zones * @options.patience
      >= @stretch.counts.sum() + 1
}

// This is 1 for the zone after the one that was last auditioned, and highest for that one itself.
pub spec fn Heap.place_in_line(self, zone: Int) -> Int {
  if zone > @auditioned { zone - @auditioned } else { zone + @zones.size - @auditioned }
}
