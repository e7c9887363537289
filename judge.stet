// Decides when a zone changes its policy. A Judge holds the policy, so nothing else can change it.
import ./policies { Policy, policy_count }

pub type Percent = Int where 0 <= it < 100
pub type WinCount = Size where it >= 2

// What a rival has to do to take over a zone.
pub data Rules {
  // To win a trial, its footprint has to be smaller than the current policy's by this much.
  margin_percent: Percent = 2,

  // Its searches also mustn't take more than this many extra steps for each allocation, on average.
  extra_steps: u16 = 16,

  // It has to win this many trials in a row.
  wins_needed: WinCount = 3,
}

// How one ghost did. `footprint` is in bytes, and is the mean over the trial. `steps` counts the
// holes and index nodes that all of its searches looked at.
pub data Score { footprint: Size, steps: Size }

// The result of feeding `trial_length` of a zone's requests to a ghost of each policy. `callback`
// is 0 for an audition's first trial, and then counts up.
pub data Trial { allocations: Size, scores: [Score?; policy_count], callback: u16 = 0 }

// This is none if the ghost ran out of room for a block that the real zone had room for.
pub fn Trial.score(self, policy: Policy) -> Score? { @scores[Int(policy)] }

// A change of policy, with the trials that earned it, oldest first.
pub data Verdict { from: Policy, to: Policy, trials: List<Trial> }

// `recent` has the trials that the next one may complete a streak with.
pub type Judge {
  pub readonly rules: Rules,
  pub readonly policy: Policy,
  pub readonly recent: List<Trial>,
}
  claim @recent.size < @rules.wins_needed
  claim every pub method except [hear] { @policy == old @policy }

pub fn Judge.new(rules: Rules, policy: Policy) -> Judge {
  claim result.rules == rules and result.policy == policy and result.recent.is_empty()

  Judge { rules, policy, recent: [] }
}

// Takes a trial's result, and switches if that completes a rival's streak.
pub fn Judge.hear(edit self, trial: Trial) -> Verdict? {
  spec heard = old @recent + [trial]
  spec incumbent = old @policy

  claim never panics
  claim @rules == old @rules

  // There's a switch exactly when a rival has earned one, and the verdict tells it truly.
  claim (result is not none) == Policy.all.any(rival => has_earned(@rules, heard, incumbent, rival))
  claim if result is some(verdict) {
    has_earned(@rules, heard, incumbent, @policy)
      and verdict.from == incumbent
      and verdict.to == @policy
      and verdict.trials == heard
  } else {
    @policy == incumbent
  }

  // Of several such rivals, it's the best in this trial, and the first of those.
  claim every rival in Policy.all {
    if has_earned(@rules, heard, incumbent, rival) { ranks_no_lower(trial, @policy, rival) }
  }

  // No trial is skipped, and none counts toward two switches.
  claim @recent
    == if result is none { heard[max(heard.size + 1 - @rules.wins_needed, 0)..] } else { [] }

  // Whatever the rules are, one trial isn't enough, and a zone never moves to a policy that just
  // did as badly as its own or ran out of room.
  claim if @policy != incumbent {
    heard.size >= 2
      and trial.score(@policy) is some(new)
      and trial.score(incumbent) is some(was)
      and new.footprint < was.footprint
  }

  @recent.push(trial)
  if @recent.size < @rules.wins_needed { return none }
  winner = best_rival(@rules, @recent, @policy) else {
    _ = @recent.remove(0)
    return none
  }

  Verdict { from: replace(edit @policy, winner), to: winner, trials: replace(edit @recent, []) }
}

// Ends every streak, as when a trial couldn't be finished.
pub fn Judge.end_streaks(edit self) {
  claim @recent.is_empty() and @rules == old @rules

  @recent.clear()
}

// Whether some rival's lead is growing fast enough to reach the margin by an audition's last
// callback. After the nth of `callbacks` + 1 trials, it needs that share of the margin.
pub fn Judge.has_rival_on_course(self, trial: Trial, callbacks: u16) -> Bool {
  claim never panics
  claim result == any rival in Policy.all { is_on_course(@rules, trial, @policy, rival, callbacks) }

  // A rival that wins a trial is always on course, and one that saves nothing never is.
  claim every rival in Policy.all {
    if trial.callback <= callbacks and wins(@rules, trial, @policy, rival) { result }
  }

  claim if result {
    trial.score(@policy) is some(held) and any score in trial.scores {
      score is some(offered) and offered.footprint < held.footprint
    }
  }

  share = Share { part: Int(trial.callback) + 1, whole: Int(callbacks) + 1 }
  Policy.all.any(rival => leads(@rules, trial, @policy, rival, share))
}

// Of the rivals that won every trial, returns the one with the smallest footprint in the latest.
// The cheaper search settles a tie.
fn best_rival(rules: Rules, trials: [Trial], incumbent: Policy) -> Policy? {
  latest = try trials.last()
  Policy.all
    .filter(rival => trials.all(trial => wins(rules, trial, incumbent, rival)))
    .min_by(rival => rank(latest.score(rival) else panic("a winner has a score")))
}

fn rank(score: Score) -> (Size, Size) { (score.footprint, score.steps) }

fn wins(rules: Rules, trial: Trial, incumbent: Policy, rival: Policy) -> Bool {
  leads(rules, trial, incumbent, rival, Share { part: 1, whole: 1 })
}

type TrialCount = Int where 1 <= it <= 1 << 16
data Share { part: TrialCount, whole: TrialCount }

// Whether a rival is ahead by this share of the margin, and within the search allowance.
fn leads(rules: Rules, trial: Trial, incumbent: Policy, rival: Policy, share: Share) -> Bool {
  held = trial.score(incumbent) else return false
  offered = trial.score(rival) else return false
  saved = held.footprint - offered.footprint
  saved > 0
    and i128(saved) * 100 * share.whole >= i128(held.footprint) * rules.margin_percent * share.part
    and i128(offered.steps - held.steps) <= i128(rules.extra_steps) * i128(trial.allocations)
}

// The rule for a switch, as the claims state it.
pub spec fn has_earned(rules: Rules, trials: [Trial], incumbent: Policy, rival: Policy) -> Bool {
  trials.size == rules.wins_needed and every trial in trials {
    trial.scores[Int(incumbent)] is some(held)
      and trial.scores[Int(rival)] is some(offered)
      and offered.footprint < held.footprint
      and 100 * offered.footprint <= (100 - rules.margin_percent) * held.footprint
      and offered.steps <= held.steps + rules.extra_steps * trial.allocations
  }
}

// The rule for being on course, as the claims state it.
pub spec fn is_on_course(
  rules: Rules,
  trial: Trial,
  incumbent: Policy,
  rival: Policy,
  callbacks: Int,
) -> Bool {
  trial.scores[Int(incumbent)] is some(held)
    and trial.scores[Int(rival)] is some(offered)
    and offered.footprint < held.footprint
    and offered.steps <= held.steps + rules.extra_steps * trial.allocations
    and (held.footprint - offered.footprint) * 100 * (callbacks + 1)
      >= held.footprint * rules.margin_percent * (trial.callback + 1)
}

// A smaller footprint ranks higher, then a cheaper search, and then the order of the policies.
pub spec fn ranks_no_lower(trial: Trial, policy: Policy, other: Policy) -> Bool {
  trial.scores[Int(policy)] is some(ours)
    and trial.scores[Int(other)] is some(theirs)
    and (ours.footprint, ours.steps, Int(policy)) <= (theirs.footprint, theirs.steps, Int(other))
}

// What hearing one trial does to a judge, for the claims of its callers.
pub spec fn has_heard(before: Judge, trial: Trial, after: Judge) -> Bool {
  heard = before.recent + [trial]
  if Policy.all.any(rival => has_earned(before.rules, heard, before.policy, rival)) {
    has_earned(before.rules, heard, before.policy, after.policy)
      and after.recent.is_empty()
      and every rival in Policy.all {
        if has_earned(before.rules, heard, before.policy, rival) {
          ranks_no_lower(trial, after.policy, rival)
        }
      }
  } else {
    after.policy == before.policy
      and after.recent == heard[max(heard.size + 1 - before.rules.wins_needed, 0)..]
  }
}
