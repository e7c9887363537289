// The footprints are those of first, next, best and worst fit.
fn trial_of(footprints: [Size; 4], steps: [Size; 4] = [0; 4]) -> Trial {
  var trial = Trial { allocations: 10, scores: [none; 4] }
  for k in 0..4 {
    trial.scores[k] = Score { footprint: footprints[k], steps: steps[k] }
  }

  trial
}

// Returns the policy after each trial, starting from first fit.
fn policies_after(trials: [Trial], rules: Rules = Rules {}) -> List<Policy> {
  var judge = Judge.new(rules, :first_fit), seen = List<Policy>()
  for trial in trials {
    _ = judge.hear(trial)
    seen.push(judge.policy)
  }

  seen
}

const best_wins = trial_of([1000, 1000, 900, 1000])
const next_wins = trial_of([1000, 900, 1000, 1000])
const all_tie = trial_of([1000; 4])

test "the third win in a row switches, and the verdict has all three" {
  var judge = Judge.new(Rules {}, :first_fit)
  wins = [900, 800, 700].map(footprint => trial_of([1000, 1000, footprint, 1000]))
  expect judge.hear(all_tie) is none and judge.hear(wins[0]) is none and judge.hear(wins[1]) is none
  expect judge.hear(wins[2]) == Verdict { from: :first_fit, to: :best_fit, trials: wins }
}

test "a loss, a tie or another rival's win ends a streak" {
  gap = each(all_tie, next_wins, trial_of([900, 1000, 1000, 1000]))
  seen = policies_after([best_wins, best_wins, gap, best_wins, best_wins, best_wins])
  expect seen.find(:best_fit) == 5
}

test "an unfinished trial ends a streak" {
  var judge = Judge.new(Rules { wins_needed: 2 }, :first_fit)
  _ = judge.hear(best_wins)
  judge.end_streaks()
  expect judge.hear(best_wins) is none and judge.hear(best_wins) is not none
}

test "the margin is met exactly, or not at all" {
  expect policies_after([trial_of([1000, 980, 1000, 1000])].repeat(3)).last() == :next_fit
  expect policies_after([trial_of([1000, 981, 1000, 1000])].repeat(3)).last() == :first_fit
}

test "a tie never wins, even in an empty zone or with no margin" {
  tie = each(all_tie, trial_of([0; 4]), trial_of([1000; 4], [500, 0, 0, 0]))
  expect policies_after([tie].repeat(3), Rules { margin_percent: 0 }).last() == :first_fit
}

test "a search that costs too much more takes a win away" {
  footprints: [Size; 4] = [1000, 500, 1000, 1000]
  expect policies_after([trial_of(footprints, [5, 165, 0, 0])].repeat(3)).last() == :next_fit
  expect policies_after([trial_of(footprints, [5, 166, 0, 0])].repeat(3)).last() == :first_fit
}

test "a rival that ran out of room loses" {
  var ran_out = copy best_wins
  ran_out.scores[Int(Policy.best_fit)] = none
  expect policies_after([best_wins, best_wins, ran_out]).last() == :first_fit
}

test "the smallest of several winners takes over, and then the cheapest" {
  expect policies_after([trial_of([1000, 900, 800, 850])].repeat(3)).last() == :best_fit
  tied = trial_of([1000, 800, 800, 800], [0, 30, 20, 10])
  expect policies_after([tied].repeat(3)).last() == :worst_fit
}

test "wins from before a switch don't count toward the next" {
  both = trial_of([1000, 800, 900, 1000])
  seen = policies_after([best_wins, both, both, both, both, both])
  expect seen == [:first_fit, :first_fit, :best_fit, :best_fit, :best_fit, :next_fit]
}

// Whether next fit is on course against first fit, after an audition's nth trial.
fn on_course(held: Size, offered: Size, nth: Int, callbacks: u16, rules: Rules = Rules {}) -> Bool {
  trial = Trial { ..trial_of([held, offered, held, held]), callback: u16(nth - 1) }
  Judge.new(rules, :first_fit).has_rival_on_course(trial, callbacks)
}

test "a rival is on course with its share of the margin, and not with a byte less" {
  // 2% of this is 16,000 bytes, which is 1,000 for each of 16 trials.
  nth = each(1..=16)
  expect on_course(800_000, 800_000 - 1000 * nth, nth, 15)
  expect not on_course(800_000, 800_000 - 1000 * nth + 1, nth, 15)
}

test "the share of the margin isn't rounded" {
  expect on_course(1000, 993, 1, 2) and not on_course(1000, 994, 1, 2)
  expect on_course(1000, 986, 2, 2) and not on_course(1000, 987, 2, 2)
}

test "a tie is never on course, even in an empty zone or with no margin" {
  footprint = each(0, 1000)
  expect not on_course(footprint, footprint, 1, 15, Rules { margin_percent: 0 })
  expect on_course(1000, 999, 16, 15, Rules { margin_percent: 0 })
}

test "a rival that searches too much or ran out of room isn't on course" {
  judge = Judge.new(Rules {}, :first_fit)
  var trial = trial_of([1000, 500, 1000, 1000], [5, 165, 0, 0])
  expect judge.has_rival_on_course(trial, 15)
  expect not judge.has_rival_on_course(trial_of([1000, 500, 1000, 1000], [5, 166, 0, 0]), 15)
  trial.scores[Int(Policy.next_fit)] = none
  expect not judge.has_rival_on_course(trial, 15)
}

test "the largest footprints and the most callbacks are compared exactly" {
  held = 100 << 49
  expect on_course(held, held / 100, 65_536, 65_535, Rules { margin_percent: 99 })
  expect not on_course(held, held / 100 + 1, 65_536, 65_535, Rules { margin_percent: 99 })
}
