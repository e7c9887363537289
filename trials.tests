// How trials lead to a switch, as a caller sees it.
import ./audition { Options, Policy, Rules, Switch, zone_on_trial }
import ./helpers { churn, dig_holes, new_heap, quick, small_heap }

test "a rival takes over after its third win, and the log has the trials" {
  var heap = small_heap(Options { ..quick, rest_length: 6 })
  dig_holes(edit heap)
  churn(edit heap, 8 + 6 + 8 + 6 + 6)
  expect heap.policy() == :first_fit and heap.log.is_empty() and heap.finished_trials == 2

  churn(edit heap, 2)
  expect heap.policy() == :best_fit and heap.allocate(32) == 4 * 4096 + 16
  [switch] = heap.take_log() else panic("there's one switch")
  expect switch is Switch { request: 42, zone: 0, from: :first_fit, to: :best_fit, .. }
  expect switch.trials.map(trial => trial.score(:first_fit)?.footprint) == [6144, 6144, 6144]
  expect switch.trials.map(trial => trial.score(:best_fit)?.footprint) == [4096, 4096, 4096]
  expect heap.log.is_empty()
  expect "{switch}" == """
    request 42: zone 0 switched from first_fit to best_fit, which won 3 trials in a row by at least 2%
      4.0 KiB against 6.0 KiB (33.3% less), with 3.0 steps per allocation against 3.0
      4.0 KiB against 6.0 KiB (33.3% less), with 3.0 steps per allocation against 3.0
      4.0 KiB against 6.0 KiB (33.3% less), with 3.0 steps per allocation against 3.0
    """
}

// Returns a zone's policy after `trials` trials in which best fit's footprint is a third smaller.
fn policy_after(trials: Int, rules: Rules) -> Policy {
  var heap = small_heap(Options { ..quick, zones: 2, rest_length: 6, rules })
  dig_holes(edit heap, zone: 1)
  churn(edit heap, trials * (8 + 6), zone: 1)
  expect heap.finished_trials == trials and heap.log.all(entry => entry.rules == rules)
  heap.policy(1)
}

test "a zone is judged by the caller's margin and streak" {
  expect policy_after(3, Rules { margin_percent: 33 }) == :best_fit
  expect policy_after(9, Rules { margin_percent: 34 }) == :first_fit
  expect policy_after(4, Rules { wins_needed: 5 }) == :first_fit
  expect policy_after(5, Rules { wins_needed: 5 }) == :best_fit
}

test "a zone is judged by the caller's allowance for searches" {
  for (extra_steps, expected) in [(u16(1), Policy.first_fit), (2, :best_fit)] {
    var heap = small_heap(Options { ..quick, rest_length: 10, rules: Rules { extra_steps } })

    // Best fit looks at two holes that are too small before it finds the one that fits.
    blocks = [4 * 4096, 16, 16, 16, 16, 16, 32, 16].map(size => heap.allocate(size))
    for k in [0, 2, 4, 6] { heap.free(blocks[k]) }
    churn(edit heap, 5 * (8 + 10))
    expect heap.policy() == expected
  }
}

test "a heap that's copied during a trial carries on by itself" {
  var heap = new_heap(Options { rest_length: 6, trial_length: 8 })
  dig_holes(edit heap)
  churn(edit heap, 32)
  var twin = copy heap
  expect twin.finished_trials == 2 and zone_on_trial(twin) == 0

  churn(edit heap, 4)
  expect heap.log is [Switch { request: 42, to: :best_fit, .. }]
  expect twin.policy() == :first_fit and twin.requests == 38 and twin.log.is_empty()

  churn(edit twin, 4)
  expect twin.policy() == :best_fit and twin.log == heap.log
}
