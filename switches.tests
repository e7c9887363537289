test "any entry can be printed" (switch: Switch) {
  expect "{switch}".lines().size == 1 + switch.trials.size
}

// No two numbers are alike, so none can be printed in another's place.
test "an entry tells each figure of the switch" {
  won = Trial {
    allocations: 10,
    scores: [
      none,
      Score { footprint: 10_240, steps: 45 },
      Score { footprint: 8704, steps: 71 },
      none,
    ],
  }

  rules = Rules { margin_percent: 5, wins_needed: 2 }
  entry = Switch {
    request: 1234,
    zone: 3,
    from: :next_fit,
    to: :best_fit,
    rules,
    trials: [won, won],
  }

  expect "{entry}" == """
    request 1,234: zone 3 switched from next_fit to best_fit, which won 2 trials in a row by at least 5%
      8.5 KiB against 10.0 KiB (15.0% less), with 7.1 steps per allocation against 4.5
      8.5 KiB against 10.0 KiB (15.0% less), with 7.1 steps per allocation against 4.5
    """
}
