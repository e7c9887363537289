test "any entry can be printed" (switch: Switch) {
  expect "{switch}".lines().size == 1 + switch.trials.size
}

// No two numbers are alike, so none can be printed in another's place.
test "an entry tells each figure of the switch" {
  won = Trial {
    allocations: 10,
    scores: [
      none,
      Score { footprint: 10_240, steps: 45 },
      Score { footprint: 8704, steps: 71 },
      none,
    ],
  }

  rules = Rules { margin_percent: 5, wins_needed: 2 }
  entry = Switch {
    request: 1234,
    zone: 3,
    from: :next_fit,
    to: :best_fit,
    rules,
    trials: [won, won],
  }

  expect "{entry}" == """
    request 1,234: zone 3 switched from next_fit to best_fit, which won 2 trials in a row by at least 5%
      8.5 KiB against 10.0 KiB (15.0% less), with 7.1 steps per allocation against 4.5
      8.5 KiB against 10.0 KiB (15.0% less), with 7.1 steps per allocation against 4.5
    """
}

test "only a callback's line gives its number" {
  score = Score { footprint: 1024, steps: 1 }
  first = Trial { allocations: 1, scores: [score; 4] }
  trials = [first, Trial { ..first, callback: 1 }, Trial { ..first, callback: 65_535 }]
  entry = Switch { request: 9, zone: 0, from: :next_fit, to: :best_fit, rules: Rules {}, trials }
  line = "  1.0 KiB against 1.0 KiB (0.0% less), with 1.0 steps per allocation against 1.0"
  expect "{entry}".lines()[1..] == [line, "{line}, in callback 1", "{line}, in callback 65535"]
}
