test "any entry can be printed" (switch: Switch) {
  expect "{switch}".lines().size == 1 + switch.trials.size
}
