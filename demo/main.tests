test "the heap follows the service's habits, and the blocks survive each switch" {
  set_time_limit(120s)
  day = run_day(auditioning, ticks_per_shift: 100_000)
  changes = day.log.map(switch => (switch.request / 200_000, switch.to))
  expect changes.first_items(2)
    == [(Int(Shift.uploads), :best_fit), (Int(Shift.reports), :first_fit)]
}
