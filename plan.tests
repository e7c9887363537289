const any_budget = 1 << 56

test "the zones are as large as the region allows" (kib: u16, extra_zones: u8) {
  region_size = Int(kib) * 1024
  zones = 1 + Int(extra_zones)
  plan = Plan.new(region_size, any_budget, zones, 100) catch e {
    expect e == :region_too_small and bytes_needed(1, zones, 100) > region_size
    return
  }

  expect plan.size <= region_size < bytes_needed(plan.pages + 1, zones, 100)
}

test "a budget that's a byte short is refused, with the one that would do" {
  plan = Plan.new(1 << 20, any_budget, 2, 100)
  needed = plan.size - plan.ghosts_at
  expect Plan.new(1 << 20, needed - 1, 2, 100) fails :ghosts_need(needed)
  expect Plan.new(1 << 20, needed, 2, 100) == plan
}

test "extreme sizes are planned or refused" {
  expect Plan.new(0, any_budget, 1, 1) fails :region_too_small
  expect Plan.new(1 << 20, any_budget, 1 << 56, 1) fails :region_too_small
  expect Plan.new(1 << 20, any_budget, 1, (1 << 32) - 1) fails :region_too_small
  expect Plan.new(1 << 56, any_budget, 1 << 44, 1) fails :region_too_small
  expect Plan.new(1 << 56, any_budget, 1, 1) fails :zone_too_large
  expect Plan.new(1 << 56, any_budget, 1 << 21, 1).size <= 1 << 56
  expect Plan.new(32 << 30, any_budget, 1, 1).zone_size > 26 << 30
}

test "the largest zone is a page short of 32 GiB" {
  zones = each(1, 3)
  too_large = Size(bytes_needed(units.max_pages, zones, 100))
  expect Plan.new(too_large, any_budget, zones, 100) fails :zone_too_large
  expect Plan.new(too_large - 1, any_budget, zones, 100).zone_size == (32 << 30) - 4096
}
