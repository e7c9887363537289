test "the zones are as large as the region allows" (kib: u16, extra_zones: u8) {
  region_size = Int(kib) * 1024
  zones = 1 + Int(extra_zones)
  plan = Plan.new(region_size, zones) catch e {
    expect e == :region_too_small and bytes_needed(1, zones) > region_size
    return
  }

  expect plan.size <= region_size < bytes_needed(plan.pages + 1, zones)
}

test "extreme sizes are planned or refused" {
  expect Plan.new(0, 1) fails :region_too_small
  expect Plan.new(1 << 20, 1 << 56) fails :region_too_small
  expect Plan.new(1 << 56, 1 << 44) fails :region_too_small
  expect Plan.new(1 << 56, 1) fails :zone_too_large
  expect Plan.new(1 << 56, 1 << 21).size <= 1 << 56
  expect Plan.new(32 << 30, 1).zone_size > 26 << 30
}
