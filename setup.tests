// Making a heap, and the budget that its ghosts need.
import ./audition { Heap, Options, Patience, RestLength, Rules, SetupError }
import ./helpers { quick }

// A budget of 0 gets a refusal that names the ghosts' size, without making the region.
fn budget_for(region_size: Size, options: Options) -> Size {
  _ = Heap.new(region_size, 0, options) catch :ghosts_need(needed) { return needed }
  panic("ghosts can't fit in no bytes")
}

// Returns what a heap says of a region or a budget that it refuses.
fn refusal_of(budget: Size, options: Options, region_size: Size = 64 << 20) -> Text {
  _ = Heap.new(region_size, budget, options) catch e { return "{e}" }
  panic("the heap is refused")
}

test "a region of over 32 GiB is accepted while its zone is under that" {
  expect Heap.new(each(33, 36) << 30, 0) fails :ghosts_need(_)
  expect Heap.new(37 << 30, 0) fails :zone_too_large
}

test "a zone that's too large is refused, with the cure" {
  expect refusal_of(16 << 20, Options {}, region_size: 37 << 30)
    == "a zone has to be under 32 GiB, so the region needs more zones"
}

test "with auditions off the ghosts still get room, which is least with the shortest trials" {
  off = Options { rest_length: 1 << 56 }
  expect refusal_of(16 << 20, off, region_size: 512 << 10)
    == "the region is too small for the ghosts and a page in each zone"

  usual = Heap.new(1 << 20, 16 << 20, off)
  expect usual.zone_size() == 389_120 and usual.ghost_size() == 638_996
  least = Heap.new(1 << 20, 16 << 20, Options { ..off, trial_length: 1 })
  expect least.zone_size() == 917_504 and least.ghost_size() == 89_896
}

test "a refused budget names the one that would do" {
  // That is four maps of 2,832 bytes, and a table of 13 slots.
  expect Heap.new(1 << 17, 1000, quick) fails :ghosts_need(11_588)
  expect "{SetupError.ghosts_need(11_588)}".contains("a budget of 11588 bytes")
}

test "the budget that a refusal names is the least that will do" (kib: u8, extra_zones: u8) {
  region_size = (64 + Int(kib)) << 10
  options = Options { ..quick, zones: 1 + Int(extra_zones % 8) }
  needed = budget_for(region_size, options)
  expect Heap.new(region_size, needed - 1, options) fails :ghosts_need(needed)
  expect Heap.new(region_size, needed, options).ghost_size() == needed
}

test "only callbacks make room for carried blocks, however many callbacks there are" (
  carried_blocks: u32,
  trial_length: u16,
) {
  options = Options { zones: 64, trial_length: 1 + Int(trial_length), carried_blocks }
  without = budget_for(1 << 40, Options { ..options, carried_blocks: 0 })
  expect budget_for(1 << 40, options) == without

  needed = budget_for(1 << 40, Options { ..options, callbacks: 1 })
  expect needed <= without + 40 * Int(carried_blocks)
  expect budget_for(1 << 40, Options { ..options, callbacks: 65_535 }) == needed
}

test "a budget that's too small for the carried blocks is refused, with the one that would do" {
  options = Options { trial_length: 4, rest_length: 100, callbacks: 15 }
  needed = budget_for(64 << 20, options)
  expect Heap.new(64 << 20, needed - 1, options) fails :ghosts_need(needed)
  expect Heap.new(64 << 20, needed, options).ghost_size() == needed
  expect Heap.new(64 << 20, needed - 1, Options { ..options, callbacks: 0 }).requests == 0
}

test "the README's budget is enough for its callbacks" {
  expect budget_for(64 << 20, Options { callbacks: 15 }) <= 9 << 20
}

test "a refused budget's advice includes carrying fewer blocks" {
  advice = ", or else more zones, shorter trials or, with callbacks, fewer carried blocks"
  expect refusal_of(2 << 20, Options { callbacks: 15 })
    == "the ghosts need a budget of 8446100 bytes{advice}"
  expect refusal_of(2 << 20, Options {}) == "the ghosts need a budget of 6249236 bytes{advice}"

  advised = Options { callbacks: 15, zones: 16, carried_blocks: 30_000 }
  expect Heap.new(64 << 20, 2 << 20, advised).ghost_size() <= 2 << 20
}

// Whatever makes the ghosts large, the text has to name a way to undo it.
test "a caller who takes all of a refusal's advice needs next to no budget" (
  zones: u8,
  trial_length: u16,
  callbacks: u16,
  carried_blocks: u16,
  rest_length: RestLength,
  patience: Patience,
  rules: Rules,
) {
  var options = Options {
    zones: 1 + Int(zones),
    trial_length: 1 + Int(trial_length),
    rest_length,
    patience,
    callbacks,
    carried_blocks,
    rules,
  }

  advice = refusal_of(0, options)
  if advice.contains("more zones") { options.zones = 10_000 }
  if advice.contains("shorter trials") { options.trial_length = 1 }
  if advice.contains("fewer carried blocks") { options.carried_blocks = 0 }

  // That's four maps of one page, and a table of two slots.
  expect budget_for(64 << 20, options) == 1000
}
