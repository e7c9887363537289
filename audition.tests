// The basic calls, and their refusals. Each other topic has a test file of its own.
import ./helpers { dig_holes, new_heap, quick, small_heap }

test "a block keeps what's written in it" {
  var heap = small_heap()
  note = heap.allocate(5)
  heap.bytes(note)[..5].copy_from("hello")
  heap.free(heap.allocate(100))
  expect heap.bytes(note).size == 16 and heap.bytes(note).starts_with("hello")
}

test "an empty block has an offset of its own" {
  var heap = small_heap()
  expect heap.allocate(0) == 0 and heap.allocate(0) == 16
}

// Returns a heap on best fit that has a hole of 40 MiB, and above it one of this size.
fn with_a_huge_hole_and(size: Size) -> Heap {
  var heap = new_heap(Options { policy: :best_fit })
  blocks = [40 << 20, 16, size, 16].map(bytes => heap.allocate(bytes))
  heap.free(blocks[0])
  heap.free(blocks[2])
  heap
}

test "best fit can't tell holes of 128 KiB or more apart" {
  var heap = with_a_huge_hole_and(131_072)
  expect heap.allocate(131_072) == 0
  expect heap.allocate(40 << 20) fails :zone_full

  heap = with_a_huge_hole_and(131_056)
  expect heap.allocate(131_056) == 41_943_056 and heap.allocate(40 << 20) == 0
}

test "a zone that's full or missing refuses a request" {
  var heap = small_heap(Options { ..quick, zones: 2 })
  expect heap.allocate(1 << 56) fails :zone_full
  expect heap.allocate(heap.zone_size()) == 0
  expect heap.allocate(1) fails :zone_full
  expect heap.allocate(1, zone: 1) == heap.zone_size()

  missing = each(-1, 2)
  expect heap.allocate(1, missing) fails :no_such_zone
  expect heap.policy(missing) fails :no_such_zone
  expect heap.footprint(missing) fails :no_such_zone
  expect heap.last_ending(missing) fails :no_such_zone
}

test "only the start of a live block can be freed, read or shrunk" {
  var heap = small_heap()
  live = heap.allocate(3000)
  freed = heap.allocate(64)
  _ = heap.allocate(64)
  heap.free(freed)
  heap.bytes(live).fill(0xff)

  before = copy heap
  wrong =
    each(freed, live + 1, live + 16, 1024, -16, heap.zone_size(), Int.max_value(), Int.min_value())
  expect heap.free(wrong) fails :not_a_block
  expect heap.bytes(wrong) fails :not_a_block
  expect heap.shrink(wrong, each(0, 3000, 1 << 56)) fails :not_a_block
  expect heap == before
}

test "a refusal during a trial changes nothing" {
  var heap = small_heap()
  dig_holes(edit heap)
  before = copy heap
  expect heap.is_in_trial
  expect heap.allocate(heap.zone_size() - 4096) fails :zone_full
  expect heap.free(0) fails :not_a_block
  expect heap == before
}

type Call =
  | allocate(size: u16, zone: u8)
  | allocate_any(Size, Int)
  | free_live(u8)
  | free_any(Int)
  | shrink_live(pick: u8, size: u16)
  | shrink_any(Int, Size)

test "no options or calls make the heap panic" (
  trial_length: u8,
  rest_length: u8,
  patience: Patience,
  callbacks: u16,
  carried_blocks: u8,
  rules: Rules,
  calls: List<Call>,
) {
  options = Options {
    zones: 2,
    trial_length: 1 + Int(trial_length % 4),
    rest_length: 1 + Int(rest_length % 4),
    patience,
    callbacks,
    carried_blocks: carried_blocks % 8,
    rules,
  }

  var heap = small_heap(options), live = List<Size>()
  for call in calls.repeat(10) {
    match call {
      :allocate(size, zone) =>
        live.push(heap.allocate(size, zone % 2) catch :zone_full { continue })
      :allocate_any(size, zone) => live.push(heap.allocate(size, zone) catch _ { continue })
      :free_live(pick) => if not live.is_empty() {
        heap.free(live.swap_remove(Int(pick) % live.size))
      }
      :free_any(offset) => if live.find_where(block => block == offset) is some(at) {
        heap.free(live.swap_remove(at))
      } else {
        expect heap.free(offset) fails :not_a_block
      }
      :shrink_live(pick, size) => if not live.is_empty() {
        block = live[Int(pick) % live.size]
        heap.shrink(block, Int(size) % (heap.bytes(block).size + 1))
      }
      :shrink_any(offset, size) => if live.all(block => block != offset) {
        expect heap.shrink(offset, size) fails :not_a_block
      } else if size > heap.bytes(offset).size {
        expect heap.shrink(offset, size) fails :larger_than_block
      } else {
        heap.shrink(offset, size)
      }
    }
  }

  for block in live { heap.free(block) }
  expect heap.footprint(0) == 0 and heap.footprint(1) == 0
}

test "each failure says what's wrong" {
  expect "{Refusal.zone_full}" == "the zone has no gap that's large enough"
  expect "{Refusal.larger_than_block}" == "the new size is larger than the block"

  var heap = new_heap()
  expect heap.last_trial(1) fails :no_such_zone
  expect "{Refusal.no_such_zone}" == "the heap has no such zone"
  expect heap.free(8) fails :not_a_block
  expect "{Refusal.not_a_block}" == "no live block starts at that offset"
}

// These let the other test files look inside a heap.

pub fn zone_on_trial(heap: Heap) -> Size? {
  if heap.is_in_trial { heap.auditioned } else { none }
}

pub fn is_same_zone(a: Heap, b: Heap, zone: Int) -> Bool { a.zones[zone] == b.zones[zone] }

pub fn hash_table(heap: Heap) -> [u8] {
  heap.region[heap.plan.ghosts_at + ghosts.table_at(heap.ghosts.map_size)..]
}
