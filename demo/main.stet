// Runs one day of a made-up service on each fixed policy, and then on a heap that holds auditions.
import audition { Heap, Options, Policy, Switch }
import random
import unicode

type Shift = uploads | reports | sessions | backups

const max_lifetime = 4000

// The service allocates one block on each tick, and frees it `lifetime` ticks later.
data Order { size: Size, lifetime: Int }

fn next_order(shift: Shift, tick: Int, edit rng: random.Rng) -> Order {
  match shift {
    // Buffers of any size.
    :uploads => Order { size: rng.between(16, 4000), lifetime: rng.between(1, 1000) }
    // A burst of small rows, and then a burst of large pages.
    :reports => Order {
      size: if tick % 4000 < 2000 { rng.between(16, 200) } else { rng.between(1000, 2000) },
      lifetime: rng.between(1, 1500),
    }
    // Small records that last a while.
    :sessions => Order { size: rng.between(16, 500), lifetime: rng.between(1, max_lifetime) }
    // A few large copies, and then a long tail of bookkeeping.
    :backups => Order {
      size: if tick % 3000 < 1000 { rng.between(1000, 3000) } else { rng.between(16, 200) },
      lifetime: rng.between(1, 600),
    }
  }
}

// `footprints` has each shift's mean, in bytes.
data Day { footprints: List<Int>, log: List<Switch> }

fn run_day(options: Options, ticks_per_shift: Int = 400_000) -> Day {
  var heap = Heap.new(16 << 20, ghost_budget: 2 << 20, options: options), rng = random.new(1)
  var due = List.filled(max_lifetime + 1, List<Size>()), footprints = List<Int>()
  for number, shift in Shift.all {
    var total = 0
    for tick in number * ticks_per_shift..(number + 1) * ticks_per_shift {
      edit expired = due[tick % due.size]
      for block in expired {
        if heap.bytes(block).load_le64(0) != u64(tick) { panic("a block's contents changed") }
        heap.free(block)
      }

      expired.clear()

      // Each block holds the tick that it's to be freed on.
      order = next_order(shift, tick, edit rng)
      block = heap.allocate(order.size)
      heap.bytes(block).store_le64(0, u64(tick + order.lifetime))
      due[(tick + order.lifetime) % due.size].push(block)
      total += heap.footprint()
    }

    footprints.push(total / ticks_per_shift)
  }

  Day { footprints, log: heap.take_log() }
}

fn row(name: Str, day: Day) -> List<Text> {
  var cells: List<Text> = [name]
  for bytes in day.footprints { cells.push((bytes / 1024).with_commas()) }
  cells.push((day.footprints.sum() / day.footprints.size / 1024).with_commas())
  cells
}

// The day is a short one, so the rests are too.
const auditioning = Options { rest_length: 20_000 }

fn main() {
  day = run_day(auditioning)
  for switch in day.log { Console.print("{switch}") }

  var heading: List<Text> = ["mean KiB"]
  for shift in Shift.all { heading.push(shift.name) }
  heading.push("all day")

  var rows = [heading].list()
  for policy in Policy.all {
    rows.push(row(policy.name, run_day(Options { policy, rest_length: 1 << 56 })))
  }

  rows.push(row("auditions", day))
  Console.print(
    "\n{unicode.format_table(rows, [:left, :right, :right, :right, :right, :right]).trim_end()}"
  )
}
