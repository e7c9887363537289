// Times the pause that begins an audition, in zones that have gigabytes of gaps and few blocks.
import audition { Heap, Options }

const defaults = Options {}

fn main() {
  var heap = Heap.new(5 << 30, ghost_budget: 1 << 30)
  peak = heap.allocate(4 << 30)
  _ = heap.allocate(16)
  heap.free(peak)
  if typical_pause(edit heap) >= 1ms { panic("one gap keeps auditions costly") }

  heap = Heap.new(5 << 30, ghost_budget: 1 << 30)
  for k, block in List.filled_by(65_536, _ => heap.allocate(64 << 10)) {
    if k % 1024 != 1023 { heap.free(block) }
  }

  if typical_pause(edit heap) >= 2ms { panic("64 gaps keep auditions costly") }
}

// Churns until five auditions have begun, and leaves out the first. Of the others, this returns the
// second shortest pause, since a busy machine may interrupt some.
fn typical_pause(edit heap: Heap) -> Duration {
  var pauses = List<Duration>()
  while pauses.size < 5 {
    // An audition begins on the last request of a rest, which may be either of the next two.
    elapsed = heap.requests % (defaults.rest_length + defaults.trial_length)
    is_due = elapsed < defaults.rest_length <= elapsed + 2
    start = Clock.monotonic()
    heap.free(heap.allocate(32))
    if is_due { pauses.push(Clock.monotonic() - start) }
  }

  if heap.finished_trials != 4 { panic("the auditions weren't where they were timed") }
  pauses[1..].sorted()[1]
}
