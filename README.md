# audition

An allocator for one fixed region, which changes its placement policy as your program's habits change.

Every so often it copies one zone's block boundaries into four *ghosts*, which hold no contents, and feeds them that zone's requests under first, next, best and worst fit. A rival that keeps a smaller footprint for several such *trials* in a row takes the zone over. No block moves, and a log says why.

## Using it

Add this folder to your project with `stet add PATH/TO/THIS/FOLDER heaps/audition`, and then:

```stet
import heaps/audition { Heap, Options }

fn main() {
  var heap = Heap.new(64 << 20, ghost_budget: 4 << 20, options: Options { zones: 2 })

  note = heap.allocate(5, zone: 1)  // A block is known by its offset.
  heap.bytes(note)[..5].copy_from("hello")
  Console.print(heap.bytes(note)[..5].utf8_lossy())
  heap.free(note)

  // Do this now and then, since the heap keeps each entry until it's taken.
  for switch in heap.take_log() { Console.print("{switch}") }
}
```

| Call | What it does |
|-|-|
| `Heap.new(region_size, ghost_budget, options)` | Makes a heap. The ghosts need about a tenth of one zone, and 30 bytes for each request of a trial. If that's over the budget, it fails with the budget that would do. |
| `allocate(size, zone = 0)` | Returns the offset of a block, which isn't cleared. Offsets and sizes are multiples of 16. It fails if the zone is full. |
| `free(offset)`, `bytes(offset)` | Free a block, or lend its contents. Both fail unless a live block starts there. As with `malloc`, don't keep a freed offset, since a new block may get it. |
| `policy(zone)`, `footprint(zone)`, `last_trial(zone)` | Say how a zone is doing. Its footprint is the bytes of the 4 KiB pages that hold part of a live block. |
| `log`, `take_log()` | Read or remove the switches so far. |

| Option | Default | Meaning |
|-|-|-|
| `zones` | 1 | Equal parts of the region, of under 32 GiB each. Each has its own policy. |
| `policy` | `:first_fit` | What each zone starts with. policies.stet describes them. |
| `trial_length` | 20,000 | The zone's requests in a trial. A trial only shows what happens within it, so make it longer than most blocks live. |
| `rest_length` | 180,000 | The heap's requests before each trial. `1 << 56` turns auditions off. |
| `patience` | 16 | A trial is dropped once it has taken this many times as long as it would with equally busy zones. |
| `rules.margin_percent` | 2 | How much smaller a rival's mean footprint has to be. |
| `rules.extra_steps` | 16 | How many more holes and index nodes it may look at for each allocation, on average. |
| `rules.wins_needed` | 3 | How many trials in a row it has to win. This is at least 2. |

## The demo

`stet build demo/main.stet -o tmp/demo && tmp/demo` runs a made-up service whose habits change through the day, and prints the log and a comparison. The log is shortened here.

```text
request 920,000: zone 0 switched from best_fit to first_fit, which won 3 trials in a row by at least 2%
  824.4 KiB against 896.7 KiB (8.1% less), with 4.4 steps per allocation against 7.7
  823.8 KiB against 881.7 KiB (6.6% less), with 4.4 steps per allocation against 7.5
  815.7 KiB against 870.9 KiB (6.3% less), with 4.4 steps per allocation against 7.5

mean KiB   uploads  reports  sessions  backups  all day
first_fit    1,127      752       575      276      682
next_fit     1,243      810       911      301      816
best_fit     1,087      835       562      309      698
worst_fit    1,487      930     1,159      329      976
auditions    1,093      765       575      276      677
```

## What it costs

A request takes time that's logarithmic in the zone's size, under every policy. In bench/main.stet, on a shared server, that was about 100 ns with 1,000 live blocks and 350 ns with a million. The default auditions added about half as much again. The request that starts a trial also copies the zone's map four times, which comes to a tenth of the span that's in use. Bookkeeping takes 4.4% of each zone's size. A small record for each zone, its latest trials and the log are kept outside the region.

## What's proved

These hold for every call that returns.

- Given a zone's trials one by one, the judge changes its policy exactly when one rival has won the required number in a row, by the margin and within the search allowance. Measuring each trial and giving it to that zone's judge, ending streaks when one is dropped, and choosing among several such rivals are only tested.
- An allocation or a free that changes a policy adds a log entry that names the zone, both policies and trials that meet the rules. No other entry is added, and only `take_log` removes any.
- Allocating, freeing and holding auditions never change a byte of any zone's contents.
- Auditions change nothing in the region but the ghosts' slice, which is within the budget and never grows.
- A free that's refused changes nothing.

## What's checked as it runs

At every allocation of a trial, the ghost of the current policy has to get the zone's real offset, or the heap panics. Indexes and sums that aren't proved are checked too.

## What's only tested

Where blocks go is compared with a plain list of blocks, as are the footprints, the ghosts' footprints and the timing of trials and switches. That covers the rules that blocks never overlap or move, that a request is only refused when there's no room, and that the current policy's ghost never strays. Examples test the count of search steps, and that only a live block can be freed or read. test/large.stet runs a 6 GiB region with a million blocks.
