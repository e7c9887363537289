# audition

This package is a memory allocator for one fixed region, which changes its placement policy as your program's habits change. It's for long-running programs, where no single way of placing blocks keeps memory small all day.

Freed blocks leave gaps, and a *policy* chooses the gap that a new block goes in. If none is large enough, the block goes above all the others. There are four policies:
- **First fit** takes the lowest gap that's large enough.
- **Next fit** takes the first such gap after the last block that was placed, and wraps around.
- **Best fit** takes the smallest such gap, and goes by size class from 512 bytes up.
- **Worst fit** takes the largest gap.

The region is split into one or more *zones*, each with its own policy. A zone's *footprint* is the bytes of the 4 KiB pages that hold part of a live block, and a *request* is an allocation or a free that succeeds.

After a *rest*, the heap holds an *audition*. It copies one zone's block boundaries into four *ghosts*, which hold no contents, and each places the zone's next requests by a different policy. That run of requests is a *trial*. A rival policy that keeps a smaller footprint for several trials in a row takes the zone over. No block moves, and a log says why.

## Using it

Make a program, and add this folder to it:

```sh
stet new hello tool empty
cd hello
stet add PATH/TO/THIS/FOLDER heaps/audition
```

Put this in src/main.stet:

```stet
import heaps/audition { Heap, Options }
import random

fn main() {
  // The region has 64 MiB, and the ghosts may take 8 of them. Worst fit is a poor start on purpose.
  var heap = Heap.new(64 << 20, ghost_budget: 8 << 20, options: Options { policy: :worst_fit })

  note = heap.allocate(5)  // A block is known by its offset.
  heap.bytes(note)[..5].copy_from("hello")

  // Keep 1,000 other blocks, and replace them at random.
  var rng = random.new(1)
  var blocks = List.filled_by(1000, _ => heap.allocate(rng.between(1, 600)))
  for _ in 0..500_000 {
    edit block = blocks[rng.below(1000)]
    heap.free(block)
    block = heap.allocate(rng.between(1, 600))
  }

  // Do this now and then, since the heap keeps each entry until it's taken.
  for switch in heap.take_log() { Console.print("{switch}") }

  Console.print(heap.bytes(note)[..5].utf8_lossy())
  heap.free(note)
}
```

`stet run` then prints the switch, with a line for each trial that earned it:

```text
request 600,000: zone 0 switched from worst_fit to first_fit, which won 3 trials in a row by at least 2%
  380.2 KiB against 471.0 KiB (19.3% less), with 5.4 steps per allocation against 5.2
  380.4 KiB against 471.3 KiB (19.3% less), with 5.4 steps per allocation against 5.2
  377.1 KiB against 470.6 KiB (19.9% less), with 5.4 steps per allocation against 5.2
hello
```

For a longer example, run `stet build demo/main.stet -o tmp/demo && tmp/demo` in this folder. It compares auditions with each fixed policy, on a made-up service whose habits change through the day.

| Call | What it does |
|-|-|
| `Heap.new(region_size, ghost_budget, options)` | It makes a heap. If the ghosts need more than the budget, it fails with the budget that would do. They need about a tenth of one zone, and 30 bytes for each request of a trial. |
| `allocate(size, zone = 0)` | It returns the offset of a block, which isn't cleared. Offsets are multiples of 16, and the size is rounded up to one, so even 0 takes 16 bytes. It fails if the zone is full, and never borrows from another. |
| `free(offset)`, `bytes(offset)` | These free a block, or lend its contents. Both fail unless a live block starts there. As with `malloc`, don't keep a freed offset, since a new block may get it. |
| `shrink(offset, size)` | It gives back the end of a block, and rounds the size as `allocate` does. It fails with `:not_a_block` unless a live block starts there, and otherwise with `:larger_than_block` if the block would have to grow. |
| `policy(zone)`, `footprint(zone)`, `last_trial(zone)` | These say how a zone is doing. Like every call that takes a zone, they fail if there's no such zone. |
| `last_ending(zone)` | It says why the zone's latest ended audition ended, or returns none if none has. |
| `log`, `take_log()` | These read or remove the switches so far. |

| Option | Default | Meaning |
|-|-|-|
| `zones` | 1 | The region has this many equal zones. Each holds under 32 GiB of blocks. |
| `policy` | `:first_fit` | Each zone starts with this policy. |
| `trial_length` | 20,000 | A trial lasts for this many of its zone's requests. Make it at least five times the zone's live blocks, or use callbacks. |
| `rest_length` | 180,000 | The heap serves this many requests before each audition. `1 << 56` turns auditions off. |
| `patience` | 16 | A trial is dropped once it has taken this many times as long as it would with equally busy zones, and another zone makes a request. |
| `callbacks` | 0 | An audition may have this many further trials, up to 65,535. |
| `carried_blocks` | 80,000 | A callback may begin with this many carried blocks, which is under 2^32. It has no effect without callbacks. |
| `rules.margin_percent` | 2 | To win a trial, a rival's mean footprint has to be this much smaller. |
| `rules.extra_steps` | 16 | A winner may look at this many more gaps and index nodes for each allocation, on average. This is its *search allowance*. |
| `rules.wins_needed` | 3 | A rival has to win this many trials in a row, which is at least 2. |
| `hash_secret` | 0 | If people that you don't trust choose your blocks' sizes, set this as "If others choose your sizes" says. |

## What's proved

These hold for any options and any sequence of calls, whatever you write in your blocks. "The finer points" explains pace, callbacks and carried blocks.

**Blocks**
- No two live blocks overlap. A new block is inside the zone that you named, and has the size that you asked for, rounded up. No other block comes, goes or moves.
- An allocation is refused exactly when there's no such zone, or the zone has no run of free bytes that's large enough. `free`, `bytes` and `shrink` are refused exactly as the table of calls says.
- `free` removes just that block, and `bytes` lends just its contents. `shrink` gives just that block its new size, and the rest of its room is free at once.
- A call that's refused changes nothing. Nor does a shrink to the size that the block has.
- Allocating, freeing, shrinking and holding auditions never change what you wrote in a live block.
- `footprint`, `policy`, `last_trial` and `last_ending` report truly on the zone that you named.
- `allocate`, `free` and `shrink` always come to an end. Given a size from 0 to 2^56, they don't panic, unless a count of requests, trials or search steps passes 2^56.

**The region and the ghosts**
- The region is never larger than you asked for. The ghosts' slice of it is within your budget and never grows.
- A request or a shrink changes nothing in the region but that slice and its own zone's bookkeeping.
- Each audition's ghosts all start as exact copies of the zone's layout, whatever earlier auditions left in them. The current policy's ghost stays one, with every block at its real offset.
- A rival's ghost has room set aside for each real block and nothing else, until it runs out of room.
- Beginning a callback changes nothing about any ghost but its scores. The carried blocks are counted exactly, and a freed block uses none of the room that's kept for them.

**Trials**
- After each rest, the audition goes to the next zone in turn that keeps pace, and there always is one. So it never goes to a zone that has made no request since the last one began, and a zone that made an equal share is never skipped for a later one. Being passed over changes nothing about a zone.
- A trial is finished after `trial_length` of its zone's requests. If its `patience` runs out first, the next request in another zone drops it, and that ends its zone's streaks.
- A ghost's score has its mean footprint over just that trial's requests, rounded down to a byte.
- A callback begins exactly when a trial finishes and there's no reason for its audition to end. Otherwise the rest begins, and `last_ending` gives the first reason that applies, or that the trial was dropped. Each trial has the right callback number.
- So no audition has more callbacks than you allowed. None is held unless some rival has just done better than the current policy, and a rival that has just won a trial is always on course.
- A shrink changes no count, turn, score, streak or policy, nor the log or which blocks are carried.

**Switches**
- When a trial finishes, its zone switches exactly if one rival has now won the required number of trials in a row, by the full margin and within the search allowance. Of several such rivals, the best in that trial takes over. A policy never changes at any other time.
- Each switch adds a log entry that names the zone, both policies, your rules and the trials that earned it. No other entry is added, and only `take_log` removes any.

The proofs don't say how long a call takes. They don't cover running out of memory, which ends the program, as when the machine won't reserve your region. They also assume that a few helpers which the claims call don't panic or run forever.

## What's checked as it runs

- A size below 0 or above 2^56 isn't refused. It panics in your call, so check a size that comes from outside.
- Requests and shrinks check that a trial isn't still running after its last request. The proof that they don't panic leaves that check out, and a separate claim shows that it can't fail.
- Outside `allocate`, `free` and `shrink`, indexes and sums that aren't proved are checked too.

## What's only tested

- **Which gap a block gets** is compared with a plain list of blocks, since the proofs allow any gap that fits. That's also the only check that a rival's ghost follows its own policy, that it's only marked as out of room when it is, and that a shrink leaves next fit's place alone.
- **Search costs** are compared with the same list. It's proved that a ghost is judged on the steps that it counted, but not that it counts them correctly.
- **Setting up** is tested to make the zones as large as the region allows, to fail only for the reason that it gives, and to name a budget that would do. The proof of that trusts the code's own sum of the bytes that a heap needs, and stops short of `Heap.new` itself.
- **The secret** is tested to change no offset or score, and to defeat sizes that were chosen under another. The hash table is also tried with runs of equal blocks of each size up to 128 KiB.
- **What a copy costs** is tested by counting the bytes that it writes, and by timing zones with gigabytes of gaps. Other speeds are only measured, by bench/main.stet.
- **The wording** of the log and of refusals is tested by examples.

## The finer points

### Which zone is auditioned

When a rest ends, the heap looks at the *stretch* of requests since the previous audition began, or since the heap was made, including the one that ends the rest. A zone *keeps pace* if its own requests in the stretch, times `zones`, times `patience`, come to at least all the requests in it. Nothing is rounded.

The audition goes to the first such zone in a circle, which starts at zone 0 and then has the zone that was last auditioned coming last. Every zone's count then starts afresh. Passing a zone over isn't a dropped trial.

### Callbacks

A bad policy may do its damage slowly, and each new copy of the zone throws a rival's lead away. A *callback* lets a promising rival keep it. It's a further trial of the same audition, which starts at once, with no rest and no new copy. Callbacks are off by default, and 15 is a good number to start with:

```stet
var heap = Heap.new(64 << 20, ghost_budget: 9 << 20, options: Options { callbacks: 15 })
```

A ghost that ran out of room stays out. A callback's scores and allocations cover only its own requests, and it has its own `patience`. It's counted and judged like any trial, and streaks carry from one audition to the next. It neither restarts the stretch nor moves the circle. Each trial has a `callback` number, which is 0 for an audition's first, and in the log's text a callback's line ends like ", in callback 2".

After an audition's nth trial, a rival is *on course* if its footprint in that trial was smaller than the current policy's, within the search allowance, and bytes saved × 100 × (`callbacks` + 1) is at least the current policy's footprint × the margin × n. Nothing is rounded beyond the scores. A block is *carried* if it was allocated in the zone since the audition's copy, and is still live.

Once a trial is judged, its audition ends for the first of the top four reasons that applies.

| `last_ending(zone)` | Why the audition ended | To let it go on |
|-|-|-|
| `:switched` | The zone switched. | |
| `:no_rival_on_course` | No rival is on course. | Raise `callbacks` or `trial_length`, if `last_trial` shows a rival ahead. |
| `:out_of_callbacks` | It has had all its callbacks. | Raise `callbacks`. |
| `:too_many_carried` | More than `carried_blocks` blocks are carried. | Raise `carried_blocks`. |
| `:dropped` | One of its trials was dropped. | Raise `patience`. |

### Shrinking

If you allocate for the largest message before you know the real size, you can shrink the block once you do. The bytes that it gives back join any gap that follows them. A shrink only corrects an earlier allocation, so it isn't a request. During an audition the ghosts shrink the block too, and their scores show it from the zone's next request.

A buffer for the largest message can't reuse the small gaps that shrunk blocks leave, so copying into a block of the right size can beat shrinking. With 64 KiB buffers under first fit, one load's mean footprint was 140 MB kept whole, 9.0 shrunk and 3.8 copied.

### If others choose your sizes

During a trial, each request looks its block's offset up in a hash table. Whoever chooses your blocks' sizes, as the sender of a message does, can also choose offsets that crowd it. With 10,000 blocks that takes about 60 times as long, and the time grows with the square of their number.

**The default `hash_secret` is no defense,** and nor is any other that they can read or guess. The package draws no random numbers itself, so draw a secret each time that your program starts, and keep it out of logs. It only affects timing.

```stet
hash_secret = Random.bytes(8).load_le64(0)
var heap = Heap.new(64 << 20, ghost_budget: 8 << 20, options: Options { hash_secret })
```

The hash isn't cryptographic, so it isn't meant to stop someone who can time your requests one by one.

### Limits

A switch may come late, or never:
- **Without callbacks, a zone may never switch once its live blocks are more than about a quarter of `trial_length`.** A rival starts from the zone's own layout, and has to average the whole margin within one trial, which never grows with its zone. On worst fit, with blocks of 1 to 600 bytes that were replaced at random, a zone of 5,000 switched. One of 7,000 never did, and kept a footprint of 3,300 KiB against first fit's 2,264. Other habits will move the limit. Either 15 callbacks or a longer trial cured it, though even with callbacks a lead can be too slow to stay on course.
- A zone that's always below the pace is never auditioned.
- A zone that works in bursts can have every trial dropped, since its audition begins once the burst is over. With 100,000 requests in every million, and 2 zones, `patience` 32 cured it.
- A zone that barely keeps pace, or goes quiet, holds the ghosts for as long as `patience` allows in each of its trials, while the others wait.
- The wait for a switch grows with the square of the number of equally busy zones. The last switched at request 600,000 with one zone, 3.1 million with 4, and 24 million with 16.

Memory may not shrink as you'd hope:
- A switch doesn't promise a smaller footprint afterwards. The rival built its lead in a ghost, and the real blocks stay where they are.
- A load whose period is a rest plus a trial is only judged on one part of it. One such load's footprint was 7% larger than with auditions off, and another `rest_length` cured it.
- Gaps of 128 KiB or more are one class, so best fit acts as first fit among them.
- Empty pages aren't handed back to the operating system, and nor are the ghosts'. So a smaller footprint may not lower the memory that the process holds.
- A heap with auditions off still sets room aside for ghosts. `trial_length` 1 makes that least.

### What it costs

A request takes time that's logarithmic in the zone's size, under every policy. On a shared server, that was about 100 ns with 1,000 live blocks and 350 ns with a million. It takes five or six times as long in a trial, so the default auditions added about half as much again. A shrink takes about as long as a free, and needs no more memory.

With 15 callbacks and the default lengths, up to 64% of requests can be in a trial, where otherwise 10% are. That added next to nothing with 1,000 live blocks, about 40% with 100,000 and under 10% with a million. However many callbacks you allow, the ghosts need 30 more bytes for each of `carried_blocks`, which is 2.4 MB by default.

The request that starts an audition pauses to clear the hash table and the zones' counts, and to copy the zone's gaps four times. The pause and the ghosts' memory go by the number of gaps, however large they are, including those that the last audition left in the ghosts. A gap that's far from any other costs about 5 microseconds and 50 to 75 KiB, and gaps that are close together cost less. The first audition to reach a part of the zone takes longer, since the system has to supply the ghosts' pages.

| The zone | First pause | Later ones |
|-|-|-|
| One block above a gap of 4 GiB | 0.3 ms | under 0.1 ms |
| 64 blocks, 64 MiB apart | 2.5 ms | 0.4 ms |
| 1,000 blocks, 4 MiB apart | 20 ms | 4 ms |
| 100,000 blocks and gaps of 300 bytes | 2.5 ms | 1 ms |
| 5 GiB in use, with gaps all through it | 200 to 500 ms | 50 to 80 ms |

The ghosts' slice comes out of the region, and so does bookkeeping of 4.4% of each zone's size. A small record for each zone and each ghost, the latest trials and the log are kept outside the region, and so outside the budget.

## Changing the package

Start with audition.stet, which has the calls and their claims. The theorems and the terms that those claims use are in promises/, and the lemmas are in proofs/. `stet doc FILE --code` prints a file without its proofs.

Run `stet prove` and `stet test --scripts` after a change. The scripts in test/ include the example above, and a region of 6 GiB with a million blocks. If you change a claim, also run slow/importer.sh, which checks that the claims prove in a program that imports the package.
