# audition

An allocator for one fixed region, which changes its placement policy as your program's habits change.

Every so often it copies one zone's block boundaries into four *ghosts*, which hold no contents, and feeds them that zone's requests under first, next, best and worst fit. A rival that keeps a smaller footprint for several such *trials* in a row takes the zone over. No block moves, and a log says why.

## Using it

Add this folder to your project with `stet add PATH/TO/THIS/FOLDER heaps/audition`, and then:

```stet
import heaps/audition { Heap, Options }

fn main() {
  var heap = Heap.new(64 << 20, ghost_budget: 4 << 20, options: Options { zones: 2 })

  note = heap.allocate(5, zone: 1)  // A block is known by its offset.
  heap.bytes(note)[..5].copy_from("hello")
  Console.print(heap.bytes(note)[..5].utf8_lossy())
  heap.free(note)

  // Do this now and then, since the heap keeps each entry until it's taken.
  for switch in heap.take_log() { Console.print("{switch}") }
}
```

| Call | What it does |
|-|-|
| `Heap.new(region_size, ghost_budget, options)` | Makes a heap. The ghosts need about a tenth of one zone, and 30 bytes for each request of a trial. Callbacks add 30 for each of `carried_blocks`. If that's over the budget, it fails with the budget that would do. |
| `allocate(size, zone = 0)` | Returns the offset of a block, which isn't cleared. Offsets and sizes are multiples of 16. It fails if the zone is full. |
| `free(offset)`, `bytes(offset)` | Free a block, or lend its contents. Both fail unless a live block starts there. As with `malloc`, don't keep a freed offset, since a new block may get it. |
| `shrink(offset, size)` | Gives back the end of a block. It keeps its offset, and its contents up to the new size, which is rounded up as an allocation's is, so 0 keeps 16 bytes. It fails with `:not_a_block` unless a live block starts there, and otherwise with `:larger_than_block` if the block would have to grow. |
| `policy(zone)`, `footprint(zone)`, `last_trial(zone)` | Say how a zone is doing. Its footprint is the bytes of the 4 KiB pages that hold part of a live block. |
| `last_ending(zone)` | Says why the zone's latest ended audition ended, or returns none if none has. It fails if there's no such zone. |
| `log`, `take_log()` | Read or remove the switches so far. |

| Option | Default | Meaning |
|-|-|-|
| `zones` | 1 | Equal parts of the region, each with its own policy. A zone holds under 32 GiB of blocks. |
| `policy` | `:first_fit` | What each zone starts with. policies.stet describes them. |
| `trial_length` | 20,000 | The zone's requests in a trial. Without callbacks, a trial only shows what happens within it, so make it at least five times the zone's live blocks (see Limits). |
| `rest_length` | 180,000 | The heap's requests before each audition. `1 << 56` turns auditions off. |
| `patience` | 16 | A trial is dropped once it has taken this many times as long as it would with equally busy zones, and another zone makes a request. It also sets the pace that a zone has to keep to be auditioned. |
| `callbacks` | 0 | The most callbacks that one audition may have, up to 65,535. |
| `carried_blocks` | 80,000 | The most carried blocks that a callback may begin with, which is under 2^32. It has no effect without callbacks. |
| `rules.margin_percent` | 2 | How much smaller a rival's mean footprint has to be. |
| `rules.extra_steps` | 16 | How many more holes and index nodes it may look at for each allocation, on average. |
| `rules.wins_needed` | 3 | How many trials in a row it has to win. This is at least 2. |
| `hash_secret` | 0 | Any u64, which keeps others from choosing sizes that make a trial slow. It only affects timing. |

## If others choose your sizes

During a trial, each request looks its block's offset up in a hash table. Whoever chooses your blocks' sizes, as the sender of a message does, can also choose offsets that crowd it. With 10,000 blocks that takes about 60 times as long, and the time grows with the square of their number.

**The default `hash_secret` is no defense,** and nor is any other that they can read or guess. So if sizes come from people that you don't trust, draw a secret each time that your program starts, and keep it out of logs. The package draws no random numbers itself.

```stet
hash_secret = Random.bytes(8).load_le64(0)
var heap = Heap.new(64 << 20, ghost_budget: 8 << 20, options: Options { hash_secret })
```

Sizes that were chosen to be slow under one secret cost about what shuffled ones do under another, even a neighboring one. Every offset, footprint, score, switch and budget is the same under every secret. The hash isn't cryptographic, so it isn't meant to stop someone who can time your requests one by one.

## Shrinking

If you allocate for the largest message before you know the real size, shrink the block once you do. The bytes beyond the new size are free at once, just as a freed block's are, and next fit's place doesn't move. Shrinking a block to the size that it has changes nothing.

A shrink only corrects an earlier allocation, so it isn't a request. It doesn't count toward `requests`, a rest, a trial, `patience` or a zone's pace. During an audition the ghosts shrink the block too, and their scores show it from the zone's next request.

## Callbacks

A bad policy may do its damage slowly, and each new copy of the zone throws a rival's lead away. Callbacks let a promising rival keep it. They're off by default, and 15 is a good number to start with:

```stet
var heap = Heap.new(64 << 20, ghost_budget: 9 << 20, options: Options { callbacks: 15 })
```

An *audition* is a trial that starts from a copy, and then any *callbacks*. A callback is a further trial of that zone, which starts at once, with no rest and no new copy. Every ghost carries on as it stands, and one that ran out of room stays out. A callback's scores and allocations cover only its own requests, and it has its own `patience`. It's counted and judged like any trial, and streaks carry from one audition to the next.

After an audition's nth trial, a rival is *on course* if its footprint in that trial was smaller than the current policy's, within the search allowance, and bytes saved × 100 × (`callbacks` + 1) is at least the current policy's footprint × the margin × n. A block is *carried* if it was allocated in the zone since the audition's copy, and is still live.

Once a trial is judged, the audition ends for the first of the top four reasons below that applies. If none does, a callback begins. The rest begins when the audition ends.

| `last_ending(zone)` | Why the audition ended | To let it go on |
|-|-|-|
| `:switched` | The zone switched. | |
| `:no_rival_on_course` | No rival is on course. | Raise `callbacks` or `trial_length`, if `last_trial` shows a rival ahead. |
| `:out_of_callbacks` | It has had all its callbacks. | Raise `callbacks`. |
| `:too_many_carried` | More than `carried_blocks` blocks are carried. | Raise `carried_blocks`. |
| `:dropped` | One of its trials was dropped, which also ends the zone's streaks. | Raise `patience`. |

Each trial, in the log or from `last_trial`, has a `callback` number, which is 0 for an audition's first. In the log's text, a callback's line ends like ", in callback 2".

## Which zone is auditioned

When a rest ends, the heap looks at the *stretch* of requests since the previous audition began, or since the heap was made. The request that ends the rest is the last of them, and refused ones don't count. A zone *keeps pace* if its own requests in the stretch, times `zones`, times `patience`, come to at least all the requests in it. Nothing is rounded, and some zone always keeps pace.

The audition goes to the first such zone in a circle, which starts at zone 0 and then has the zone that was last auditioned coming last. Every zone's count then starts afresh. A callback neither restarts the counts nor moves the circle. A zone that's passed over keeps its policy, its streaks and its last trial, and that isn't a dropped trial.

## Limits

- A zone that's always below the pace is never auditioned.
- A zone that barely keeps pace, or goes quiet once its trial has begun, can still hold the ghosts for as long as `patience` allows.
- **Without callbacks, a zone may never switch once its live blocks are more than about a quarter of `trial_length`.** By default, that's about 5,000 blocks. A rival starts each trial from the zone's own layout, and has to average the whole margin within it, which takes replacing most blocks more than once. Starting on worst fit, with blocks of 1 to 600 bytes that were replaced at random, a zone of 5,000 switched. One of 7,000 never did, and kept a footprint of 3,300 KiB against first fit's 2,264. Other habits will move the limit. The cure is to set `callbacks` to 15, or `trial_length` to at least five times the live blocks. A trial never grows with its zone by itself.
- Even with callbacks, a lead can be too slow to stay on course.
- One zone can hold the ghosts for `callbacks` + 1 trials, each with its own `patience`, while the others wait.
- A switch doesn't promise a smaller footprint afterwards. The rival built its lead in a ghost, and the real blocks stay where they are.
- Holes of 128 KiB or more are one class, so best fit acts as first fit among them.
- Empty pages aren't handed back to the operating system, so a smaller footprint may not lower the memory that the process holds.

## The demo

`stet build demo/main.stet -o tmp/demo && tmp/demo` runs a made-up service whose habits change through the day, and prints the log and a comparison. The log is shortened here.

```text
request 920,000: zone 0 switched from best_fit to first_fit, which won 3 trials in a row by at least 2%
  824.4 KiB against 896.7 KiB (8.1% less), with 4.4 steps per allocation against 7.7
  823.8 KiB against 881.7 KiB (6.6% less), with 4.4 steps per allocation against 7.5
  815.7 KiB against 870.9 KiB (6.3% less), with 4.4 steps per allocation against 7.5

mean KiB   uploads  reports  sessions  backups  all day
first_fit    1,127      752       575      276      682
next_fit     1,243      810       911      301      816
best_fit     1,087      835       562      309      698
worst_fit    1,487      930     1,159      329      976
auditions    1,093      765       575      276      677
```

## What it costs

A request takes time that's logarithmic in the zone's size, under every policy. During a trial it also looks in a hash table, which takes a few steps on average. In bench/main.stet, on a shared server, that was about 100 ns with 1,000 live blocks and 350 ns with a million. The default auditions added about half as much again.

A shrink takes about as long as a free, in a rest or in a trial, and the heap needs no more memory for it.

The request that starts an audition pauses to clear that table and every zone's count of requests, and to copy the zone's map four times. It only copies the parts where a gap starts or ends, so the pause and the ghosts' memory go by the number of gaps, however large they are. A gap that's far from any other costs about 5 microseconds and 50 to 75 KiB. Gaps that are close together cost less, and the copies never come to more than a tenth of the span that they're spread over.

**The first audition takes longer,** since the system has to supply the ghosts' pages. So does any that reaches a part of the zone for the first time. In the benchmark, the pauses were about:

| The zone | First audition | Later ones |
|-|-|-|
| One block above a gap of 4 GiB | 0.3 ms | under 0.1 ms |
| 64 blocks, 64 MiB apart | 2.5 ms | 0.4 ms |
| 1,000 blocks, 4 MiB apart | 20 ms | 4 ms |
| 100,000 blocks and gaps of 300 bytes | 2.5 ms | 1 ms |
| 5 GiB in use, with gaps all through it | 200 to 500 ms | 50 to 80 ms |

An audition also clears the gaps that the last one left in the ghosts, whichever zone that was in. So the first after many blocks have gone pays for them once more. The ghosts' pages aren't handed back.

Callbacks cost memory and time:
- The table needs 30 more bytes for each of `carried_blocks`, which is 2.4 MB by default. That comes out of the region and the budget, so the zones are a little smaller, and it's cleared as each audition begins. It doesn't grow with `callbacks`, and freed blocks never use it up.
- A request in a callback costs what it does in any trial, which was five or six times as much as in a rest. With 15 callbacks and the default lengths, up to 64% of requests can be in a trial, where otherwise 10% are. In the benchmark they added next to nothing with 1,000 live blocks, about 40% with 100,000 and under 10% with a million. Starting a callback copies nothing.

Bookkeeping takes 4.4% of each zone's size. A small record for each zone and each ghost, the latest trials and the log are kept outside the region, and so outside the budget.

## What's proved

These hold for any options, with callbacks on or off, and any sequence of calls, whatever you write in your blocks.

**Blocks**
- No two live blocks overlap. A new block is inside the zone that you named, and has the size that you asked for, rounded up. No other block comes, goes or moves.
- An allocation is refused exactly when there's no such zone, or the zone has no gap that's large enough.
- `free` and `bytes` are refused exactly when no live block starts at the offset. `free` removes just that block, and `bytes` lends just its contents.
- `shrink` is refused exactly when no live block starts at the offset, or the rounded size is larger than the block, and it says which. Otherwise just that block takes the new size, and the rest of its room is free.
- An allocation, a free or a shrink that's refused changes nothing. Nor does a shrink to the size that the block has.
- Allocating, freeing, shrinking and holding auditions never change what you wrote in a live block.
- `footprint` gives the bytes of the pages that hold part of a live block.
- `allocate`, `free` and `shrink` always come to an end. Given a size from 0 to 2^56, they don't panic, unless a count of requests, trials or search steps passes 2^56.

**The region**
- The region is never larger than you asked for.
- The ghosts' slice of it is within your budget and never grows, however long an audition lasts.
- A request or a shrink changes nothing in the region but that slice and its own zone's bookkeeping.

**Ghosts**
- Each audition's ghosts all start as exact copies of the zone's layout, whatever earlier auditions left in them.
- Throughout an audition, the current policy's ghost is an exact copy of the zone's layout, with every block at its real offset.
- A rival's ghost has room set aside for each real block and nothing else, until it runs out of room.
- Beginning a callback changes nothing about any ghost but its scores, so each carries on as in one unbroken trial.
- The carried blocks are counted exactly, and a freed block uses none of the room that's kept for them.

**Trials**
- After each rest, the audition goes to the next zone in turn that keeps pace, and there always is one. The pace is worked out exactly as "Which zone is auditioned" says.
- So an audition never goes to a zone that has made no request since the last one began, and a zone that made an equal share is never skipped for a later one. Being passed over changes nothing about a zone.
- A trial is finished after `trial_length` of its zone's requests. If its `patience` runs out first, the next request in another zone drops it, and that ends its zone's streaks.
- A ghost's score has its mean footprint over just that trial's requests, rounded down to a byte.
- A callback begins exactly when a trial finishes and none of the reasons to end under "Callbacks" applies. Otherwise the rest begins, and `last_ending` gives the first reason that applies, or that the trial was dropped. Each trial has the right callback number.
- So no audition has more callbacks than you allowed. None is held unless some rival has just done better than the current policy, and a rival that has just won a trial is always on course.
- A shrink changes no count, turn, score, streak or policy, nor the log or which blocks are carried.

**Switches**
- When a trial finishes, its zone switches exactly if one rival has now won the required number of trials in a row, by the full margin and within the search allowance that you gave. Of several such rivals, the best in that trial takes over.
- A policy never changes at any other time, including on the request that drops a trial.
- Each switch adds a log entry that names the zone, both policies, your rules and the trials that earned it. No other entry is added, and only `take_log` removes any.
- `policy`, `last_trial` and `last_ending` report on the zone that you named.

The proofs don't say how long a call takes. They don't cover running out of memory, which ends the program, as when the machine won't reserve your region. They also assume that a few helpers which the claims call don't panic or run forever. The main claims are in audition.stet, and the lemmas are in proofs/. `stet doc FILE --code` prints a file without its proofs.

## What's checked as it runs

- A size below 0 or above 2^56 isn't refused. It panics in your call, so check a size that comes from outside.
- Requests and shrinks check that a trial isn't still running after its last request. The proof that they don't panic leaves that check out, and a separate claim shows that it can't fail.
- Outside `allocate`, `free` and `shrink`, indexes and sums that aren't proved are checked too.

## What's only tested

- **Which gap a block gets.** The proofs allow any that fits. Each policy's choice is compared with a plain list of blocks, in the real zone and in each ghost. That's also the only check that a rival's ghost follows its own policy, and is only marked as out of room when it is. That a shrink leaves next fit's place alone is tested in the same way.
- **Search costs.** It's proved that a ghost is judged on the steps that it counted, but not that it counts them correctly. The same plain list works out the cost of every search, and whole heaps are compared with it under rules where costs take wins away.
- **Setting up.** `Heap.new` makes the zones as large as the region allows, and only fails for the reason that it gives. The proof of that trusts the code's own sum of the bytes that a heap needs, and stops short of `Heap.new` itself. Tests cover the rest, including that the budget which a refusal names would do, and what callbacks add to it.
- **The hash table's speed,** with runs of equal blocks of each size up to 128 KiB. Sizes that crowd it under one secret are tried under others.
- **That the secret only affects timing.** All that's proved above holds under every secret. That two secrets give the same offsets and scores is tested, against the plain list.
- **What a copy costs.** The bytes that it writes are counted for drawn gaps of every scale, and test/gaps.stet times zones with gigabytes of them.
- **A shrink's speed,** which bench/main.stet prints beside a free's.
- **The log's wording,** by examples.

test/large.stet runs a 6 GiB region with a million blocks, with and without callbacks, and shrinks them. test/limit.stet checks the limit on live blocks, and its cures. slow/importer.sh checks that the claims also prove in a program that imports the package. Run it after you change one.
