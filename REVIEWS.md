# Reviews

## 2027-01-09, at eead738

**No bug found.** There are five things for the owner to decide, below.

### What was tried
- A program that imports the package was compared, after every call, with a new model written from README.md and NOTES.md. They agreed on offsets, refusals, footprints, scores, endings and switches in 3,000 heaps and 7.2 million calls. Those had 1 to 7 zones of one page to 900 MiB, odd options, many equal sizes, full zones, bad offsets, 720,000 shrinks, 796 switches and all five endings. The model took search costs from the heap, so it didn't check those.
- A 19 GiB zone was filled to its last 16 bytes, shrunk and refilled during a trial, under each policy. The largest zone, of 32 GiB, is more than this machine holds.
- Times were compared with up to 100,000 zones, trials of 1 to 100 million requests, and `wins_needed` up to 2^56.
- Seven workloads were run with auditions off, on and with callbacks. One of them allocates 64 KiB and then shrinks it.
- The demo prints the README's figures, and the benchmark's times are close to its own.

### For the owner to decide
None of these breaks a rule. The options are the defaults unless they're given.

1. **Should a zone that's not large be able to stay on a bad policy?** Start on worst fit with 7,000 blocks of 1 to 600 bytes, and replace a random one 4 million times. The zone never switches, and its footprint is 3,304 KiB against first fit's 2,278. With 5,000 blocks it does switch. README.md only warns of "far more live blocks than a trial has requests", and here a trial has 20,000 and is longer than most blocks live. With 10,000 blocks, 15 callbacks cured it. With 100,000, they led to next fit, and after 20 million requests the zone was still there, 20% above first fit.
2. **Should the hash have a secret?** README.md names this gap. Someone who chooses the sizes of blocks, such as messages, also chooses their offsets in a fresh zone. Allocating and then freeing 10,000 blocks whose starts all hash to the table's first 1% took 250 ms in a trial, against 4 ms for the same sizes shuffled. With 100,000 blocks and `trial_length` 200,000, it took 25 s against 0.08 s.
3. **Should rests vary in length?** Auditions come every 200,000 requests, so a workload with that period is only ever judged on one part of it. Keep 3,000 blocks and replace random ones, with sizes of 16 to 200 for 90,000 allocations, then 2,000 to 9,000 for 10,000, and so on. The zone switches to best fit and stays there, with a mean footprint of 2,402 KiB against 2,236 with auditions off. With `rest_length` 170,000 or 187,000 it doesn't switch. README.md does say that a switch promises nothing.
4. **Is the first audition's pause acceptable?** README.md gives about 50 ms with 5 GiB in use. Later auditions took about 40 ms, but the first took 240 to 280. With 16 GiB in use, the first took 1.5 s and later ones 110 to 140 ms.
5. **Should these be refusals?** Each ends the program. One is a size below 0 or above 2^56, as in `allocate(n)` with n = -1, which panics in the caller since a size is a `Size`. The other is a region that the machine won't reserve, such as 1 TiB in 64 zones, where `Heap.new` runs out of memory.

The owner has already accepted that best fit can't tell holes of 128 KiB or more apart. It still splits a 40 MiB hole when there's an exact one of 128 KiB, and then refuses 40 MiB.

### What's called proved
Two of README.md's sentences said more than their claims. Each slip below was made in a scratch copy, where all 334 claims still proved and tests failed. The committed code is right in both.
- "A zone changes its policy exactly when one rival has won the required number of trials in a row." No claim keeps the policy when a trial is dropped. The slip was for `drop_trial` to judge the last finished trial again, so that two wins counted as three.
- "The plan makes the zones as large as they can be", and its refusals are true. The claims measure with `bytes_needed`, as the code does. The slip was to count each zone's bookkeeping twice there.
