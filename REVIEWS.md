# Reviews

## 2027-01-09, at eead738

**No bug found.** There are five things for the owner to decide, below.

### What was tried
- A program that imports the package was compared, after every call, with a new model written from README.md and NOTES.md. They agreed on offsets, refusals, footprints, scores, endings and switches in 3,000 heaps and 7.2 million calls. Those had 1 to 7 zones of one page to 900 MiB, odd options, many equal sizes, full zones, bad offsets, 720,000 shrinks, 796 switches and all five endings. The model took search costs from the heap, so it didn't check those.
- A 19 GiB zone was filled to its last 16 bytes, shrunk and refilled during a trial, under each policy. The largest zone, of 32 GiB, is more than this machine holds.
- Times were compared with up to 100,000 zones, trials of 1 to 100 million requests, and `wins_needed` up to 2^56.
- Seven workloads were run with auditions off, on and with callbacks. One of them allocates 64 KiB and then shrinks it.
- The demo prints the README's figures, and the benchmark's times are close to its own.

### For the owner to decide
None of these breaks a rule. The options are the defaults unless they're given.

1. **Should a zone that's not large be able to stay on a bad policy?** Start on worst fit with 7,000 blocks of 1 to 600 bytes, and replace a random one 4 million times. The zone never switches, and its footprint is 3,304 KiB against first fit's 2,278. With 5,000 blocks it does switch. README.md only warns of "far more live blocks than a trial has requests", and here a trial has 20,000 and is longer than most blocks live. With 10,000 blocks, 15 callbacks cured it. With 100,000, they led to next fit, and after 20 million requests the zone was still there, 20% above first fit.
2. **Should the hash have a secret?** README.md names this gap. Someone who chooses the sizes of blocks, such as messages, also chooses their offsets in a fresh zone. Allocating and then freeing 10,000 blocks whose starts all hash to the table's first 1% took 250 ms in a trial, against 4 ms for the same sizes shuffled. With 100,000 blocks and `trial_length` 200,000, it took 25 s against 0.08 s.
3. **Should rests vary in length?** Auditions come every 200,000 requests, so a workload with that period is only ever judged on one part of it. Keep 3,000 blocks and replace random ones, with sizes of 16 to 200 for 90,000 allocations, then 2,000 to 9,000 for 10,000, and so on. The zone switches to best fit and stays there, with a mean footprint of 2,402 KiB against 2,236 with auditions off. With `rest_length` 170,000 or 187,000 it doesn't switch. README.md does say that a switch promises nothing.
4. **Is the first audition's pause acceptable?** README.md gives about 50 ms with 5 GiB in use. Later auditions took about 40 ms, but the first took 240 to 280. With 16 GiB in use, the first took 1.5 s and later ones 110 to 140 ms.
5. **Should these be refusals?** Each ends the program. One is a size below 0 or above 2^56, as in `allocate(n)` with n = -1, which panics in the caller since a size is a `Size`. The other is a region that the machine won't reserve, such as 1 TiB in 64 zones, where `Heap.new` runs out of memory.

The owner has already accepted that best fit can't tell holes of 128 KiB or more apart. It still splits a 40 MiB hole when there's an exact one of 128 KiB, and then refuses 40 MiB.

### What's called proved
Two of README.md's sentences said more than their claims. Each slip below was made in a scratch copy, where all 334 claims still proved and tests failed. The committed code is right in both.
- "A zone changes its policy exactly when one rival has won the required number of trials in a row." No claim keeps the policy when a trial is dropped. The slip was for `drop_trial` to judge the last finished trial again, so that two wins counted as three.
- "The plan makes the zones as large as they can be", and its refusals are true. The claims measure with `bytes_needed`, as the code does. The slip was to count each zone's bookkeeping twice there.

## 2027-01-09, at 915621b

**No bug found.** This review looked where the one above didn't. That one's questions are still open, and there are five more below.

### What was tried
- **Search costs.** A new model walks the index node by node. It agreed with an importing program on every offset, score, count of steps and figure in the log's text, in 1,000 heaps and 4 million calls. Those had zones of 32 KiB to about 3 GiB, sizes at the edges of the classes, 710 switches and 9,000 leads that were lost to search costs.
- **The largest zone,** of a page under 32 GiB, agreed with that model in 160,000 calls and 208 trials. This machine can't hold one, so that was in a scratch copy whose region leaves out the contents, and `bytes` wasn't tried there.
- **Setting up.** Of 200,000 random regions and options, 94,000 were large enough. For each, the budget that the refusal named was enough, was in line with README.md's estimate, and gave a last zone that could be filled. The least and greatest Int were refused as zones and offsets.
- **Callers.** README.md's example works as written. Copying one block to another doesn't copy the heap, and a loan that's kept across an allocation doesn't compile. A heap that 200 tasks shared kept their contents, and 2,000 copies of a heap, made in rests and trials, carried on as the original did.
- **Builds.** The plain, `--dev`, `--min`, `--no-avx512` and release builds gave the same answers to those 4 million calls. No other machine was tried, nor JavaScript or Wasm.
- **Harm from switching.** Of 337 random steady workloads, the default auditions made 16 over 2% smaller and one over 2% larger, by 3.1%. With 15 callbacks, that was 40 and 4, and the worst was 3.6%.
- **The hash, on ordinary sizes.** In a model of it, a default trial's table averaged under 2.2 probes for each new block, with every size up to 1.6 MiB and 20,000 repeating mixes.

### For the owner to decide
None of these breaks a rule. The options are the defaults unless they're given. To *dig* is to allocate 16,384, 16, 32 and 16 bytes, and free the first and the third. To *churn* is to allocate 32 bytes and free them, over and over, which best fit wins after a dig.

1. **Should a zone that works in bursts be able to miss every trial?** With 2 zones, dig in zone 1. Then churn for 100,000 requests there and 900,000 in zone 0, over and over. Zone 1 has a tenth of the work, and each burst would fill five trials. Yet in 200 million requests it finishes none, and 166 are dropped, since a burst earns it an audition that begins once the burst is over. With random gaps of 900,000 to 1,500,000, it first switches at request 39.7 million. With the even gaps, `patience` 32 cures it, as README.md advises for `:dropped`, and callbacks don't. README.md's limits only say that a zone which goes quiet holds up the others.
2. **Should a block that's long gone keep auditions costly?** In a heap of 5 GiB, allocate 4 GiB and then 16 bytes, and free the first. Keep 1,000 blocks of 1 to 600 bytes, and replace a random one 10 million times. The footprint is 340 KiB, but the process holds 397 MiB and takes 4.2 s, against at most 13 MiB and 1.7 s with auditions off. With the demo's `rest_length` of 20,000 it takes 12.6 s. That's within the budget. README.md says that the copies go by "the span that's in use", but not that one small block is enough to keep all the space below it in that span.
3. **Should README.md warn that more zones switch far later?** It offers zones with no caution, and a refused budget suggests more of them. Dig in every zone, and churn in each in turn. The last zone switches at request 600,000 with 1 zone, 3.1 million with 4, 24 million with 16 and 280 million with 64. The wait grows with the square of the number of equally busy zones.
4. **Should a refused budget mention `carried_blocks`?** `Heap.new(64 << 20, 2 << 20, Options { callbacks: 15 })` says "the ghosts need a budget of 8446100 bytes, or else more zones or shorter trials". The figure is right, but neither alternative can work, since even 10,000 zones and trials of 1 request need 2,401,000. With 16 zones and `carried_blocks` 30,000, it's accepted.
5. **Should a heap with auditions off still pay for ghosts?** With `rest_length` `1 << 56`, a heap of 64 MiB is refused unless its budget is 6,249,236 bytes or more. One of 512 KiB is refused as too small, and one of 1 MiB has 380 KiB for blocks. Setting `trial_length` to 1 as well makes that 896 KiB, which README.md doesn't mention.

Two other gaps that README.md names are as it says. After 800 MiB were written and freed, the footprint was 0 and the process still held them. Outside the budget, 200,000 zones took about 45 MiB, and an unreachable `wins_needed` keeps about 80 bytes for every trial.
