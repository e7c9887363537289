# Notes

## Open questions about the spec
None.

## Rules that must always hold
1. No two live blocks overlap, and a request is only refused when its zone has no gap that's large enough.
2. My blocks never move, and neither the heap nor a ghost ever changes what I wrote in them.
3. The ghosts stay in their slice of the region, which is never larger than the budget that I gave, however long an audition lasts.
4. Each audition's ghosts start as exact copies of the zone, whatever earlier auditions left in them. Throughout it, every ghost places blocks as it would in one unbroken trial, so the one that runs the zone's current policy gets exactly the zone's real offsets.
5. A policy only changes after one rival has won by the full margin that I gave, in the number of trials in a row that I asked for, and only on the request that finishes a trial.
6. Every switch is in the log, with the trials that earned it.
7. Freeing or shrinking something that isn't a live block is refused, and a request or a shrink that's refused changes nothing.
8. An audition only goes to a zone that keeps pace, and no zone that keeps pace is skipped for one that's later in the circle.
9. Being passed over changes nothing about a zone.
10. A callback begins exactly when a trial has been judged and there's no reason for its audition to end.
11. Shrinking a live block to its own size or less always succeeds, even in a full zone, and keeps what I wrote in the part that remains.
12. A shrink makes no other block come, go, move or have its contents changed.
13. `hash_secret` only affects timing. Every offset, footprint, score, count of steps, switch and ending is the same under every secret, and so is the ghosts' budget.

## Other rules
- The caller picks a block's zone, and a full zone doesn't borrow from another.
- A block of 0 bytes takes 16, so it has an offset of its own.
- A refused request isn't counted, and isn't fed to the ghosts.
- A shrink's size is rounded up as an allocation's is. If that's the size that the block has, the shrink succeeds and changes nothing. If it's larger, the shrink is refused, even where there's room. An offset where no live block starts is refused first, whatever the size.
- The bytes that a shrink gives back are free at once, and join any free space that follows them. Next fit's place doesn't move.
- A shrink isn't a request, so it doesn't count toward `requests`, a rest, a trial, patience or a zone's pace. It takes about as long as a free, and the heap needs no more memory for it.
- During its zone's audition, a shrink also shrinks the block in every ghost that's still running, wherever that ghost put it. Scores are only taken at requests, so they show it from the next one. It doesn't change whether the block is carried.
- An audition is a trial that starts from a copy of the zone, and then any callbacks. A callback is a further trial of that zone, which starts at once. Every ghost carries on as it stands, and one that ran out of room stays out.
- A callback's scores and allocations cover only its own requests. It's counted and judged like any trial, and streaks carry from one audition to the next.
- After an audition's nth trial, a rival is on course if its footprint in that trial was smaller than the current policy's, within the search allowance, and bytes saved × 100 × (`callbacks` + 1) is at least the current policy's footprint × the margin × n. Nothing is rounded beyond the scores.
- A block is carried if it was allocated in the zone since the audition's copy, and is still live.
- Once a trial is judged, its audition ends for the first of these that applies: the zone switched, no rival is on course, it has had all its callbacks, or more than `carried_blocks` blocks are carried. A dropped trial ends it too.
- Each callback has its own `patience`, counted from when it begins. The rest begins when the audition ends.
- With `callbacks` above 0, the ghosts may need up to 40 more bytes for each of `carried_blocks`. That doesn't grow with `callbacks`, and freed blocks never use it up. With `callbacks` 0, `carried_blocks` has no effect.
- Whatever the options are, the text of a refused budget ends ", or else more zones, shorter trials or, with callbacks, fewer carried blocks".
- Each trial gives its callback number, which is 0 for an audition's first. In the log's text, a callback's line ends like ", in callback 2".
- A zone gives the reason why its latest ended audition ended, even while another is under way. It has none until one has ended.
- When a rest ends, the audition goes to the first zone in the circle that keeps pace. The circle starts at zone 0, and from then on the zone that was last auditioned comes last.
- A zone keeps pace if its own requests in the latest stretch, times `zones`, times `patience`, come to at least all the requests in that stretch. Nothing is rounded, and no options make this panic.
- A stretch starts when the heap is made or an audition begins, and its last request is the one that ends the next rest. A callback neither restarts the counts nor moves the circle. No count carries over to a later stretch.
- A zone that's passed over keeps its policy, its streaks and its last trial, and that isn't a dropped trial.
- A trial keeps the length that I give, however large the zone.
- A footprint is the pages that hold live bytes, averaged over a trial. Empty pages aren't handed back to the operating system.
- Search costs only take a win away or settle a tie.
- Only the auditioned zone's policy changes.
- A tie is never a win, even with a margin of 0.
- A rival that runs out of room for a block that the real zone could place loses that trial.
- If several rivals complete a streak at once, the smallest footprint in the latest trial wins, then the fewest steps, and then the order first, next, best, worst.
- A switch or a dropped trial ends all of that zone's streaks.
- From 512 bytes up, best fit goes by size class, with four classes for each doubling up to 128 KiB. It looks at no more than eight holes of the request's own class before it tries a larger class, and falls back on first fit if there's none.
- Holes of 128 KiB or more are one class, so best fit acts as first fit among them.
