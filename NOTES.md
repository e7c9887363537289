# Notes

## Open questions about the spec
None.

## Rules that must always hold
1. No two live blocks overlap, and a request is only refused when its zone has no gap that's large enough.
2. My blocks never move, and neither the heap nor a ghost ever changes what I wrote in them.
3. Shrinking a live block to its own size or less always succeeds, even in a full zone. It only takes away the end of that block, and makes no other come or go.
4. Freeing or shrinking something that isn't a live block is refused. A call that's refused changes nothing, so it isn't counted or fed to the ghosts.
5. The ghosts stay in their slice of the region, which is never larger than the budget that I gave, however long an audition lasts.
6. Each audition's ghosts start as exact copies of the zone, whatever earlier auditions left in them. Throughout it, every ghost places blocks as it would in one unbroken trial, so the one that runs the zone's current policy gets exactly the zone's real offsets.
7. A zone's policy only changes on the request that finishes one of its own trials, and only after one rival has won by the full margin that I gave, in the number of trials in a row that I asked for. Every switch is in the log, with the trials that earned it.
8. An audition only goes to a zone that keeps pace, and no zone that keeps pace is skipped for one that's later in the circle. Being passed over changes nothing about a zone.
9. A callback begins exactly when a trial has been judged and there's no reason for its audition to end.
10. `hash_secret` only affects timing. Every offset, footprint, score, count of steps, switch and ending is the same under every secret, and so is the ghosts' budget.

## Other rules
- A tie is never a win, even with a margin of 0, and a rival that runs out of room for a block that the real zone could place loses that trial.
- Search costs only take a win away or settle a tie. If several rivals complete a streak at once, the smallest footprint in the latest trial wins, then the fewest steps, and then the order first, next, best, worst.
- A switch ends all of that zone's streaks.
- From 512 bytes up, best fit goes by size class, with four classes for each doubling up to 128 KiB. It looks at no more than eight holes of the request's own class before it tries a larger class, and falls back on first fit if there's none.
- Callbacks never add more than 40 bytes to the ghosts' budget for each of `carried_blocks`.
- Whatever the options are, the text of a refused budget ends ", or else more zones, shorter trials or, with callbacks, fewer carried blocks".
