# Notes

## Open questions about the spec
- **Should a trial grow with the zone?** It's a fixed 20,000 requests by default, which hardly changes a large zone. One with 100,000 live blocks stayed on worst fit for 10 million requests, with a footprint 45% above best fit's. Only a longer `trial_length` helps, and that needs a larger budget.
- **Should a quiet zone give the ghosts up sooner?** One request earns a zone a turn, and it keeps them until `patience` runs out, which takes longer the more zones there are. A busy zone that switches after 600,000 requests on its own took 80 million beside 15 zones that each had one block. The alternative is to drop a trial as soon as it falls far behind.
- **Should best fit tell large holes apart?** All holes of 128 KiB or more are one class, so among them it acts as first fit. It split a 40 MiB hole when there was an exact one of 128 KiB, and then had no room for 40 MiB. There are 64 classes, so more for large holes means coarser ones below, or more bookkeeping.
- **What is a footprint?** It's taken to be the 4 KiB pages that hold any part of a live block, averaged over a trial. The other reading is the highest offset in use, but then one long-lived block near the top would make every policy tie. Empty pages aren't handed back to the operating system, so a switch may not lower the memory that the process holds.
- **How do search costs count?** Only a smaller footprint earns a switch. A search that costs too much more takes the win away, and a cheaper one settles a tie between rivals.
- **Whose policy changes?** Only that of the zone which was auditioned, since a trial says nothing about another zone's requests.

## Rules that must always hold
1. No two live blocks overlap, and a request is only refused when its zone has no gap that's large enough.
2. My blocks never move, and neither the heap nor a ghost ever changes what I wrote in them.
3. The ghosts stay in their slice of the region, which is never larger than the budget that I gave.
4. A ghost that runs the zone's current policy gets exactly the zone's real offsets.
5. A policy only changes after one rival has won by the margin that I gave, in the number of trials in a row that I asked for.
6. Every switch is in the log, with the trials that earned it.
7. Freeing something that isn't a live block is refused, and a request that's refused changes nothing.

## Other rules
- The caller picks a block's zone, and a full zone doesn't borrow from another.
- A block of 0 bytes takes 16, so it has an offset of its own.
- A refused request isn't counted, and isn't fed to the ghosts.
- Zones take turns at trials, in a circle from zone 0, and one that has had no request since its last trial is passed over.
- A tie is never a win, even with a margin of 0.
- A rival that runs out of room for a block that the real zone could place loses that trial.
- If several rivals complete a streak at once, the smallest footprint in the latest trial wins, then the fewest steps, and then the order first, next, best, worst.
- A switch or a dropped trial ends all of that zone's streaks.
- From 512 bytes up, best fit goes by size class, with four classes for each doubling up to 128 KiB. It looks at no more than eight holes of the request's own class before it tries a larger class, and falls back on first fit if there's none.
