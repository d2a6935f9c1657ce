# Notes

## Rules that must always hold
These hold however trackers are merged, saved and loaded, and cover the readings of them all. Bytes
that were forged on purpose may give wrong answers, but can't break rules 7, 12 and 14.

1. Every reading is counted exactly once, in its key's histogram or in the remainder.
2. A key's true percentile lies in its reported range, whatever its missed readings were. That holds
   even if its slowest reading was missed, or went to the remainder when it was demoted.
3. A key is called certainly over only when its whole range is over the limit that applies to it.
4. A key that is over the limit that applies to it is never passed off as fine: it is listed, or the
   answer says that keys without a histogram may be over.
5. A key never missed more readings than is recorded for it.
6. A busy key has its own histogram. With room for k keys, that is any key with more than one in k
   of the readings.
7. A tracker stays within its memory budget, however many keys and readings arrive, and however many
   trackers came before it. So does a duplicate, a merged tracker and a loaded one. A process's peak
   may pass their total by 2,097,152 bytes, once. What the caller used and freed doesn't count.
8. Making one key's reading slower never raises the top of the range of a key that has another
   tally.
9. Right after a merge, the answers are the same whichever tracker took in the other. Merging with
   an empty tracker changes no answer.
10. A loaded tracker gives the same answers as the one that was saved, carries on exactly as that
    would, and saves to the same bytes.
11. Damaged bytes are refused, and never become a tracker.
12. No bytes make loading, or a query of what was loaded, panic or hang.
13. When no key has its own limit, every answer is as with one limit.
14. Adding a reading either counts it once, or fails and changes nothing. It never panics.

## Other rules
- While there is room, a key gets a histogram with its first reading. After that, it takes the place
  of the key with the fewest possible readings once its own tally is higher. A tie changes nothing.
- A demoted key's histogram is merged into the remainder for good. If the key is promoted again, all
  its earlier readings count as missed.
- Keys without a histogram share tallies, so a quiet key may be promoted on others' readings, and a
  key that was never seen may get a range, unless it's too long.
- A tally's slowest is the largest reading that the remainder has taken from keys that share that
  tally, directly or with a demoted key's histogram.
- The range of a key without a histogram runs from the remainder's smallest reading to its tally's
  slowest.
- A key's missed readings are taken to lie in that range as it was when the key was promoted, which
  is just after the key that it replaces was demoted. Readings that are added for other keys later
  don't change its range while it keeps its histogram. A merge may.
- A tracker's readings never lose weight. The busiest keys are those with the most readings in all,
  and a key fades only when others overtake it.
- A percentile is the nearest rank: the smallest reading that at least that share of the readings
  are at or below.
- A key is text, up to a length that the caller chooses. A longer one is refused, and isn't counted.
- "Busiest first" goes by counted plus possibly missed readings, and ties are in key order.
- Keys are compared byte for byte, and the empty key is a key like any other.
- The hash is fixed, so the same readings in the same order always give the same answers. Keys that
  are chosen to collide can widen a range, but can't make one wrong.
- With README.md's buckets, a budget of 1,000,000 bytes holds at least 480 keys.
- Where a histogram or a key takes 4 to 16 KB, a budget pays for the looser packing of a program
  with tasks, in any program. That costs up to 6% of its keys. Keys come whole, so a small budget
  can lose about one more, and what was just enough for one key may now be refused.
- With 2,048 edges or more, or a key length above 16,384, a budget pays for the whole run of pages
  that each block takes. That may cost no more keys than is needed, and at most a third, rounded up.
- A budget that the machine can't give is the caller's mistake, and may end the program.

### Own limits
- A key's own limit replaces the usual one, whether it's higher or lower. It's any whole number, and
  a key has at most one. A value that equals it isn't over it.
- It's no error to give a limit to a key that was never seen, or that's too long.
- The limits belong to the question. Asking changes nothing in the tracker or in its saved bytes.
- Other keys are possibly over if the remainder has a reading over the usual limit, or if a key
  without a histogram has a range that reaches past its own limit. Both give the same number.
- So a higher own limit never clears other keys, since the remainder doesn't say whose reading was
  slow. A low one for a key that was never seen can make them possibly over, if its tally is in use.

### Merging
- The tracker that's taken in is left unchanged. One that's taken in twice counts twice.
- Both must have the same edges, room for keys and key length. Otherwise the merge fails, names
  each of those that differs, and changes nothing.
- A merge also fails, and changes nothing, if the two have more readings than an Int can count.
- The remainders are added together. So are the tallies, each keeping the larger slowest.
- A key's histograms are added together, and so are its possibly missed readings. On a side where it
  has no histogram, it may have missed as many as its tally there, within the range that this side
  gives it.
- Its missed readings are taken to lie in the smallest range that covers both sides' ranges for
  them. With neither, they don't widen its range.
- If there are more keys than room, those with the most possible readings keep their histograms,
  with ties in key order. The others are demoted as usual.
- The number given for other keys is the highest tally, after those demotions. A row that would have
  fewer possible readings than that has its possibly missed readings raised by the difference.
- A merge may take up to one more budget while it runs.

### Saving and loading
- The bytes carry a version. Loading refuses an unknown version, and bytes that aren't a saved
  tracker, are cut short, have more at the end or have any one byte changed.
- Loading is given a budget. If the saved tracker needs more, it fails and says how much, without
  first taking that memory. Damaged bytes are never mistaken for that.
- It needs what a new tracker with that room needs, even if an earlier version saved it.
- A loaded tracker has the room that it was saved with, however large the budget.
- Loading may take up to one more budget while it runs, and saving takes little more than its bytes.
