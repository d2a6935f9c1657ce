# Notes

## Open questions
1. Should a budget hold fewer keys when each histogram or key takes 4 to 16 KB, which is 512 to 2,047
   edges, or a `max_key_bytes` of that size? In a program with tasks, the allocator packs some of
   those sizes so loosely that a tracker takes up to 3% more than its budget, against rule 7. That
   was so before merging, and the ticket says that a budget holds as many keys, so it's unchanged.
   The cure is for `block_bytes` in budget.stet to add a third for those sizes, and not a quarter.
   Such trackers would hold up to 6% fewer keys, and saved ones would need a larger budget to load.

## Rules that must always hold
These hold however trackers are merged, saved and loaded, and cover the readings of them all. Bytes
that were forged on purpose may give wrong answers, but can't break rules 7 and 12.

1. Every reading is counted exactly once, in its key's histogram or in the remainder.
2. A key's true percentile lies in its reported range, whatever its missed readings were. That holds
   even if its slowest reading was missed, or went to the remainder when it was demoted.
3. A key is called certainly over a limit only when its whole range is over it.
4. A key that is over a limit is never passed off as fine: it is listed, or the answer says that
   keys without a histogram may be over.
5. A key never missed more readings than is recorded for it.
6. A busy key has its own histogram. With room for k keys, that is any key with more than one in k
   of the readings.
7. A tracker stays within its memory budget, however many keys and readings arrive. So does a
   duplicate, a merged tracker and a loaded one.
8. Making one key's reading slower never raises the top of the range of a key that has another
   tally.
9. Right after a merge, the answers are the same whichever tracker took in the other. Merging with
   an empty tracker changes no answer.
10. A loaded tracker gives the same answers as the one that was saved, carries on exactly as that
    would, and saves to the same bytes.
11. Damaged bytes are refused, and never become a tracker.
12. No bytes make loading, or a query of what was loaded, panic or hang.

## Other rules
- While there is room, a key gets a histogram with its first reading. After that, it takes the place
  of the key with the fewest possible readings once its own tally is higher. A tie changes nothing.
- A demoted key's histogram is merged into the remainder for good. If the key is promoted again, all
  its earlier readings count as missed.
- Keys without a histogram share tallies, so a quiet key may be promoted on others' readings, and a
  key that was never seen may get a range, unless it's too long.
- A tally's slowest is the largest reading that the remainder has taken from keys that share that
  tally, directly or with a demoted key's histogram.
- The range of a key without a histogram runs from the remainder's smallest reading to its tally's
  slowest.
- A key's missed readings are taken to lie in that range as it was when the key was promoted, which
  is just after the key that it replaces was demoted. Readings that are added for other keys later
  don't change its range while it keeps its histogram. A merge may.
- A tracker's readings never lose weight. The busiest keys are those with the most readings in all,
  and a key fades only when others overtake it.
- A percentile is the nearest rank: the smallest reading that at least that share of the readings
  are at or below.
- A key is text, up to a length that the caller chooses. A longer one is refused, and isn't counted.
- "Busiest first" goes by counted plus possibly missed readings, and ties are in key order.
- Keys are compared byte for byte, and the empty key is a key like any other.
- The hash is fixed, so the same readings in the same order always give the same answers. Keys that
  are chosen to collide can widen a range, but can't make one wrong.
- With README.md's buckets, a budget of 1,000,000 bytes holds at least 480 keys.
- A budget that the machine can't give is the caller's mistake, and may end the program.

### Merging
- The tracker that's taken in is left unchanged. One that's taken in twice counts twice.
- Both must have the same edges, room for keys and key length. Otherwise the merge fails, names
  each of those that differs, and changes nothing.
- A merge also fails, and changes nothing, if the two have more readings than an Int can count.
- The remainders are added together. So are the tallies, each keeping the larger slowest.
- A key's histograms are added together, and so are its possibly missed readings. On a side where it
  has no histogram, it may have missed as many as its tally there, within the range that this side
  gives it.
- Its missed readings are taken to lie in the smallest range that covers both sides' ranges for
  them. With neither, they don't widen its range.
- If there are more keys than room, those with the most possible readings keep their histograms,
  with ties in key order. The others are demoted as usual.
- The number given for other keys is the highest tally, after those demotions. A row that would have
  fewer possible readings than that has its possibly missed readings raised by the difference.
- A merge may take up to one more budget while it runs.

### Saving and loading
- The bytes carry a version. Loading refuses an unknown version, and bytes that aren't a saved
  tracker, are cut short, have more at the end or have any one byte changed.
- Loading is given a budget. If the saved tracker needs more, it fails and says how much, without
  first taking that memory. Damaged bytes are never mistaken for that.
- A loaded tracker has the room that it was saved with, however large the budget.
- Loading may take up to one more budget while it runs, and saving takes little more than its bytes.
