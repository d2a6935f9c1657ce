# Notes

## Rules that must always hold
These hold however trackers are merged, saved and loaded, and cover the readings of them all. Bytes
that were forged on purpose may give wrong answers, but can't break rules 1, 5 and 9.

1. Every reading is counted exactly once, in its key's histogram or in the remainder, or else it's
   refused and changes nothing. Adding one never panics.
2. A key never missed more readings than is recorded for it, and its true percentile lies in its
   reported range, whatever those were. That holds even if its slowest reading was missed, or went
   to the remainder when it was demoted.
3. A key is called certainly over only when its whole range is over the limit that applies to it.
   One that is over that limit is never passed off as fine: it is listed, or the answer says that
   keys without a histogram may be over.
4. A busy key has its own histogram. With room for k keys, that is any key with more than one in k
   of the readings.
5. A tracker stays within its memory budget, however many keys and readings arrive, and however many
   trackers came before it. So does a duplicate, a merged tracker and a loaded one. A process's peak
   may pass their total by 2,097,152 bytes, once. What the caller used and freed doesn't count.
6. Making one key's reading slower never raises the top of the range of a key that has another
   tally.
7. Right after a merge, the answers are the same whichever tracker took in the other. Merging with
   an empty tracker changes no answer.
8. A loaded tracker gives the same answers as the one that was saved, carries on exactly as that
   would, and saves to the same bytes.
9. Damaged bytes are refused, and never become a tracker. No bytes make loading, or a query of what
   was loaded, panic or hang.

## Other rules
A key is *promoted* when it gets a histogram, and *demoted* when it loses it. Its *possible readings*
are those that were counted and those that it may have missed.

- While there is room, a key is promoted with its first reading. After that, it takes the place of
  the key with the fewest possible readings once its own tally is higher. A tie changes nothing.
- Since keys share tallies, a quiet key may be promoted on others' readings.
- A demoted key's histogram stays in the remainder for good, and counts toward its tally's slowest.
  If the key is promoted again, all its earlier readings count as missed.
- A key's missed readings are taken to lie between the remainder's smallest reading and its tally's
  slowest, as those were just after the key that it replaces was demoted. So any key's fast reading
  can lower the bottom of its range, and leave a slow key only possibly over.
- Readings that are added for other keys don't change a key's range while it keeps its histogram. A
  merge may.
- Keys are compared byte for byte, in own limits too, and the empty key is a key like any other.
- A key that's too long gets no range. Nor does any other key without readings, while the remainder
  is empty. It's no error to give either kind its own limit.
- The number given for other keys is the same whichever limit makes them possibly over, and is no
  more than any row's possible readings.
- The hash is fixed. Keys that are chosen to collide can widen a range, but can't make one wrong.
- A budget has the same room in any program, whether or not it runs tasks.
- `busiest` and `over` take memory only for the rows that they return.
- Loading never blames damaged bytes on the budget, even if that's too small as well.

### What a merge gives
- The remainders are added together. So are the tallies, each keeping the larger slowest.
- A key's histograms are added together, and so are its possibly missed readings. On a side where it
  has no histogram, it may have missed as many as its tally there, within the range that this side
  gives it.
- Its missed readings are taken to lie in the smallest range that covers both sides' ranges for
  them. With neither, they don't widen its range.
- If there are more keys than room, those with the most possible readings keep their histograms,
  with ties in key order. The others are demoted as usual.
- The number given for other keys is the highest tally, after those demotions. A row that would have
  fewer possible readings than that has its possibly missed readings raised by the difference.
- With three or more trackers, the order of the merges can change the answers, though all are true.
