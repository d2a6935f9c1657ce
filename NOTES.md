# Notes

## Open questions
None.

## Rules that must always hold
1. Every reading is counted exactly once, in its key's histogram or in the remainder.
2. A key's true percentile lies in its reported range, whatever its missed readings were. That holds
   even if its slowest reading was missed, or went to the remainder when it was demoted.
3. A key is called certainly over a limit only when its whole range is over it.
4. A key that is over a limit is never passed off as fine: it is listed, or the answer says that
   keys without a histogram may be over.
5. A key never missed more readings than is recorded for it.
6. A busy key has its own histogram. With room for k keys, that is any key with more than one in k
   of the readings.
7. A tracker stays within its memory budget, however many keys and readings arrive. So does a
   duplicate.
8. Making one key's reading slower never raises the top of the range of a key that has another
   tally.

## Other rules
- While there is room, a key gets a histogram with its first reading. After that, it takes the place
  of the key with the fewest possible readings once its own tally is higher. A tie changes nothing.
- A demoted key's histogram is merged into the remainder for good. If the key is promoted again, all
  its earlier readings count as missed.
- Keys without a histogram share tallies, so a quiet key may be promoted on others' readings, and a
  key that was never seen may get a range, unless it's too long.
- A tally's slowest is the largest reading that the remainder has taken from keys that share that
  tally, directly or with a demoted key's histogram.
- The range of a key without a histogram runs from the remainder's smallest reading to its tally's
  slowest.
- A key's missed readings are taken to lie in that range as it was when the key was promoted, which
  is just after the key that it replaces was demoted. Readings that other keys have later don't
  change its range while it keeps its histogram.
- A tracker's readings never lose weight. The busiest keys are those with the most readings since
  it was made, and a key fades only when others overtake it.
- A percentile is the nearest rank: the smallest reading that at least that share of the readings
  are at or below.
- A key is text, up to a length that the caller chooses. A longer one is refused, and isn't counted.
- "Busiest first" goes by counted plus possibly missed readings, and ties are in key order.
- Keys are compared byte for byte, and the empty key is a key like any other.
- The hash is fixed, so the same readings in the same order always give the same answers. Keys that
  are chosen to collide can widen a range, but can't make one wrong.
- With README.md's buckets, a budget of 1,000,000 bytes holds at least 480 keys.
- A budget that the machine can't give is the caller's mistake, and may end the program.
