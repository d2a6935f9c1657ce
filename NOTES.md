# Notes

## Open questions
- **Should old readings lose weight?** SPEC.md speaks of "fading" keys, but has no clock or window,
  and says that every reading is counted. So the busiest keys are those with the most readings since
  the tracker was made, and a key fades when others overtake it. For "the last hour", make a new
  tracker each hour.
- **Which definition of a percentile?** SPEC.md gives none. It is the nearest rank: the smallest
  reading that at least that share of the readings are at or below.
- **What is a key?** A budget in bytes needs keys of a known size, so a key is text, up to a length
  that the caller chooses. A longer one is refused, and isn't counted.

## Rules that must always hold
1. Every reading is counted exactly once, in its key's histogram or in the remainder.
2. A key's true percentile lies in its reported range, whatever its missed readings were.
3. A key is called certainly over a limit only when its whole range is over it.
4. A key that is over a limit is never passed off as fine: it is listed, or the answer says that
   keys without a histogram may be over.
5. A key never missed more readings than is recorded for it.
6. A busy key has its own histogram. With room for k keys, that is any key with more than one in k
   of the readings.
7. A tracker stays within its memory budget, however many keys and readings arrive.

## Other rules
- While there is room, a key gets a histogram with its first reading. After that, it takes the place
  of the key with the fewest possible readings once its own tally is higher. A tie changes nothing.
- A demoted key's histogram is merged into the remainder for good. If the key is promoted again, all
  its earlier readings count as missed.
- Keys without a histogram share tallies, so a quiet key may be promoted on others' readings, and a
  key that was never seen may get a range.
- "Busiest first" goes by counted plus possibly missed readings, and ties are in key order.
- Keys are compared byte for byte, and the empty key is a key like any other.
- The same readings in the same order always give the same answers.
