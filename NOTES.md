# Notes

## Open questions
- **Should old readings lose weight?** SPEC.md speaks of "fading" keys, but has no clock or window,
  and says that every reading is counted. So the busiest keys are those with the most readings since
  the tracker was made, and a key fades when others overtake it. For "the last hour", make a new
  tracker each hour. This can hide a new problem: with room for 100 keys, after 100 others had
  10,000 readings each and went quiet, a slow newcomer was only listed as certainly over after
  10,102 readings of its own. The alternative is a window or decay, which changes rules 1 and 2.
- **Should one outlier make every late key "possibly over"?** Missed readings are bounded only by
  the remainder's smallest and largest value. In a million readings from evenly busy keys, a single
  one of 30 s put all 604 tracked keys in `possibly` for p99 over 500 ms. That's true, but little
  use. The remainder's bucket counts could limit how many missed readings were that slow, at the
  price of slower queries and a harder proof. It would clear busy keys, though not quiet ones.
- **Can an attacker choose the keys?** Tallies use a fixed hash, so that answers repeat. Keys chosen
  to collide can't make an answer wrong, but they raised the readings that a key may have missed
  from 515 to 1,652, where rule 6's limit was 1,655. A seed from the caller would prevent that.
- **Should an impossible budget be refused?** `Tracker.new` runs out of memory on a budget of 1 TB,
  and panics on `Int.max_value()`, so that can't stand for "no limit". The alternative is to
  allocate as keys arrive, which needs room in the budget for growing.
- **Which definition of a percentile?** SPEC.md gives none. It is the nearest rank: the smallest
  reading that at least that share of the readings are at or below.
- **What is a key?** A budget in bytes needs keys of a known size, so a key is text, up to a length
  that the caller chooses. A longer one is refused, and isn't counted.

## Rules that must always hold
1. Every reading is counted exactly once, in its key's histogram or in the remainder.
2. A key's true percentile lies in its reported range, whatever its missed readings were.
3. A key is called certainly over a limit only when its whole range is over it.
4. A key that is over a limit is never passed off as fine: it is listed, or the answer says that
   keys without a histogram may be over.
5. A key never missed more readings than is recorded for it.
6. A busy key has its own histogram. With room for k keys, that is any key with more than one in k
   of the readings.
7. A tracker stays within its memory budget, however many keys and readings arrive.

## Other rules
- While there is room, a key gets a histogram with its first reading. After that, it takes the place
  of the key with the fewest possible readings once its own tally is higher. A tie changes nothing.
- A demoted key's histogram is merged into the remainder for good. If the key is promoted again, all
  its earlier readings count as missed.
- Keys without a histogram share tallies, so a quiet key may be promoted on others' readings, and a
  key that was never seen may get a range, unless it's too long.
- "Busiest first" goes by counted plus possibly missed readings, and ties are in key order.
- Keys are compared byte for byte, and the empty key is a key like any other.
- The same readings in the same order always give the same answers.
