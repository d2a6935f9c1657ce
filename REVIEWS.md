# Reviews

## 2027-01-09, at aa39a8e (own limits)
No bug found.

### What I tried
All of it was from a separate program that added the package as README.md says.
- README.md's three examples print what it shows.
- 20,000 random histories of adding, merging, duplicating, saving and loading, checked against the
  sorted readings. They had many ties, both ends of Int as values, edges and limits, odd keys (empty,
  NUL, BOM, combining marks), key lengths from 0, and percentiles from 0 to 100. Every range, count,
  list and `others` was right, with own limits too. Merges agreed in both directions, and a tracker
  that was reloaded at every step saved to the same bytes as one that never was.
- Two million forged saves with good checksums. The 238,344 that loaded were merged, added to,
  asked and saved again without a panic.
- The previous release (60af7bb) saves the same bytes for a layout that the new prices don't affect.
- Times, from one key to all-distinct keys, and with 60,000 buckets. Nothing was slow. With a budget
  of 2 GB, `over` took 0.35 s and a merge 2.9 s.
- Peak memory with a budget of 100 MB, for histograms or keys of 2 KB to 15 MB, with tasks and
  without, and for one tracker that four cores share. All were within the budget. Then some 1,200
  runs of the tightest layouts with tasks, at 1 MB to 2 GB, which gave the first item below.

### For the owner to decide
README.md or NOTES.md names each of these gaps, so I don't count them as bugs. The first two fall
short of the last ticket.

1. **With tasks, the process's peak can still grow by more than the budget.** The ticket says "no
   exception", and its case 8 measures the peak. NOTES.md's open question 2 reports up to 1 MB over,
   for budgets of 4 to 42 MB. I saw up to 1.5 MB, and budgets up to 139 MB. Each tracker was given
   three times as many full-length keys as it had room for, and Linux gave huge pages. In the runs
   at 14 MB and up, none with the default key length was over.

   | Edges | `max_key_bytes` | Budget | The peak grew by |
   |-|-|-|-|
   | 2,048 | 3,585 | 47,000,000 | 48,525,312 (38,645,760 without tasks) |
   | 2,048 | 12,289 | 18,000,000 | 19,058,688 |
   | 448 | 3,585 | 23,000,000 | 23,949,312 |
   | 2,048 | 3,585 | 100,000,000 | 100,294,656 |

2. **Small budgets lose more than the ticket's 6% of their keys.** With 1,272 edges, the default key
   length and a budget of 1,000,000, there was room for 71 keys, and now there's room for 66 (7%).
   Of the 1,536 edge counts from 512 to 2,047, 196 lose over 6% at 1 MB, 43 at 2 MB and none at
   10 MB. At 200 KB, 637 do, and the worst goes from 17 keys to 15. NOTES.md gives this as a rule,
   and not as a question.
3. **Old and new servers with the same settings may not merge.** With 1,536 edges and a budget of
   1,000,000, the previous release's bytes need 1,057,302 to load, as the ticket allows. Once loaded,
   they can't be merged with a new tracker of 1,000,000: "the trackers differ in max_keys (55 and
   59)". So an upgrade has to raise the budget on every server. Only NOTES.md says so.
4. **Nothing ages, though SPEC.md speaks of fading keys.** In README.md's tracker, give 506 keys
   10,000 readings each, and let them stop. A new key then has 10,000 readings of 30,000 ms in a row,
   and is in neither list at p99. Only `others` warns of it. And a key with a million readings of
   20 ms and then 10,000 of 30,000 ms isn't over at all.
5. **Keys that were never seen get ranges.** After case 7's readings, all of 1,000 made-up keys had
   one, such as 20 to 120 for "nobody". With a usual limit of 30,000, `others` is not over, but an own
   limit of 50 for "nobody" makes it possibly over. So a customer with a low limit and no traffic
   can keep that warning on.
6. **A higher own limit never clears `others`.** With room for one key, the readings acme 10 and
   bolt 600, and a limit of 1,000 for bolt, nobody is over, but `others` is possibly over. So one
   quiet customer with slow exports can keep it on too.
7. **Some inputs panic, where a caller might expect a failure.** 79 forged bytes load as a tracker
   with the largest count, and its next `add` overflows. `Tracker.new` panics if given the largest
   Int to mean "no limit", and `Buckets.growing` if `from` is negative. I didn't try a budget that's
   just beyond the machine's memory.
