# Reviews

## 2027-01-09, at aa39a8e (own limits)
No bug found.

### What I tried
All of it was from a separate program that added the package as README.md says.
- README.md's three examples print what it shows.
- 20,000 random histories of adding, merging, duplicating, saving and loading, checked against the
  sorted readings. They had many ties, both ends of Int as values, edges and limits, odd keys (empty,
  NUL, BOM, combining marks), key lengths from 0, and percentiles from 0 to 100. Every range, count,
  list and `others` was right, with own limits too. Merges agreed in both directions, and a tracker
  that was reloaded at every step saved to the same bytes as one that never was.
- Two million forged saves with good checksums. The 238,344 that loaded were merged, added to,
  asked and saved again without a panic.
- The previous release (60af7bb) saves the same bytes for a layout that the new prices don't affect.
- Times, from one key to all-distinct keys, and with 60,000 buckets. Nothing was slow. With a budget
  of 2 GB, `over` took 0.35 s and a merge 2.9 s.
- Peak memory with a budget of 100 MB, for histograms or keys of 2 KB to 15 MB, with tasks and
  without, and for one tracker that four cores share. All were within the budget. Then some 1,200
  runs of the tightest layouts with tasks, at 1 MB to 2 GB, which gave the first item below.

### For the owner to decide
README.md or NOTES.md names each of these gaps, so I don't count them as bugs. The first two fall
short of the last ticket.

1. **With tasks, the process's peak can still grow by more than the budget.** The ticket says "no
   exception", and its case 8 measures the peak. NOTES.md's open question 2 reports up to 1 MB over,
   for budgets of 4 to 42 MB. I saw up to 1.5 MB, and budgets up to 139 MB. Each tracker was given
   three times as many full-length keys as it had room for, and Linux gave huge pages. In the runs
   at 14 MB and up, none with the default key length was over.

   | Edges | `max_key_bytes` | Budget | The peak grew by |
   |-|-|-|-|
   | 2,048 | 3,585 | 47,000,000 | 48,525,312 (38,645,760 without tasks) |
   | 2,048 | 12,289 | 18,000,000 | 19,058,688 |
   | 448 | 3,585 | 23,000,000 | 23,949,312 |
   | 2,048 | 3,585 | 100,000,000 | 100,294,656 |

2. **Small budgets lose more than the ticket's 6% of their keys.** With 1,272 edges, the default key
   length and a budget of 1,000,000, there was room for 71 keys, and now there's room for 66 (7%).
   Of the 1,536 edge counts from 512 to 2,047, 196 lose over 6% at 1 MB, 43 at 2 MB and none at
   10 MB. At 200 KB, 637 do, and the worst goes from 17 keys to 15. NOTES.md gives this as a rule,
   and not as a question.
3. **Old and new servers with the same settings may not merge.** With 1,536 edges and a budget of
   1,000,000, the previous release's bytes need 1,057,302 to load, as the ticket allows. Once loaded,
   they can't be merged with a new tracker of 1,000,000: "the trackers differ in max_keys (55 and
   59)". So an upgrade has to raise the budget on every server. Only NOTES.md says so.
4. **Nothing ages, though SPEC.md speaks of fading keys.** In README.md's tracker, give 506 keys
   10,000 readings each, and let them stop. A new key then has 10,000 readings of 30,000 ms in a row,
   and is in neither list at p99. Only `others` warns of it. And a key with a million readings of
   20 ms and then 10,000 of 30,000 ms isn't over at all.
5. **Keys that were never seen get ranges.** After case 7's readings, all of 1,000 made-up keys had
   one, such as 20 to 120 for "nobody". With a usual limit of 30,000, `others` is not over, but an own
   limit of 50 for "nobody" makes it possibly over. So a customer with a low limit and no traffic
   can keep that warning on.
6. **A higher own limit never clears `others`.** With room for one key, the readings acme 10 and
   bolt 600, and a limit of 1,000 for bolt, nobody is over, but `others` is possibly over. So one
   quiet customer with slow exports can keep it on too.
7. **Some inputs panic, where a caller might expect a failure.** 79 forged bytes load as a tracker
   with the largest count, and its next `add` overflows. `Tracker.new` panics if given the largest
   Int to mean "no limit", and `Buckets.growing` if `from` is negative. I didn't try a budget that's
   just beyond the machine's memory.

## 2027-01-09, at 9687ce3 (a second look)
One bug found.

### Bug: with tasks, a tracker that replaces another can take 4% more than its budget
**Input.** Run this in an optimized build. It has one tracker at a time, like a server that starts
afresh every five minutes.

```stet
import local/busykeys { Buckets, Tracker }
import tasks
import unix { Process }

fn peak() -> Int {
  :ok(_, _, bytes) = Process.resource_usage() else panic("no peak")
  bytes
}

fn run() {
  buckets = Buckets.of(List.filled_by(8192, edge => edge))
  before = peak()
  for _ in 0..20 {
    var tracker = Tracker.new(1_000_000_000, buckets, max_key_bytes: 16_385)
    for id in 0..tracker.max_keys {
      key = id.zero_pad(16_385)
      for value in 0..=8192 by 100 { tracker.add(key, value) }
    }
    Console.print("{peak() - before}")
  }
}

fn main() { _ = tasks.all(() => run(), () => {}) }
```

**The right answer.** No line is above 1,000,000,000. TICKET.md and NOTES.md's rule 7 say that a
tracker stays within its budget "with no exception", and the ticket's case 8 measures it this way.

**What it did.** It printed 880,517,120 for the first tracker and 1,037,852,672 for the second, and
settled at 1,039,298,560. With short keys such as "c17", it reached 1,035,284,480. Without tasks,
it stayed at 802,492,416.

This isn't the gap in NOTES.md's open question 2, or the first review's item 1. That one is put down
to a process growing 2 MB at a time, and README.md says that 1.5 MB has been seen. This one grows
with the budget and with the number of trackers. These were filled in the same way, with tasks:

| Use | Edges | `max_key_bytes` | Allowed | The peak grew by |
|-|-|-|-|-|
| 20 trackers, one at a time | 8,192 | 17,000 | 100,000,000 | 103,030,784 |
| The same | 2,048 | 66,000 | 100,000,000 | 103,194,624 |
| One takes in 40 others, one at a time | 8,192 | 16,385 | 3 × 100,000,000 | 309,813,248 |
| README.md's "last hour", for 100 windows | 8,192 | 16,385 | 14 × 100,000,000 | 1,456,734,208 |

The last two rows allow a budget for each live tracker, and one more for the merge. The layouts are
unusual: of 224 that I tried one at a time at 100 MB, 13 were over, and all of those had at least
2,048 edges and a `max_key_bytes` above 16,384. In these uses, the worst with the default key length
was "the last hour" with 4,096 edges and 10 MB each, at about 1% over. A layout of README.md's size
was never over.

I saw one more overshoot, but didn't separate it from the caller's own memory. A program with tasks
used and freed 100 MB of 1 KB lists, and then filled a tracker of 100,000,000 with 2,048 edges and
the default key length. Its peak grew by 113,795,072 in all.

### What else I tried
All of it was from a separate program, and none of it found a bug.
- Two million readings split over 12 to 10,000 trackers, which were saved, loaded and merged in a
  chain or a tree, with steady, drifting and disjoint keys. Every key's p99 range, count and listing
  agreed with the sorted readings.
- Native, JavaScript and WebAssembly builds gave the same answers and saved the same bytes, with
  values at both ends of Int, and with counts doubled until the merge was refused.
- Merging a tracker with itself, copying one, editing its readonly fields and building unsorted
  buckets are all refused by the compiler. Negative budgets fail with the right message, and
  `Buckets.growing` copes with the largest Int as `from`, `to` or `percent`.
- Times with keys that differ only at their start, middle or end, with one key more than there's
  room for, and with a `max_key_bytes` up to 50 MB. A million readings took under a second. With a
  million edges and room for one key, they took up to 18 s.
- The demo runs, and `stet release` passes in a clone, without the scripts.

Like the first review, I didn't try a budget that's just beyond the machine's memory.

### For the owner to decide
The first review's seven items are still open. README.md names this gap too, but not its size:

8. **Merging many trackers makes the lists much vaguer.** I gave README.md's tracker two million
   readings from a million keys, with one key in 50 slow and one reading in 2,000 a timeout. At p99
   and 500 ms, 10 keys were certainly over and 32 possibly. The same readings, split over 100
   trackers and merged one by one, gave 11 and 138. Over 1,000 they gave 6 and 163, though only 12
   of the listed keys were really over, and the number in `others` went from 330 to 654. Twelve
   windows of a like stream about doubled `possibly`, from 34 to 74.
