# busykeys
Separate percentiles for the busiest keys in a stream, under one memory budget. Use it to find which large customers are getting slow responses, when there are too many customers to keep a histogram for each.

Frequent keys are promoted to their own small histograms, and keys that get overtaken are demoted into a shared remainder. A key may have had readings before it was promoted, so the tracker records how many it might have missed, and answers with a range that allows for them.

Add it to a Stet program with `stet add PATH_TO_THIS_FOLDER local/busykeys`. It uses no files, clock or network.

```stet
import local/busykeys { Buckets, Tracker }

fn main() {
  // Buckets 10% wide from 1 ms to a minute, with an edge at the limit that we'll ask about.
  buckets = Buckets.growing(from: 1, to: 60_000).with_edge(500)
  var tracker = Tracker.new(budget_bytes: 1_000_000, buckets)

  for ms in 1..=1000 {
    tracker.add("acme", ms)
    tracker.add("globex", ms / 10)
  }

  if tracker.percentile("globex", 99.5) is some(range) { Console.print("globex: {range} ms") }

  over = tracker.over(99, limit: 500)
  for row in over.certainly { Console.print("{row.key} is slow: {row.range} ms") }
  for row in over.possibly { Console.print("{row.key} may be slow: {row.range} ms") }
  if over.others is :possibly_over(most) {
    Console.print("So may others, with up to {most} requests each")
  }
}
```
```text
globex: 93 to 100 ms
acme is slow: 962 to 1000 ms
```

[demo/main.stet](demo/main.stet) does the same for a million customers in 500 KB. Build it with `stet build demo/main.stet -o tmp/demo`, and run `tmp/demo`.

## A customer with its own limit
Give `over` a map of the keys that were promised something else. A key's own limit replaces the usual one, whether it's higher or lower, and only for that question.

```stet
import local/busykeys { Buckets, Tracker }

fn main() {
  buckets = Buckets.growing(from: 1, to: 60_000).with_edge(500).with_edge(50).with_edge(2000)
  var tracker = Tracker.new(budget_bytes: 1_000_000, buckets)
  for ms in 1..=1000 {
    tracker.add("acme", ms)
    tracker.add("globex", ms / 10)
  }

  // Acme only runs slow exports, and Globex pays for 50 ms.
  own_limits = Map<Text, Int>.of_pairs([("acme", 2000), ("globex", 50)])
  over = tracker.over(99, limit: 500, own_limits)
  for row in over.certainly { Console.print("{row.key} is slow: {row.range} ms") }
}
```
```text
globex is slow: 93 to 100 ms
```

Only keys with a histogram are listed. If a key without one may be over its own limit, `others` is possibly over, and `tracker.percentile` gives that key's range. A higher own limit never clears `others`, since the remainder doesn't say whose readings were slow.

## One answer for many servers
Percentiles can't be averaged, but trackers can be merged. Each server saves its tracker as bytes, and one program loads and merges them. Storing and sending the bytes is up to you.

```stet
import local/busykeys { Buckets, Tracker }

const budget_bytes = 1_000_000

// Each server does this, with the same budget and buckets.
fn serve(slowest_ms: Int) -> List<u8> {
  var tracker = Tracker.new(budget_bytes, Buckets.growing(from: 1, to: 60_000).with_edge(500))
  for ms in 1..=slowest_ms { tracker.add("acme", ms) }
  tracker.save()
}

fn main() {
  (east, west) = (serve(slowest_ms: 1000), serve(slowest_ms: 400))

  var service = Tracker.load(east, budget_bytes)
  service.merge(Tracker.load(west, budget_bytes))
  for row in service.busiest(50) {
    Console.print("{row.key}: {row.range} ms over {row.counted} requests")
  }
}
```
```text
acme: 333 to 366 ms over 1400 requests
```

Merging also makes "the last hour": keep twelve five-minute trackers, and have a new one take them all in.

## After an upgrade
A budget may hold fewer keys than it did in an earlier version, and trackers only merge if they have the same room. These settings are affected, and no others:

| Edges | or `max_key_bytes` | Keys lost |
|-|-|-|
| 512 to 2,047 | 4,097 to 16,384 | Up to about 6%, in the version that brought own limits |
| Some from 2,048 up | Some above 16,384 | Up to about 8%, in this version |

Keys come whole, so a small budget can lose one more. With those settings, an older tracker may need a larger budget to load, and `TooLargeToLoad` says how much. It then won't merge with a new tracker of the old budget. To take it in, make a tracker with the same buckets, key length and room:

```stet
older = Tracker.load(bytes, needed_bytes)
budget_bytes = budget_for(older.max_keys, buckets, older.max_key_bytes)
var service = Tracker.new(budget_bytes, buckets, older.max_key_bytes)
service.merge(older)
```

That budget is the refusal's `needed_bytes`. Give it to each server as you upgrade it, and leave the others on their old budget, so that all have the same room. For example, with 1,536 edges, a tracker of 1,000,000 bytes from before own limits has room for 59 keys, which now takes 1,057,302.

`add` can now fail with `TooManyReadings` too, so a function of yours that lists `fails KeyTooLong` has to list both.

## Calls
| Call | What it does |
|-|-|
| `Buckets.growing(from, to, percent = 10)` | Makes buckets that are each at most `percent` wide. Values outside that span still count, less exactly. |
| `Buckets.of(edges)`, `buckets.with_edge(edge)` | Makes buckets from your own edges, or adds one. An edge is the largest value of its bucket. |
| `Tracker.new(budget_bytes, buckets, max_key_bytes = 64)` | Makes a tracker with room for `max_keys` histograms. It fails with `BudgetTooSmall` if not even one fits. |
| `budget_for(keys, buckets, max_key_bytes = 64)` | Returns the budget that has room for this many keys. With the buckets above, a key costs about 2 KB. |
| `tracker.add(key, value)` | Counts a reading. A key is text and a value is any Int. It fails with `KeyTooLong` if the key is over `max_key_bytes`, or else with `TooManyReadings` if `count` is already the largest Int. A failure counts nothing and changes nothing. |
| `tracker.percentile(key, percentile)` | Returns a `Range { low, high }`, or none if the key certainly has no readings. A key without a histogram gets a range from the remainder's smallest reading to its tally's slowest (see below). |
| `tracker.busiest(percentile)` | Returns a `Row { key, range, counted, max_missed }` for each key that has a histogram, busiest first. |
| `tracker.over(percentile, limit, own_limits = Map())` | Returns the rows that are `certainly` and `possibly` over their limit, which is `limit` unless the key is in `own_limits`. That may have any keys, even unseen or too long ones, which are matched byte for byte. `others` says whether keys without a histogram may be over too, and the most readings that any of those has. |
| `tracker.duplicate()` | Returns a separate tracker in the same state, such as a snapshot to report from. It takes as much memory again. A tracker can't be copied in any other way. |
| `tracker.merge(other)` | Takes in all of `other`'s readings, and leaves `other` as it was. One that's taken in twice counts twice. It fails with `Mismatch`, which lists the `differences`, unless both have the same edges, `max_keys` and `max_key_bytes`. It fails with `TooManyReadings` if the total wouldn't fit an Int. A failure changes nothing. |
| `tracker.save()` | Returns the tracker as bytes, which carry a version and a checksum. The full 1 MB trackers in [test/servers.stet](test/servers.stet) save to about 66 KB. |
| `Tracker.load(bytes, budget_bytes)` | Makes the saved tracker again, with the room that it had. It fails with `BadBytes`, which is `not_a_tracker`, `unknown_version` or `damaged`. If the tracker doesn't fit the budget, it fails with `TooLargeToLoad`, which has the `needed_bytes`, before it takes any memory. One that an earlier version saved may need more than it was made with (see [After an upgrade](#after-an-upgrade)). |
| `tracker.count`, `tracker.summaries`, `tracker.remainder` | Give the number of readings, each busy key's `histogram` and `max_missed`, and the shared histogram. A histogram has `count`, `counts`, `extremes()` and `percentile(percentile)`, which all leave out a key's missed readings. |

A percentile runs from 0 to 100, with up to four decimal places. It means the smallest reading that at least that share of the key's readings are at or below. A value that equals a key's limit isn't over it.

## What to expect
- **Ranges narrow as a key stays busy.** The top of a p99 range stays as high as the missed readings could have been until the key has about 100 counted readings for each missed one. The bottom rises much sooner, so a slow key is soon `certainly` over, while a fast one that may have missed a slow reading is `possibly` over for a while. A larger budget means fewer missed readings.
- **A slow reading only casts doubt on keys that share its key's tally.** Keys without a histogram are spread by their hash over 32 tallies for each of `max_keys`. A tally's *slowest* is the largest reading that the remainder has taken from its keys, directly or with a demoted key's histogram. A key's missed readings are taken to lie between the remainder's smallest reading and its tally's slowest, as those were when it was promoted.
- **Another key's slow reading can still make a key `possibly` over,** if all of these hold:
  - The two keys share a tally.
  - The reading was in the remainder when the key was promoted. That includes the readings of the key that it replaced. Later ones change nothing while it keeps its histogram, unless they come with a merge.
  - The key has too few counted readings to outweigh its missed ones, which are all taken to be that slow.

  That gets more common as slow readings reach more of the tallies, and a larger budget has more tallies. Any key's fast reading in the remainder can also lower the bottom of a range, which may leave a slow key `possibly` over and not `certainly`. And one reading over the usual limit anywhere in the remainder is enough for `others` to be possibly over.
- **Merging adds up the doubt too.** Where one side has no histogram for a key, the key may have missed as many readings as its tally there, within the range that side gives it. If there are more keys than room, those with the highest `counted + max_missed` keep their histograms, with ties in key order. A row's `max_missed` is raised if that sum would be below the number in `others`. With three or more trackers, the order of the merges can change the answers, though all of them are true.
- **Many merges make `possibly` longer.** On the two million readings of [test/timeouts.stet](test/timeouts.stet), one tracker of 1 MB has 32 keys possibly over. Cut in order into 12 parts and merged one by one, they give 61, and in 100 parts, 112.
- **A checksum catches accidents, and not forgery.** Forged bytes can give wrong answers, or a count so high that further readings and merges are refused, so only load bytes from servers that you trust.
- **The hash is fixed,** so that answers repeat. Keys that are chosen to collide can widen a range, but can't make one wrong.
- **Nothing ages.** Answers cover every reading that the tracker has counted or taken in. For "the last hour", merge trackers of shorter times.
- **The budget covers the tracker,** including its keys, but not the rows that it returns. Each key takes `max_key_bytes`, however short it is. Part of the budget is allocated at once, so it has to be memory that you really have. A merge takes up to one more budget while it runs, and saving takes just its bytes.
- **Replacing trackers takes no more memory.** A process's peak grows by no more than the budgets of the trackers that are alive together, and one more during a merge or a load, however many came before. A process gets memory in large steps, so allow 2,097,152 bytes on top, once for the whole process. Memory that your own code used and freed isn't the tracker's.
- **Adding is quick.** It took about 50 ns with a budget of 1 MB, and 200 ns with 100 MB. Now and then one call looks through all the tracked keys, which averages out to a step or two per reading. If keys or histograms take over 2 KB each, one call may take the memory for the next 64.
- **Merging takes time by the budget,** however few readings there are. With 100 MB it took about 0.1 s, and saving and loading took less.

## What's proved
For any readings and merges, so long as none of the trackers came from `Tracker.load`:
- The histograms and the remainder together count every reading exactly once, in total and in each bucket.
- A key's true percentile lies in its reported range, whatever its missed readings were. That includes keys without a histogram.
- The top of a key's range is never above the slowest reading of the keys that share its tally, itself included. So a key is only listed as over a limit, even possibly, if one of those has had a reading over it.
- A key that's too long gets no range. Nor does any other key without readings, while the remainder is empty.
- If a key with a histogram has a `max_missed` of 0, its range lies within one bucket.
- A row's key has had at least `counted` readings, and at most `max_missed` more.
- A key with more than one in `max_keys` of the readings has a histogram, and no `max_missed` is above that share.
- A key with a histogram is listed as certainly over exactly when its whole range is over its limit, and as possibly over exactly when only part of it is. Its limit is its own, or else the usual one.
- A key that's listed as certainly over really is over its limit.
- A key whose true percentile is over its limit is in one of those lists, if it has a histogram. If it has none, `others` is possibly over, and the key has had no more readings than the number given there.
- `others` is possibly over exactly when the remainder has a reading over the usual limit, or a key without a histogram has a range that reaches past its own limit. Its number is at most one in `max_keys` of the readings, and no more than any row's `counted + max_missed`.
- The rows of `busiest`, and of both lists of `over`, go from the highest `counted + max_missed` to the lowest, with ties in key order and no key twice.
- No key's histogram is empty, and a tracker's `percentile`, `busiest` and `over` always end and never panic.
- A duplicate has the same histograms, room and key length as its original, and all of these rules hold of it too.
- A merged tracker has the readings of both, each once. A merge is refused exactly when the edges, the room or the key length differ, or the total wouldn't fit an Int, and then nothing changes.

For any bytes, even forged ones:
- `Tracker.load` always ends and never panics, and the same goes for `percentile`, `busiest` and `over` on what it returns.
- `add` always ends and never panics, on any tracker, whatever was loaded or merged. It either raises `count` by one, or fails and changes nothing. It fails exactly when the key is too long or `count` is the largest Int, and with `KeyTooLong` exactly when the key is too long.
- A loaded tracker fits the budget that `load` was given, going by `budget_for`. Its `count` is that of its histograms and its remainder together.
- Take any bytes that load, and cut them short, add more at the end or change any one byte. Loading them then fails with `BadBytes`.

For any budget and buckets:
- A tracker has room for as many keys as `budget_for` says its budget pays for, and is refused only if that's none. It never has more histograms (spare ones included), longer keys or more tallies than were paid for, and every histogram has the caller's buckets. That `budget_for` covers their real size is only tested.
- `Buckets.of` and `with_edge` give exactly the edges that were asked for. Growing buckets run from `from` to `to`, and none is more than `percent` wide.

Where the proofs stop:
- Only `load`, `add`, `percentile`, `busiest` and `over` are proved never to panic. For the other calls, the rules hold whenever they return. Overflow is checked at run time, and panics: it takes a budget or key length far beyond any machine's memory. `Buckets.growing` checks that `0 <= from <= to` and `percent >= 0`, and panics if not.
- A budget that's more than the machine can give ends the program with an out-of-memory error, and not with a failure that you can catch.
- The proofs assume that Stet's libraries work as documented, and that memory doesn't run out.

## What's only tested
- That a loaded tracker's answers are true, and those of any tracker that takes one in. Bytes don't hold the readings, so the proofs about them stop there. The tests check that saved bytes load, and that the loaded tracker gives the same answers as its original, saves to the same bytes, and carries on alike through more readings and merges. [test/servers.stet](test/servers.stet) checks every key's range after seven servers' two million readings are saved, loaded and merged.
- That a merge gives exactly the counts and ranges described above, and the same answers whichever tracker takes in the other, and that an empty tracker changes no answer. The first is checked against a plain model. So is which keys keep their histograms.
- That merging doesn't panic, that a `Mismatch` names the right differences, and that `TooLargeToLoad` comes only when the budget is too small, with the least that would do.
- That the tracker's real memory is within its budget. The sizes of its parts were measured on a 64-bit native build, and a new toolchain could shift them.
  - The tests count the bytes that a tracker asks the heap for, as it fills and as its keys are replaced. A duplicate that fills up has to ask for no more than a new tracker does.
  - [test/memory.sh](test/memory.sh) checks the process's peak for about 200 layouts while their keys are replaced, in programs with tasks and without. Small trackers are measured many at a time, since the allocator's own pages would blur just one.
  - It does the same for trackers that are loaded and merged. The tests also count what `merge`, `save` and `load` ask the heap for while they run.
  - [test/replacing.sh](test/replacing.sh) checks the peak while trackers are replaced one at a time, kept for "the last hour" or taken in by a collector, for 60 drawn trials with tasks and without. Only this check gets the 2,097,152 bytes. Give it a number to draw more.
  - [test/million.stet](test/million.stet) checks it over ten million readings from a million keys.
- That a tally's slowest is exactly as described above, and that missed readings widen a range no more than `max_missed` readings could, if each was at one end of the span that they're taken to lie in. The proofs would allow a lower bottom, and a top as high as any reading of a key with the same tally.
- That making one key's reading slower never raises the top of the range of a key with another tally, and that adding other keys' readings doesn't change a key's range while it keeps its histogram.
- That keys are spread well over the tallies, and that `possibly` stays short. On two million readings with a thousand timeouts, [test/timeouts.stet](test/timeouts.stet) finds 32 of 506 keys in it with a budget of 1 MB, and 65 of 5,079 with 10 MB.
- That the remainder's span is no wider than its readings.
- Exactly when a key is promoted, and which key is demoted for it.
- That the same readings give the same answers, and that a duplicate carries on as its original would.
- That own limits which equal the usual one change no answer, and that asking leaves the saved bytes as they were.
- That `busiest` and `over` take memory only for the rows that they return.
- Which settings lose keys after an upgrade, and how many, and the figures for many merges.
- The defaults of 64 bytes and 10 percent, and the answers in the examples above.
