# busykeys
This package gives separate percentiles for the busiest keys in a stream, under one memory budget. Use it to find which large customers are getting slow responses, when there are too many customers to keep a histogram for each.

You give a *tracker* readings, each of which is a key and a value, such as a customer and a response time. The busiest keys get their own histograms, and all other readings go into one shared histogram, called the *remainder*. A key may have had readings before it got its histogram, so the tracker records how many it may have *missed*, and answers with a range. It makes three promises:

1. **Every reading is counted exactly once,** in its key's histogram or in the remainder.
2. **A key's true percentile always lies in its reported range,** whatever its missed readings were.
3. **A key is called certainly over a limit only when that whole range is over it.**

All three are [proved](#whats-proved) for any readings and merges. That they survive saving and loading is [only tested](#whats-only-tested).

## Finding slow customers
Add the package to a Stet program with `stet add PATH_TO_THIS_FOLDER local/busykeys`. It uses no files, clock or network.

```stet
import local/busykeys { Buckets, Tracker }

fn main() {
  // Buckets 10% wide from 1 ms to a minute, with an edge at the limit that we'll ask about.
  buckets = Buckets.growing(from: 1, to: 60_000).with_edge(500)
  var tracker = Tracker.new(budget_bytes: 1_000_000, buckets)

  for ms in 1..=1000 {
    tracker.add("acme", ms)
    tracker.add("globex", ms / 10)
  }

  if tracker.percentile("globex", 99.5) is some(range) { Console.print("globex: {range} ms") }

  over = tracker.over(99, limit: 500)
  for row in over.certainly { Console.print("{row.key} is slow: {row.range} ms") }
  for row in over.possibly { Console.print("{row.key} may be slow: {row.range} ms") }
  if over.others is :possibly_over(most) {
    Console.print("So may others, with up to {most} requests each")
  }
}
```
```text
globex: 93 to 100 ms
acme is slow: 962 to 1000 ms
```

[demo/main.stet](demo/main.stet) does the same for a million customers in 500 KB. Build it with `stet build demo/main.stet -o tmp/demo`, and run `tmp/demo`.

## Reading the answers
A percentile runs from 0 to 100, with up to four decimal places. It means the smallest reading that at least that share of the key's readings are at or below. A value that equals a limit isn't over it.

The tracker also keeps *tallies*, 32 for each key that it has room for. A key's hash picks its tally, so many keys share one. A tally holds the most readings that any of its keys without a histogram may have had, and the slowest reading that the remainder has taken from its keys. A key gets a histogram when its tally overtakes the quietest key that has one, and that key's histogram goes into the remainder.

- **A key without a histogram** gets a range from the remainder's smallest reading to its tally's slowest. So may a key that was never seen. Such keys are never listed, and `others` says whether any may be over. One reading over the limit in the remainder is enough for that.
- **Ranges narrow as a key stays busy.** The top of a p99 range stays as high as the missed readings could have been until the key has about 100 counted readings for each missed one. The bottom rises much sooner, so a slow key is soon `certainly` over.
- **A fast key may be `possibly` over for a while,** if it got its histogram when its tally already had another key's slow reading. A larger budget has more tallies, and so less of this doubt.
- **Nothing ages.** Answers cover every reading that the tracker has counted or taken in.

## A customer with its own limit
Give `over` a map of the keys that were promised something else. A key's own limit replaces the usual one, whether it's higher or lower, and only for that question.

```stet
import local/busykeys { Buckets, Tracker }

fn main() {
  buckets = Buckets.growing(from: 1, to: 60_000).with_edge(500).with_edge(50).with_edge(2000)
  var tracker = Tracker.new(budget_bytes: 1_000_000, buckets)
  for ms in 1..=1000 {
    tracker.add("acme", ms)
    tracker.add("globex", ms / 10)
  }

  // Acme only runs slow exports, and Globex pays for 50 ms.
  own_limits = Map<Text, Int>.of_pairs([("acme", 2000), ("globex", 50)])
  over = tracker.over(99, limit: 500, own_limits)
  for row in over.certainly { Console.print("{row.key} is slow: {row.range} ms") }
}
```
```text
globex is slow: 93 to 100 ms
```

If a key without a histogram has a range that reaches past its own limit, `others` is possibly over, even if that key was never seen. A higher own limit never clears `others`, since the remainder doesn't say whose readings were slow.

## One answer for many servers
Percentiles can't be averaged, but trackers can be merged. Each server saves its tracker as bytes, and one program loads and merges them. Storing and sending the bytes is up to you.

```stet
import local/busykeys { Buckets, Tracker }

const budget_bytes = 1_000_000

// Each server does this, with the same budget and buckets.
fn serve(slowest_ms: Int) -> List<u8> {
  var tracker = Tracker.new(budget_bytes, Buckets.growing(from: 1, to: 60_000).with_edge(500))
  for ms in 1..=slowest_ms { tracker.add("acme", ms) }
  tracker.save()
}

fn main() {
  (east, west) = (serve(slowest_ms: 1000), serve(slowest_ms: 400))

  var service = Tracker.load(east, budget_bytes)
  service.merge(Tracker.load(west, budget_bytes))
  for row in service.busiest(50) {
    Console.print("{row.key}: {row.range} ms over {row.counted} requests")
  }
}
```
```text
acme: 333 to 366 ms over 1400 requests
```

Merging also makes "the last hour": keep twelve five-minute trackers, and have a new one take them all in.

Each merge adds doubt. On the two million readings of [test/traffic.stet](test/traffic.stet), one tracker of 1 MB has 32 keys possibly over. Cut in order into 12 parts and merged one by one, they give 61, and in 100 parts, 112.

The bytes have a checksum, which catches accidents but not forgery. Forged bytes can give wrong answers, or a count so high that further readings are refused, so only load bytes from servers that you trust.

## Sizing a server
- **A key costs about 2 KB** with the buckets above, so 1 MB has room for 506 keys. Each key takes `max_key_bytes`, however short it is. Any key with more than one in `max_keys` of the readings has a histogram.
- **Allow a budget for each tracker that's alive at once,** including duplicates, and one more during a merge or a load. Trackers that have been dropped take nothing more.
- **Allow 2,097,152 bytes on top,** once for the whole process, since a process gets memory in large steps.
- **The budget has to be memory that you really have,** since part of it is allocated at once. It doesn't cover returned rows, saved bytes, or memory that your own code used and freed. A full tracker of 1 MB saves to about 66 KB, and saving takes just those bytes.
- **Adding a reading took about 50 ns** with a budget of 1 MB, and 200 ns with 100 MB. Now and then one call looks through all the tracked keys or, if keys or histograms take over 2 KB each, takes the memory for the next 64.
- **Merging takes time by the budget,** however few readings there are. With 100 MB it took about 0.1 s, and saving and loading took less.

## Calls
A call that fails changes nothing. [NOTES.md](NOTES.md) has the finer rules.

| Call | What it does |
|-|-|
| `Buckets.growing(from, to, percent = 10)` | Makes buckets that are each at most `percent` wide. Values outside that span still count, less exactly. |
| `Buckets.of(edges)`, `buckets.with_edge(edge)` | Makes buckets from your own edges, or adds one. An edge is the largest value of its bucket. |
| `Tracker.new(budget_bytes, buckets, max_key_bytes = 64)` | Makes a tracker with room for `max_keys` histograms. It fails with `BudgetTooSmall` if not even one fits. |
| `budget_for(keys, buckets, max_key_bytes = 64)` | Returns the budget that has room for this many keys. |
| `tracker.add(key, value)` | Counts a reading. A key is text and a value is any Int. It fails with `KeyTooLong` if the key is over `max_key_bytes`, or else with `TooManyReadings` if `count` is already the largest Int. |
| `tracker.percentile(key, percentile)` | Returns a `Range { low, high }`, or none if the key certainly has no readings. |
| `tracker.busiest(percentile)` | Returns a `Row { key, range, counted, max_missed }` for each key that has a histogram. The highest `counted + max_missed` comes first, and ties are in key order. |
| `tracker.over(percentile, limit, own_limits = Map())` | Returns the rows that are `certainly` and `possibly` over their limit, in that same order. `others` says whether keys without a histogram may be over too, and the most readings that any of those has. |
| `tracker.duplicate()` | Returns a separate tracker in the same state. A tracker can't be copied in any other way. |
| `tracker.merge(other)` | Takes in all of `other`'s readings, and leaves `other` as it was. One that's taken in twice counts twice. It fails with `Mismatch`, which lists the `differences`, unless both have the same edges, `max_keys` and `max_key_bytes`, or else with `TooManyReadings` if the total wouldn't fit an Int. |
| `tracker.save()` | Returns the tracker as bytes, which carry a version. |
| `Tracker.load(bytes, budget_bytes)` | Makes the saved tracker again, with the room that it had. It fails with `BadBytes`, which is `not_a_tracker`, `unknown_version` or `damaged`. If the tracker doesn't fit the budget, it fails with `TooLargeToLoad`, which has the `needed_bytes`, before it takes any memory. |
| `tracker.count`, `tracker.summaries`, `tracker.remainder` | Give the number of readings, each busy key's `histogram` and `max_missed`, and the shared histogram. A histogram has `count`, `counts`, `extremes()` and `percentile(percentile)`, which all leave out a key's missed readings. |

## Upgrading
Skip this if you're new to the package. Earlier releases charged too little for large histograms and keys, so the same budget may now hold fewer keys. Only these settings are affected:

| Edges | or `max_key_bytes` | Keys lost |
|-|-|-|
| 512 to 2,047 | 4,097 to 16,384 | Up to about 6% |
| Some from 2,048 up | Some above 16,384 | Up to about 8% |

Keys come whole, so a small budget can lose one more. Trackers only merge if they have the same room. So if an older server's bytes fail to load with `TooLargeToLoad`, its `needed_bytes` is your new budget. Give that to each server as you upgrade it, with the same buckets and key length, and leave the others on their old budget.

```stet
import local/busykeys { Buckets, TooLargeToLoad, Tracker, budget_for }

fn main() {
  buckets = Buckets.of(List.filled_by(1536, edge => edge))

  // This stands in for an older server, on which 1,000,000 bytes had room for 59 keys.
  var older = Tracker.new(budget_for(59, buckets), buckets)
  older.add("acme", 10)
  bytes = older.save()

  var budget_bytes = 1_000_000
  loaded = Tracker.load(bytes, budget_bytes) catch TooLargeToLoad(refusal) {
    budget_bytes = refusal.needed_bytes
    Tracker.load(bytes, budget_bytes)
  }

  var service = Tracker.new(budget_bytes, buckets, loaded.max_key_bytes)
  service.merge(loaded)
  Console.print("{service.max_keys} keys now take {budget_bytes} bytes")
}
```
```text
59 keys now take 1057302 bytes
```

In some earlier releases, `add` could only fail with `KeyTooLong`. A function of yours that lists `fails KeyTooLong` has to list `TooManyReadings` too.

## What's proved
The three promises hold for any readings and merges, so long as none of the trackers came from `Tracker.load`. The first holds in each bucket too, and the second for keys without a histogram too. On the same terms:
- **No slow key is passed off as fine.** A key whose true percentile is over its limit is listed. If it has no histogram, `others` is possibly over, with a number that's at least the key's readings.
- **The lists are exact.** A key with a histogram is certainly over exactly when its whole range is over its limit, and possibly over exactly when only part is. Rows come in the order given above, with no key twice.
- **Busy keys are tracked.** A key with more than one in `max_keys` of the readings has a histogram. No `max_missed`, and no number in `others`, is above that share. A row's key has had at least `counted` readings, and at most `max_missed` more.
- **Doubt has a cause.** The top of a key's range is never above the slowest reading of the keys that share its tally. A row that missed nothing has a range within one bucket. `others` is possibly over exactly when the remainder has a reading over the usual limit, or a key without a histogram has a range that reaches past its own limit.
- **A merge has the readings of both trackers,** and is refused exactly when the table above says. A duplicate has its original's histograms, and keeps all of these rules.

For any bytes, even forged ones:
- `load`, `add`, `percentile`, `busiest` and `over` always end and never panic.
- `add` raises `count` by one, or else fails just as the table says and changes nothing.
- A loaded tracker fits the budget that `load` was given, going by `budget_for`.
- If bytes that load are cut short, get more at the end or have any one byte changed, they fail with `BadBytes`.

For any budget and buckets:
- A new tracker has room for as many keys as `budget_for` says that its budget pays for. It never has more histograms, longer keys or more tallies than that room allows.
- `Buckets.of` and `with_edge` give exactly the edges that were asked for. Growing buckets run from `from` to `to`, and none is more than `percent` wide.

### Where the proofs stop
- Bytes don't hold the readings, so nothing is proved about the truth of a loaded tracker's answers, or those of a tracker that takes one in.
- Only the five calls above are proved never to panic. For the others, the rules hold whenever they return. Overflow panics, but it takes a budget or key length far beyond any machine's memory. `Buckets.growing` panics unless `0 <= from <= to` and `percent >= 0`.
- A budget that's more than the machine can give ends the program with an out-of-memory error, and not with a failure that you can catch.
- The proofs assume that Stet's libraries work as documented, and that memory doesn't run out.

## What's only tested
- **Saving and loading.** A loaded tracker gives the same answers as its original, saves to the same bytes, and carries on alike. `TooLargeToLoad` comes only when the budget is too small, with the least that would do.
- **Real memory.** The tests count what each call asks the heap for, and [measure/](measure/README.md) checks a process's peak for about 200 layouts and for trackers that keep being replaced. Sizes were measured on a 64-bit native build, and a new toolchain could shift them.
- **How narrow the ranges are.** The proofs would allow a lower bottom, and a top as high as any reading of a key with the same tally. Tests compare the exact ranges with a slow model, and check that other keys' readings move them only as NOTES.md allows, and that `possibly` stays short.
- **Which keys get histograms, and when.** Tests compare this with a slow model too.
- **The details of a merge.** Its counts and ranges match the model, whichever tracker takes in the other, and an empty tracker changes no answer. It doesn't panic, and a `Mismatch` names the right differences.
- **That answers repeat.** The same readings give the same answers, a duplicate carries on as its original would, and asking changes no saved byte.
- **This page's examples and defaults,** and its figures for room, merges and upgrading. Its times and the 66 KB were only measured.
