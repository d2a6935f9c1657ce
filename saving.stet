// Turns a tracker into bytes, and back. The body of the envelope has the tracker's limits, its
// edges, the remainder, the tallies, and then each key with its summary.

part of busykeys

pub data TooLargeToLoad { budget_bytes: Int, needed_bytes: Int }

TooLargeToLoad is Shown {
  fn text(self) -> Text {
    "budget_bytes is {@budget_bytes}, but the saved tracker needs {@needed_bytes}"
  }
}

// Returns bytes from which `Tracker.load` makes this tracker again, in any process.
pub fn Tracker.save(self) -> List<u8> { envelope.seal((edit writer) => @write(edit writer)) }

// The count and the bar follow from what's written, and a sweep can always start again.
fn Tracker.write(self, edit writer: Writer) {
  writer.put_int(@max_keys)
  writer.put_int(@max_key_bytes)
  writer.put_int(@remainder.buckets.edges.size)
  @remainder.buckets.write_edges(edit writer)
  @remainder.write(edit writer)
  @tallies.write(edit writer)

  // The keys keep their order, which settles ties when one is demoted.
  writer.put_int(@summaries.size)
  for key, summary in @summaries {
    writer.put_text(key)
    summary.write(edit writer)
  }
}

// Makes a saved tracker again. It has the room that it was saved with, however large the budget,
// and takes no memory unless that fits.
pub fn Tracker.load(bytes: [u8], budget_bytes: Int) -> Tracker fails BadBytes | TooLargeToLoad {
  claim never panics
  claim terminates
  claim if not envelope.is_sealed(bytes) { fails BadBytes }
  claim if fails TooLargeToLoad(refusal) { refusal.needed_bytes > budget_bytes }
  claim if succeeds {
    budget_for(result.max_keys, result.remainder.buckets, result.max_key_bytes) <= budget_bytes
  }

  var reader = envelope.open(bytes)

  // Each tally and each edge takes at least a byte, so a few bytes can't ask for many of them.
  max_keys = reader.int_within(1, reader.rest.size / budget.tallies_per_key)
  max_key_bytes = Size.of(reader.int()) else fail BadBytes.damaged
  edges = reader.int_within(0, reader.rest.size)
  needed_bytes = budget.checked_bytes_for(max_keys, edges, max_key_bytes) else fail BadBytes.damaged
  if needed_bytes > budget_bytes { fail TooLargeToLoad { budget_bytes, needed_bytes } }

  buckets = Buckets.read_edges(edit reader, edges)
  tracker = Tracker.read(edit reader, max_keys, buckets, max_key_bytes)
  if not reader.rest.is_empty() { fail BadBytes.damaged }
  tracker
}

// Reads what follows the edges. It refuses numbers that don't agree as every real tracker's do,
// since the queries rely on that.
fn Tracker.read(
  edit reader: Reader,
  max_keys: Size,
  buckets: Buckets,
  max_key_bytes: Size,
) -> Tracker fails BadBytes {
  require 1 <= max_keys <= Size.largest() / budget.tallies_per_key
  claim if succeeds {
    result.max_keys == max_keys
      and result.max_key_bytes == max_key_bytes
      and identical(result.remainder.buckets, buckets)
  }

  remainder = Histogram.read(edit reader, buckets)
  tallies = Tallies.read(edit reader, max_keys * budget.tallies_per_key, remainder.extremes())
  bar = tallies.highest_count()

  var summaries = map_with_room(max_keys)
  var count = remainder.count, possible = 0, most_missed = 0
  for _ in 0..reader.int_within(0, max_keys) {
    invariant every _, summary in summaries { summary.max_missed <= most_missed }
    invariant count >= 0 and possible >= 0
    invariant possible
      == summaries.values().sum(summary => summary.histogram.count + summary.max_missed)

    key = copy_with_room(reader.text(max_key_bytes), max_key_bytes)
    summary = Summary.read(edit reader, buckets)
    if summaries.has(key) or summary.histogram.count == 0 or summary.max_readings() < bar {
      fail :damaged
    }

    count = count.checked_add(summary.histogram.count) else fail :damaged
    possible = possible.checked_add(summary.max_readings()) else fail :damaged
    most_missed = max(most_missed, summary.max_missed)
    summaries.put(key, summary)
  }

  if i128(max_keys - summaries.size) * bar > count - possible { fail :damaged }
  if i128(most_missed) * max_keys > count { fail :damaged }
  Tracker {
    max_keys,
    max_key_bytes,
    summaries,
    remainder,
    count,
    has_history: proof_only(false),
    tallies,
    bar,
  }
}
