#!/bin/sh
# A program that would copy a tracker has to be refused.
set -eu

mkdir -p tmp
cat > tmp/misuse.stet <<'END'
import busykeys { Buckets, Tracker }

fn main() {
  var first = Tracker.new(10_000, Buckets.of([]))
  var second = copy first
  first.add("a", 1)
  second.add("b", 2)
}
END

stet check tmp/misuse.stet 2>&1 | grep "misuse.stet:5:.*error.*unique"
