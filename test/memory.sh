#!/bin/sh
# Measures trackers in optimized builds. A program gets one allocator if it runs tasks and another
# if it doesn't, and they round differently, so every layout is measured with both.
set -eu

for program in copied fine_buckets large_histograms plain with_tasks; do
  stet build "measure/$program.stet" -o "tmp/$program"
done

measure_layouts() {
  status=0
  count=$("tmp/$1")
  for at in $(seq 0 $((count - 1))); do
    report=$("tmp/$1" "$2" "$at") || { echo "FAILED in $1: $report"; status=1; }
  done
  return "$status"
}

failed=0
jobs=""
for program in plain with_tasks; do
  for kind in new merged; do
    measure_layouts "$program" "$kind" &
    jobs="$jobs $!"
  done
done
for job in $jobs; do wait "$job" || failed=1; done
tmp/copied || failed=1
tmp/fine_buckets || failed=1
tmp/large_histograms || failed=1
exit "$failed"
