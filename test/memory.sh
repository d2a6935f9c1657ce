#!/bin/sh
# Measures trackers in an optimized build, whose allocator isn't that of a script's own build.
set -eu

stet build test/memory/fine_buckets.stet -o tmp/fine_buckets
tmp/fine_buckets
