#!/bin/sh
# Takes all of a suite's measurements in optimized builds, four at a time, and prints those that
# fail. The arguments are the suite and, if it draws trials, how many.
set -eu

# Suites run side by side, so each has its own builds.
folder="tmp/measure-$1"
mkdir -p "$folder"
: > "$folder/commands"
for allocator in with_tasks without_tasks; do
  program="$folder/$allocator"
  stet build "measure/$allocator.stet" -o "$program"
  "$program" list "$@" > "$folder/arguments"
  sed "s|^|$program |" "$folder/arguments" >> "$folder/commands"
done

test -s "$folder/commands"
xargs -P 4 -L 1 sh -c 'report=$("$@") || { echo "FAILED: $*: $report"; exit 1; }' sh \
  < "$folder/commands"
