#!/bin/sh
# Measures optimized programs that keep replacing their trackers: three long trials, and drawn
# trials with each allocator. The argument is how many to draw.
set -eu

draws=${1:-60}

for program in replacing_plain replacing_with_tasks; do
  stet build "measure/$program.stet" -o "tmp/$program"
done

# Takes a program, a kind of trial, and the first and last numbers.
measure() {
  status=0
  for number in $(seq "$3" "$4"); do
    report=$("tmp/$1" "$2" "$number") || { echo "FAILED in $1 $2 $number: $report"; status=1; }
  done
  return "$status"
}

measure replacing_with_tasks case 1 2 & jobs=$!
measure replacing_with_tasks case 3 3 & jobs="$jobs $!"
measure replacing_with_tasks drawn 1 "$draws" & jobs="$jobs $!"
measure replacing_plain drawn 1 "$draws" & jobs="$jobs $!"

failed=0
for job in $jobs; do wait "$job" || failed=1; done
exit "$failed"
