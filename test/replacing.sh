#!/bin/sh
# Measures optimized programs that keep replacing their trackers.
set -eu

stet build measure/replacing_with_tasks.stet -o tmp/replacing_with_tasks

jobs=""
for number in 1 2 3; do
  tmp/replacing_with_tasks "$number" &
  jobs="$jobs $!"
done

failed=0
for job in $jobs; do wait "$job" || failed=1; done
exit "$failed"
