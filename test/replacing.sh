#!/bin/sh
# Trackers that a program keeps replacing have to stay within their budgets. The argument, if any,
# is how many trials to draw. See measure/README.md.
exec sh measure/run.sh replacing "$@"
