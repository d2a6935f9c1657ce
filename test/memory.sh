#!/bin/sh
# Trackers of many layouts have to stay within their budgets. See measure/README.md.
exec sh measure/run.sh memory
