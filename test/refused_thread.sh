#!/bin/sh
# Each thread needs two file descriptors, so with few of those the system really refuses one. The
# program has to say so and end, with the threads that it did start.
set -eu
folder=$(mktemp -d)
trap 'rm -r "$folder"' EXIT
stet build bench/simulation/main.stet --dev -o "$folder/simulation"

status=0
(ulimit -n 64 && timeout 60 "$folder/simulation" 0 256) 2>"$folder/log" || status=$?
cat "$folder/log"
[ "$status" = 1 ]
grep -q "the system refused a thread for the team" "$folder/log"
