#!/bin/sh
# Runs each job in costs/ in a process of its own, so that it can tell its peak memory. A job
# checks its own answers and limits, and `timeout` only cuts short one that's far over them.
set -eu

folder=$(mktemp -d)
trap 'rm -rf "$folder"' EXIT
stet build costs/main.stet -o "$folder/costs"

status=0
for job in $("$folder/costs"); do
  timeout 40 "$folder/costs" "$job" || { echo "$job failed" >&2; status=1; }
done

exit "$status"
