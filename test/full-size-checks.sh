#!/bin/sh
# Runs each check in full_size/, side by side. They're too slow without an optimized build.
set -e

work=$(mktemp -d)
trap 'rm -rf "$work"' EXIT

checks=$(basename -s .stet full_size/check_*.stet)
for check in $checks; do
  stet build "full_size/$check.stet" -o "$work/$check"
done

running=""
for check in $checks; do
  "$work/$check" || { echo "$check failed."; exit 1; } &
  running="$running $!"
done

status=0
for process in $running; do
  wait "$process" || status=1
done

exit $status
