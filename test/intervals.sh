#!/bin/sh
# Checks the sizes that a following plan gives at full size, by day and night and after drift.
set -e

work=$(mktemp -d)
trap 'rm -rf "$work"' EXIT

stet build demo/intervals.stet -o "$work/intervals"
"$work/intervals"
