#!/bin/sh
# Trains at full size on strips with cosmic-ray hits. That's too slow without an optimized build.
set -e

work=$(mktemp -d)
trap 'rm -rf "$work"' EXIT

stet build demo/hits.stet -o "$work/hits"
"$work/hits"
