#!/bin/sh
# Times salvage under the older plans, on bytes that are slow to search for frames.
set -e

work=$(mktemp -d)
trap 'rm -rf "$work"' EXIT

stet build demo/searches.stet -o "$work/searches"
"$work/searches"
