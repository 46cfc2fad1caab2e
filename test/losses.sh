#!/bin/sh
# Salvages full-size flights with damaged or abandoned frames, and times salvage on noise and on
# runs of one byte.
set -e

work=$(mktemp -d)
trap 'rm -rf "$work"' EXIT

stet build demo/losses.stet -o "$work/losses"
"$work/losses"
