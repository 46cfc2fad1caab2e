#!/bin/sh
# Flies 512 frames of 200 bands through the optimized vector code, with and without AVX-512. The
# demo fails unless every sample is restored.
set -e

work=$(mktemp -d)
trap 'rm -rf "$work"' EXIT

for option in "" --no-avx512; do
  stet build demo/main.stet $option -o "$work/demo"
  "$work/demo" 512 4 > "$work/printed"
  cat "$work/printed"
  grep -q "holds 4 lines" "$work/printed"
  grep -q "They take 5.87 bits each" "$work/printed"
  grep -q "Every sample is exact" "$work/printed"

  "$work/demo" 512 4 32 > "$work/printed"
  cat "$work/printed"
  grep -q "holds 4 lines" "$work/printed"
  grep -q "They take 5.78 bits each" "$work/printed"
  grep -q "Every sample is exact" "$work/printed"
done
