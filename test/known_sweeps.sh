#!/bin/sh
# Sweeps of 20,000 waves, gamma curves and bells have to get their areas, at both widths.
set -e

folder=$(mktemp -d)
trap 'rm -rf "$folder"' EXIT

stet build tests/known_sweeps/main.stet -o "$folder/widest"
"$folder/widest"

stet build tests/known_sweeps/main.stet --no-avx512 -o "$folder/narrower"
"$folder/narrower"
