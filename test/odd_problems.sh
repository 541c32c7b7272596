#!/bin/sh
# The tests run vector code a lane at a time. This compares the real instructions, at both widths,
# with plain runs of about 160,000 odd problems.
set -e

folder=$(mktemp -d)
trap 'rm -rf "$folder"' EXIT

stet build tests/built/main.stet -o "$folder/widest"
"$folder/widest" 0 70

stet build tests/built/main.stet --no-avx512 -o "$folder/narrower"
"$folder/narrower" 70 70
