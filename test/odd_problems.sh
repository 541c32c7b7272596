#!/bin/sh
# The tests run vector code a lane at a time. This compares the real instructions, at both widths,
# with plain runs of about 160,000 odd problems.
set -e

folder=$(mktemp -d)
trap 'rm -rf "$folder"' EXIT

stet build tests/built/main.stet -o "$folder/widest"
stet build tests/built/main.stet --no-avx512 -o "$folder/narrower"

# Each mostly uses one core, so they run side by side.
status=0
"$folder/widest" 0 70 &
"$folder/narrower" 70 70 || status=$?
wait $!
exit $status
