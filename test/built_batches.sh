#!/bin/sh
# The tests run vector code a lane at a time, on one thread. The built benchmark uses the real
# instructions and all the cores, and fails if any of its answers differs from a plain run's.
set -e

folder=$(mktemp -d)
trap 'rm -rf "$folder"' EXIT

stet build bench/main.stet -o "$folder/widest"
"$folder/widest" 10000

stet build bench/main.stet --no-avx512 -o "$folder/narrower"
"$folder/narrower" 3000
