#!/bin/sh
# Sweeps of 200,000 problems have to give the same answers on one core and on all of them.
set -e

folder=$(mktemp -d)
trap 'rm -rf "$folder"' EXIT

stet build bench/sweeps/main.stet -o "$folder/sweeps"
"$folder/sweeps" one 200000 1 >"$folder/one"
"$folder/sweeps" all 200000 1 >"$folder/all"
cmp "$folder/one" "$folder/all"
grep -q '^jump: Reading { converged: 200000,' "$folder/one"
