#!/bin/sh
# All of 200,000 plain decays have to get their areas.
set -e

folder=$(mktemp -d)
trap 'rm -rf "$folder"' EXIT

stet build tests/fine_sweeps/main.stet -o "$folder/sweeps"
"$folder/sweeps"
