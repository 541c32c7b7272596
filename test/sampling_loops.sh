#!/bin/sh
# Most of a sweep's time goes to the kernel's sampling loop, which holds the caller's formula. An edit
# elsewhere in the kernel can make the compiler lengthen that loop, with no change in any answer. So
# this counts its instructions, which needs no clock.
#
# If a new version of Stet changes the counts, time the programs before you write new ones here.
set -e

if [ "$(uname -m)" != x86_64 ]; then
  echo "skipped, since the counts are for x86-64"
  exit 0
fi

folder=$(mktemp -d)
trap 'rm -rf "$folder"' EXIT

# Takes a count, and then what to build. On average, the program's sampling loops may have 2% more
# instructions than that.
expect_loops() {
  usual=$1
  shift
  stet build "$@" -o "$folder/program"
  stet asm kernel.refine "$folder/program" >"$folder/listing"
  awk -v usual="$usual" -v program="$*" '
    /^ *([a-z_]+\.stet:[0-9]+ |Outside)/ { is_sampling = /for at, node in nodes/; copies = 1 }
    is_sampling && $3 == "copies," { copies = $2 }
    is_sampling && $3 == "instructions," { loops += copies; total += copies * $2 }
    END {
      if (loops == 0) { print program ": found no sampling loop"; exit 1 }
      printf "%s: %.0f instructions a loop, where %d is usual\n", program, total / loops, usual
      exit (total / loops > 1.02 * usual)
    }
  ' "$folder/listing"
}

expect_loops 288 tests/known_sweeps/main.stet
expect_loops 194 bench/sweeps/main.stet
expect_loops 426 bench/sweeps/main.stet --no-avx512
