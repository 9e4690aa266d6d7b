#!/bin/sh
# Runs the demo and the largest studies as built programs.
set -e
work=$(mktemp -d)
trap 'rm -rf "$work"' EXIT

stet build demo/main.stet -o "$work/demo"
"$work/demo" > "$work/demo.txt"
grep -q '^   67  *54 s -> 65  *AVOID -> 61  *AVOID -> 56  *AVOID -> 48$' "$work/demo.txt"

# With periods within 5% and tensions within 10%, it has to take under ten seconds.
timeout 10 "$work/demo" rough > "$work/rough.txt"
grep -q '^   67  *47 s -> 59  *AVOID -> 56  *AVOID -> 51  *AVOID -> none$' "$work/rough.txt"

# The totals are the same on any number of cores, and with either width of vector. bench/totals.txt
# is from a version that ran every trial for the whole hour.
stet build bench/main.stet -o "$work/wide"
stet build bench/main.stet --no-avx512 -o "$work/narrow"
STET_CORES=1 "$work/wide" > "$work/wide.txt"
"$work/narrow" > "$work/narrow.txt"
cmp "$work/wide.txt" bench/totals.txt
cmp "$work/narrow.txt" bench/totals.txt
