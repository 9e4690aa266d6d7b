#!/bin/sh
# Runs the demo and the largest studies on real vector instructions, which the other tests don't use.
set -e
work=$(mktemp -d)
trap 'rm -rf "$work"' EXIT

stet build demo/main.stet -o "$work/demo"
"$work/demo" > "$work/demo.txt"
grep -q '^   67  *56 s -> 65  *AVOID -> 62  *AVOID -> 57  *AVOID -> 50$' "$work/demo.txt"

# The totals are the same on any number of cores, and with either width of vector.
stet build bench/main.stet -o "$work/wide"
stet build bench/main.stet --no-avx512 -o "$work/narrow"
STET_CORES=1 "$work/wide" > "$work/wide.txt"
"$work/narrow" > "$work/narrow.txt"
cat "$work/wide.txt"
cmp "$work/wide.txt" "$work/narrow.txt"
