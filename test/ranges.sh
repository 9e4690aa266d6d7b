#!/bin/sh
# Checks the same as margin.sh, at the worst period and tension in a rope's ranges.
set -e
work=$(mktemp -d)
trap 'rm -rf "$work"' EXIT

stet build margin/ranges.stet -o "$work/ranges"
"$work/ranges" 1 "$@"
