#!/bin/sh
# Runs the worked cases that are too slow for a test.
set -e
work=$(mktemp -d)
trap 'rm -rf "$work"' EXIT

stet build cases/main.stet -o "$work/cases"
"$work/cases"
