#!/bin/sh
# Checks that no car is left waiting while a nearly continuous rope reaches its shaft. It takes too
# many steps for a test that isn't optimized. Other scripts pass their names, to draw other ropes.
set -e
work=$(mktemp -d)
trap 'rm -rf "$work"' EXIT

stet build margin/main.stet -o "$work/margin"
"$work/margin" 1 "${1:-margin}"
