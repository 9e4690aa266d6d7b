#!/bin/sh
# Checks that no car is left waiting while a nearly continuous rope reaches its shaft. It takes too
# many steps for a test that isn't optimized.
set -e
work=$(mktemp -d)
trap 'rm -rf "$work"' EXIT

stet build margin/main.stet -o "$work/margin"
"$work/margin"
