#!/bin/sh
# Checks the same as margin.sh, at the worst period and tension in a rope's ranges.
exec sh test/margin.sh ranges
