#!/bin/sh
# Checks the same as ranges.sh, with any load from the lightest listed to the heaviest.
exec sh test/margin.sh loads
