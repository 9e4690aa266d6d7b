#!/bin/sh
# Checks the same as margin.sh, on heavy ropes that ring in step with the sway.
exec sh test/margin.sh heavy
