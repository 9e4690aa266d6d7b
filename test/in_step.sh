#!/bin/sh
# Checks the same as margin.sh, on taut ropes that ring in step with the sway.
exec sh test/margin.sh in_step
