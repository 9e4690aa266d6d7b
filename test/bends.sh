#!/bin/sh
# Checks the same as margin.sh, on ropes whose shafts bend sharply.
exec sh test/margin.sh bends
