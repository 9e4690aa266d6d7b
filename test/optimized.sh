#!/bin/sh
# Runs the tests again on this processor's real vector instructions, which they don't otherwise use.
set -e
stet test --optimized
