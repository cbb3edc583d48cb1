#!/bin/sh
# Builds bench/largest.stet with optimization, as a user's program would be, and runs it.
# It needs a little over 4 GiB of memory.
set -e
mkdir -p tmp
stet build bench/largest.stet -o tmp/largest
tmp/largest
