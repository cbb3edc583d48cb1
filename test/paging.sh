#!/bin/sh
# Builds bench/paging.stet with optimization, as a user's program would be, and runs it.
set -e
mkdir -p tmp
stet build bench/paging.stet -o tmp/paging
tmp/paging
