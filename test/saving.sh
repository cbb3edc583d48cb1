#!/bin/sh
# Builds bench/saving.stet with optimization, as a user's program would be, and runs it.
set -e
mkdir -p tmp
stet build bench/saving.stet -o tmp/saving
tmp/saving
