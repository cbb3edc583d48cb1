#!/bin/sh
# Builds bench/sleeping.stet with optimization, as a user's program would be, and runs it.
set -e
mkdir -p tmp
stet build bench/sleeping.stet -o tmp/sleeping
tmp/sleeping
