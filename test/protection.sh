#!/bin/sh
# Builds bench/protection.stet with optimization, as a user's program would be, and runs it.
set -e
mkdir -p tmp
stet build bench/protection.stet -o tmp/protection
tmp/protection
