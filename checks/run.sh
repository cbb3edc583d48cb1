#!/bin/sh
# Builds each named check with optimization, as a user's program would be, and runs it. Start it from
# the project's top, as in `checks/run.sh paging saving`. Some need a little over 4 GiB of memory.
set -e
mkdir -p tmp
for name in "$@"; do
  stet build "checks/$name.stet" -o "tmp/$name"
  "tmp/$name"
done
