#!/bin/sh
# Runs one pass of bench/records.stet in real vector instructions, with and without AVX-512.
# The expected state is what the emulator gave before it was tuned.
set -e
mkdir -p tmp
for option in "" --no-avx512; do
  stet build bench/records.stet $option -o tmp/records
  tmp/records 1 | diff - test/records.expected
done
