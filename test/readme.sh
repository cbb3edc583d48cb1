#!/bin/sh
# Checks that README.md's example of saving is demo/saving.stet, which the tests run.
set -e
sed -n '/^## Saving and restoring/,/^```$/p' README.md |
  sed '1,/^```stet$/d; $d; s|^import local/|import |' |
  diff - demo/saving.stet
