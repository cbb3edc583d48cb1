#!/bin/sh
# Checks that README.md's examples are those in demo/, which the tests run.
set -e

check() {
  sed -n "/^$1/,"'/^```$/p' README.md |
    sed '1,/^```stet$/d; $d; s|^import local/|import |' |
    diff - "$2"
}

check '## Running a program' demo/first.stet
check '### A pager' demo/pager.stet
check '### A saver' demo/saving.stet
