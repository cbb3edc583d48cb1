#!/bin/sh
# This check takes longer than all the others, so it has its own script, which runs beside theirs.
exec checks/run.sh protection
