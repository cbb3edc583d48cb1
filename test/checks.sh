#!/bin/sh
# Runs the checks that take a few seconds each.
exec checks/run.sh largest paging saving sleeping
