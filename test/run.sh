#!/bin/sh
# Tests the built program, $PROGRAM. It runs in an empty folder.
set -eu

echo '0 10 5' | "$PROGRAM" - /dev/null | grep -q 'measured_pc=50'
