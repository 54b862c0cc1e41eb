#!/bin/sh
# Tries the built program, $PROGRAM, in an empty folder.
set -eu

echo menu | "$PROGRAM" > out
grep -q 'winter squash' out
