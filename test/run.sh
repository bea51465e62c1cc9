#!/bin/sh
# Runs the built program, $PROGRAM, in an empty folder.
set -eu

echo 'Em wokim gaden.' | "$PROGRAM" add garden -
"$PROGRAM" texts | grep -q '^garden '
"$PROGRAM" --help | grep -q usage
