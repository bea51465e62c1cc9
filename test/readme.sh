#!/bin/sh
# Runs the examples in README.md in order, as they're written, and compares all that they print.
set -e

sed -n '/^```console$/,/^```$/p' "$(dirname "$0")/../README.md" | grep -v '^```' > expected
test -s expected

gloss() { "$PROGRAM" "$@"; }

grep '^\$ ' expected | while IFS= read -r line; do
  printf '%s\n' "$line"
  eval "${line#??}" < /dev/null
done > actual

diff expected actual
