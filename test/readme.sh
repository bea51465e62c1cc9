#!/bin/sh
# Runs the session in README.md as it's written, and compares all that it prints.
set -e

sed -n '/^```console$/,/^```$/p' "$(dirname "$0")/../README.md" | grep -v '^```' > expected
test -s expected

gloss() { "$PROGRAM" "$@"; }

grep '^\$ ' expected | while IFS= read -r line; do
  printf '%s\n' "$line"
  eval "${line#??}" < /dev/null
done > actual

diff expected actual
