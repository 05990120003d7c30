#!/bin/sh
# Output that can't be written.
. "$(dirname "$0")/helpers.sh"

# A lost summary isn't a success, even if every bundle is complete.
if test -w /dev/full; then
  script notice 'echo MIT'
  one_bundle 1 '"notice"'
  code=0
  "$PROGRAM" m.json --out out --timeout 30s > /dev/full 2> log || code=$?
  test "$code" = 3
fi
