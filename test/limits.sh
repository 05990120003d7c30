#!/bin/sh
# Real scripts are held to --jobs and --timeout.
. "$(dirname "$0")/helpers.sh"

# Each script stays until three have started, so that a slow machine reaches the limit too.
script counted \
  'echo 1 >> changes' \
  'until test "$(wc -l < changes)" -ge 3; do sleep 0.05; done' \
  'sleep 0.3' \
  'echo notice' \
  'echo -1 >> changes'
one_bundle 9 '"counted"'
expect_exit 0 --timeout 30s --jobs 3
test "$(awk '{ running += $1; if (running > most) most = running } END { print most }' changes)" = 3

script late 'sleep 6' 'touch overran' 'echo notice'
manifest '"late": "late"' '"x": ["late"]'
expect_exit 1 --timeout 1s
test ! -e overran
grep -qx '  late: hung, and was stopped at the time limit' summary
