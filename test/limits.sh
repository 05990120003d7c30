#!/bin/sh
# Real scripts are held to --jobs and --timeout.
. "$(dirname "$0")/helpers.sh"

# Each script stays until three have started, so that a slow machine reaches the limit too.
script counted \
  'echo 1 >> changes' \
  'until test "$(wc -l < changes)" -ge 3; do sleep 0.05; done' \
  'sleep 0.3' \
  'echo notice' \
  'echo -1 >> changes'
one_bundle 9 '"counted"'
expect_exit 0 --timeout 30s --jobs 3
test "$(awk '{ running += $1; if (running > most) most = running } END { print most }' changes)" = 3

# Each of these two waits for the other, and fails if it's run twice. The spare one isn't run.
script meet 'mkdir "$1" || exit 7' 'until test -d "$2"; do sleep 0.05; done' 'echo notice'
manifest '
  "icons": {"script": "meet", "args": ["icons", "zlib"]},
  "zlib": {"script": "meet", "args": ["zlib", "icons"]},
  "spare": "/bin/false"
' '"desktop": ["icons", "zlib"], "server": ["zlib", "icons"], "mobile": ["zlib"]'
expect_run 0 --timeout 5s --jobs 2 <<END
Complete bundles: 3 of 3
  desktop: complete
  server: complete
  mobile: complete
Failed extractors: 0 of 2
END

script late 'sleep 6' 'touch overran' 'echo notice'
manifest '"late": "late"' '"x": ["late"]'
expect_exit 1 --timeout 1s
test ! -e overran
grep -qx '  late: hung, and was stopped at the time limit' summary
