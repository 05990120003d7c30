#!/bin/sh
# Output that can't be written.
. "$(dirname "$0")/helpers.sh"

# A bundle's file that can't be written doesn't hold back the others.
mkdir -p out/desktop.NOTICE.txt
echo x > out/desktop.NOTICE.txt/in-the-way
manifest '"zlib": {"script": "/bin/echo", "args": ["Zlib"]}, "crypto": "/bin/false"' \
  '"desktop": ["zlib"], "server": ["zlib", "crypto"], "mobile": ["zlib"]'
expect_run 3 --timeout 5s <<END
Complete bundles: 1 of 3
  desktop: NOT WRITTEN, it's a folder
  server: INCOMPLETE, missing crypto
  mobile: complete
Failed extractors: 1 of 2
  crypto: crashed with exit code 1
END
expect_notices server Zlib 'MISSING: its script crashed with exit code 1'
expect_notices mobile Zlib

# A lost summary isn't a success, even if every bundle is complete.
if test -w /dev/full; then
  script notice 'echo MIT'
  one_bundle 1 '"notice"'
  code=0
  "$PROGRAM" m.json --out out --timeout 30s > /dev/full 2> log || code=$?
  test "$code" = 3
fi
