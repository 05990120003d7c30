#!/bin/sh
# Many real scripts, and a notice far larger than a pipe.
. "$(dirname "$0")/helpers.sh"

count=2000
script small 'echo notice' 'echo ran >> runs'
script big 'head -c 1000000 /dev/zero >&2' 'seq 3000000'
components=$(numbered "$count" '"small"')

manifest "\"big\": \"big\", $components" \
  "\"forward\": [$(names "$count")], \"backward\": [$(names "$count" -1 1)], \"big\": [\"big\"]"
expect_exit 0 --timeout 60s --jobs 32

test "$(wc -l < runs)" -eq "$count"
seq -f '==== c%g ====' "$count" > expected
grep '^====' out/forward.NOTICE.txt | cmp - expected
grep '^====' out/backward.NOTICE.txt | tac | cmp - expected
seq 3000000 > expected
tail -n +4 out/big.NOTICE.txt | cmp - expected

# With room for every script at once, the first one is still read while the others are being started.
script first 'seq 100000'
manifest "\"first\": \"first\", $components" "\"wide\": [\"first\", $(names "$count")]"
expect_exit 0 --timeout 60s --jobs 9999
expect_ended_before first "c$count"
