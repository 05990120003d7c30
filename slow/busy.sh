#!/bin/sh
# A long notice among 600 scripts that keep every core busy. It isn't in test/, since that load would
# spoil the timing of the scripts that ran beside it. Run it in an empty folder, with $PROGRAM set.
. "$(dirname "$0")/../test/helpers.sh"

yes "Some license text" | head -c 30M > credits
script long 'cat credits'
script busy 'i=0; while [ $i -lt 60000 ]; do i=$((i+1)); done; echo ok'
manifest '"long": "long", '"$(numbered 600 '"busy"')" '"all": ["long", '"$(names 600)]"

expect_exit 0 --timeout 5s --jobs 64
tail -n +4 out/all.NOTICE.txt | cmp -n "$(wc -c < credits)" - credits
