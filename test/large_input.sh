#!/bin/sh
# While a large input is being read, a running script's output is still taken, so it ends before
# the script with that input starts.
. "$(dirname "$0")/helpers.sh"

script first 'seq 100000'
script second 'echo second'
truncate -s 512M large
manifest '
  "first": {"script": "first", "version": "1"},
  "second": {"script": "second", "inputs": ["large"]}
' '"x": ["first", "second"]'
expect_exit 0 --timeout 60s --cache kept
expect_ended_before first second
