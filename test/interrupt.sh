#!/bin/sh
# SIGTERM while a real script is running.
. "$(dirname "$0")/helpers.sh"

script notice "trap 'touch cleaned; exit 0' TERM" 'echo half' 'sleep 60 &' 'touch started' 'wait'
manifest '"a": "notice"' '"x": ["a"]'
start_run --timeout 30s
wait_until 30 test -e started

# The log is written as the run goes, and says which scripts were stopped.
wait_until 30 grep -q '"msg":"starting","component":"a"' log
interrupt_run
grep -q '"msg":"stopped","component":"a"' log
test -e cleaned
test -z "$(ls -A out)"

# With a cache, the signal comes while a large input is being checked again, after its script. Both
# of the notices that were accepted are still kept.
script first 'seq 100000'
script second 'echo second'
script unfinished 'test -e go || sleep 60' 'echo notice'
truncate -s 512M large
manifest '
  "first": {"script": "first", "version": "1"},
  "unfinished": {"script": "unfinished", "version": "1"},
  "second": {"script": "second", "inputs": ["large"]}
' '"x": ["unfinished", "first", "second"]'
start_run --timeout 60s --cache kept
wait_until 60 grep -q '"exited","component":"second"' log
interrupt_run
test -z "$(ls -A out)"

touch go
expect_exit 0 --timeout 60s --cache kept
grep -qx 'Reused notices: 2 of 3' summary
