#!/bin/sh
# SIGTERM while a real script is running.
. "$(dirname "$0")/helpers.sh"

script notice "trap 'touch cleaned; exit 0' TERM" 'echo half' 'sleep 60 &' 'touch started' 'wait'
manifest '"a": "notice"' '"x": ["a"]'
start_run --timeout 30s
wait_until 30 test -e started

# The log is written as the run goes, and says which scripts were stopped.
wait_until 30 grep -q '"msg":"starting","component":"a"' log
interrupt_run
grep -q '"msg":"stopped","component":"a"' log
test -e cleaned
test -z "$(ls -A out)"
