#!/bin/sh
# Several runs share a cache at the same time, each with few open files.
. "$(dirname "$0")/helpers.sh"

# No two notices are alike, so a mix of two would show.
script varied 'yes $$ | head -n 5000'
one_bundle 200 '{"script": "varied", "version": "1"}'

manifest_path=../m.json
mkdir run1 run2 run3 run4 run5
pids=
for run in run1 run2 run3 run4; do
  (cd "$run"; ulimit -n 40; expect_exit 0 --timeout 60s --jobs 64 --cache ../kept) &
  pids="$pids $!"
done
for pid in $pids; do wait "$pid"; done

(cd run5; expect_exit 0 --timeout 60s --cache ../kept)
grep -qx 'Reused notices: 200 of 200' run5/summary
for run in run1 run2 run3 run4 run5; do
  expect_count 0 '"warn"' "$run/log"
  test "$(uniq -c "$run/out/x.NOTICE.txt" | grep -c '^ *5000 ')" = 200
done
