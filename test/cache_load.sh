#!/bin/sh
# Runs the built program, $PROGRAM, with a cache: several runs at once, few open files, a large
# input and a signal.
set -eu

# No two notices are alike, so a mix of two would show.
printf '#!/bin/sh\nyes $$ | head -n 5000\n' > varied
chmod +x varied
cat > many.json <<END
{
  "components": {$(seq -f '"c%g": {"script": "varied", "version": "1"}' -s , 200)},
  "bundles": {"x": [$(seq -f '"c%g"' -s , 200)]}
}
END

pids=
for run in 1 2 3 4; do
  (ulimit -n 40 && exec "$PROGRAM" many.json -o "out$run" -t 60s -j 64 --cache kept) > /dev/null 2> "log$run" &
  pids="$pids $!"
done
for pid in $pids; do wait "$pid"; done
test "$(cat log1 log2 log3 log4 | grep -c '"warn"')" = 0

"$PROGRAM" many.json --out out5 --timeout 60s --cache kept > summary 2> log
grep -qx 'Reused notices: 200 of 200' summary
for run in 1 2 3 4 5; do
  test "$(uniq -c "out$run/x.NOTICE.txt" | grep -c '^ *5000 ')" = 200
done

# While a large input is being read, the first script's output is still taken, so it ends before the
# second starts. The signal comes while that input is being read again, and both notices are kept.
printf '#!/bin/sh\nseq 100000\n' > first
printf '#!/bin/sh\necho second\n' > second
printf '#!/bin/sh\ntest -e go || sleep 60\necho third\n' > third
chmod +x first second third
truncate -s 512M large
cat > large.json <<END
{
  "components": {
    "first": {"script": "first", "version": "1"},
    "third": {"script": "third", "version": "1"},
    "second": {"script": "second", "inputs": ["large"]}
  },
  "bundles": {"x": ["third", "first", "second"]}
}
END

: > log
"$PROGRAM" large.json --out out --timeout 60s --cache kept > summary 2> log &
pid=$!
for _ in $(seq 600); do grep -q '"exited","component":"second"' log && break || sleep 0.1; done
kill -TERM "$pid"
code=0
wait "$pid" || code=$?
test "$code" = 143
test -z "$(ls -A out)"
sed '/"starting","component":"second"/q' log | grep -q '"exited","component":"first"'

touch go
"$PROGRAM" large.json --out out --timeout 60s --cache kept > summary 2> log
grep -qx 'Reused notices: 2 of 3' summary
