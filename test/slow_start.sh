#!/bin/sh
# Runs the built program, $PROGRAM, while one script is slow to open, as on a network disk.
set -eu

printf '#!/bin/sh\nsleep 0.2\nseq 100000\n' > healthy
printf '#!/bin/sh\nsleep 4\ntouch overran\necho late\n' > over
printf '#!/bin/sh\necho ok\n' > slow
chmod +x healthy over slow
cat > m.json <<END
{
  "components": {"healthy": "healthy", "over": "over", "slow": "slow"},
  "bundles": {"healthy": ["healthy"], "over": ["over"], "slow": ["slow"]}
}
END

# stall FILE makes any opening of that file wait, for the next 6 seconds.
stall() {
  rm -f stalled
  python3 -c 'import fcntl, signal, sys, time
signal.signal(signal.SIGIO, signal.SIG_IGN)
held = open(sys.argv[1])
fcntl.fcntl(held, fcntl.F_SETLEASE, fcntl.F_WRLCK)
open("stalled", "w").close()
time.sleep(6)' "$1" &
  holder=$!
  for _ in $(seq 100); do test -e stalled && return || sleep 0.1; done
  echo "it needs python3, and a disk that has file leases" > "$SKIP_FILE"
  exit 0
}

expect_right_verdicts() {
  code=0
  "$PROGRAM" m.json --out out --timeout 1s > summary 2> log || code=$?
  wait "$holder"
  diff - summary <<END
Complete bundles: 2 of 3
  healthy: complete
  over: INCOMPLETE, missing over
  slow: complete
Failed extractors: 1 of 3
  over: hung, and was stopped at the time limit
END
  test "$code" = 1
  test ! -e overran
}

stall slow
expect_right_verdicts

# A signal doesn't have to wait for the slow one either, so `over` is stopped in time.
stall slow
"$PROGRAM" m.json --out out --timeout 60s > summary 2> log &
pid=$!
sleep 2.2
kill -TERM "$pid"
code=0
wait "$pid" || code=$?
wait "$holder"
test "$code" = 143
test ! -e overran

# This time it's the script's interpreter that's slow to open.
cp /bin/sh sh
printf '#!%s/sh\necho ok\n' "$PWD" > slow
stall sh
expect_right_verdicts
