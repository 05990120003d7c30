#!/bin/sh
# One script is slow to open, as on a network disk.
. "$(dirname "$0")/helpers.sh"

script healthy 'sleep 0.2' 'seq 100000'
script over 'sleep 4' 'touch overran' 'echo late'
script slow 'echo ok'
manifest '"healthy": "healthy", "over": "over", "slow": "slow"' \
  '"healthy": ["healthy"], "over": ["over"], "slow": ["slow"]'
cat > right_verdicts <<END
Complete bundles: 2 of 3
  healthy: complete
  over: INCOMPLETE, missing over
  slow: complete
Failed extractors: 1 of 3
  over: hung, and was stopped at the time limit
END

# stall FILE makes any opening of that file wait, for the next 6 seconds.
stall() {
  rm -f stalled
  python3 -c 'import fcntl, signal, sys, time
signal.signal(signal.SIGIO, signal.SIG_IGN)
held = open(sys.argv[1])
fcntl.fcntl(held, fcntl.F_SETLEASE, fcntl.F_WRLCK)
open("stalled", "w").close()
time.sleep(6)' "$1" &
  holder=$!
  if wait_until 10 test -e stalled; then return; fi
  echo "it needs python3, and a disk that has file leases" > "$SKIP_FILE"
  exit 0
}

# Waits for the stall to end, by when `over` would have finished if it hadn't been stopped.
expect_no_overrun() {
  wait "$holder"
  test ! -e overran
}

stall slow
expect_run 1 --timeout 1s < right_verdicts
expect_no_overrun

# A signal doesn't have to wait for the slow one either.
stall slow
start_run --timeout 60s
sleep 2.2
interrupt_run
expect_no_overrun

# This time it's the script's interpreter that's slow to open.
cp /bin/sh sh
printf '#!%s/sh\necho ok\n' "$PWD" > slow
stall sh
expect_run 1 --timeout 1s < right_verdicts
expect_no_overrun
