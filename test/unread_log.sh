#!/bin/sh
# The log goes to a pipe that isn't read for a while.
. "$(dirname "$0")/helpers.sh"

script late 'sleep 6' 'touch overran' 'echo notice'
script healthy 'sleep 1' 'seq 100000'
script noisy 'seq 1000 >&2' 'echo notice'

# The noisy scripts' lines fill the pipe while the first two are running.
manifest '"late": "late", "healthy": "healthy", '"$(numbered 100 '"noisy"')" \
  '"late": ["late"], "healthy": ["healthy"], "noisy": ['"$(names 100)]"
"$PROGRAM" m.json --out out --timeout 4s --jobs 8 2>&1 > summary | { sleep 7; cat > log; }

diff - summary <<END
Complete bundles: 2 of 3
  late: INCOMPLETE, missing late
  healthy: complete
  noisy: complete
Failed extractors: 1 of 102
  late: hung, and was stopped at the time limit
END
test ! -e overran

# No line was dropped or torn.
test "$(wc -l < log)" -eq 204
expect_count 204 '^{"time":.*}$' log
