#!/bin/sh
# Runs the built program, $PROGRAM, with its log going to a pipe that isn't read for a while.
set -eu

printf '#!/bin/sh\nsleep 6\ntouch overran\necho notice\n' > late
printf '#!/bin/sh\nsleep 1\nseq 100000\n' > healthy
printf '#!/bin/sh\nseq 1000 >&2\necho notice\n' > noisy
chmod +x late healthy noisy

# The noisy scripts' lines fill the pipe while the first two are running.
cat > bundles.json <<END
{
  "components": {"late": "late", "healthy": "healthy", $(seq -f '"n%g": "noisy"' -s , 100)},
  "bundles": {"late": ["late"], "healthy": ["healthy"], "noisy": [$(seq -f '"n%g"' -s , 100)]}
}
END
"$PROGRAM" bundles.json --out out --timeout 4s --jobs 8 2>&1 > summary | { sleep 7; cat > log; }

diff - summary <<END
Complete bundles: 2 of 3
  late: INCOMPLETE, missing late
  healthy: complete
  noisy: complete
Failed extractors: 1 of 102
  late: hung, and was stopped at the time limit
END
test ! -e overran

# No line was dropped or torn.
test "$(wc -l < log)" -eq 204
test "$(grep -c '^{"time":.*}$' log)" -eq 204
