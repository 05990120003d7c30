#!/bin/sh
# Real scripts that print too much, or just not.
. "$(dirname "$0")/helpers.sh"

script endless 'exec yes'
script short 'exec uname'
script fits 'yes | head -c 67108864'
script over 'yes | head -c 67108865'

# This comes first, since without a limit the later cases would use up the memory.
manifest '"fits": "fits", "over": "over"' '"x": ["fits"], "y": ["over"]'
expect_run 1 --timeout 60s <<END
Complete bundles: 1 of 2
  x: complete
  y: INCOMPLETE, missing over
Failed extractors: 1 of 2
  over: printed more than --max-output allows
END
test "$(tail -n +4 out/x.NOTICE.txt | cksum)" = "$(./fits | cksum)"
diff - out/y.NOTICE.txt <<END
INCOMPLETE license notices for y

==== over ====
MISSING: its script printed more than --max-output allows
END

# The option can raise the limit.
expect_exit 0 --timeout 60s --max-output 67108865

manifest '"runaway": "endless", "zlib": "short"' \
  '"desktop": ["zlib", "runaway"], "server": ["zlib"], "mobile": ["runaway"]'
expect_run 1 --timeout 20s <<END
Complete bundles: 1 of 3
  desktop: INCOMPLETE, missing runaway
  server: complete
  mobile: INCOMPLETE, missing runaway
Failed extractors: 1 of 2
  runaway: printed more than --max-output allows
END

manifest '"a": "endless", "b": "endless", "zlib": "short"' '"first": ["a", "b"], "last": ["zlib"]'
expect_run 1 --timeout 20s --jobs 1 <<END
Complete bundles: 1 of 2
  first: INCOMPLETE, missing a, b
  last: complete
Failed extractors: 2 of 3
  a: printed more than --max-output allows
  b: printed more than --max-output allows
END

manifest '"runaway": "endless", "zlib": "short"' '"desktop": ["runaway"], "server": ["zlib"]'
expect_run 1 --timeout 20s --max-output 100M <<END
Complete bundles: 1 of 2
  desktop: INCOMPLETE, missing runaway
  server: complete
Failed extractors: 1 of 2
  runaway: printed more than --max-output allows
END

manifest '"zlib": "short"' '"server": ["zlib"]'
expect_run 1 --timeout 20s --max-output 2 <<END
Complete bundles: 0 of 1
  server: INCOMPLETE, missing zlib
Failed extractors: 1 of 1
  zlib: printed more than --max-output allows
END
