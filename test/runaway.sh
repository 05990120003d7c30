#!/bin/sh
# Runs the built program, $PROGRAM, on real scripts that print too much, or just not.
set -eu

printf '#!/bin/sh\nexec yes\n' > endless
printf '#!/bin/sh\nexec uname\n' > short
printf '#!/bin/sh\nyes | head -c 67108864\n' > fits
printf '#!/bin/sh\nyes | head -c 67108865\n' > over
chmod +x endless short fits over

# expect_incomplete MANIFEST OPTION... reads the summary to expect from its input.
expect_incomplete() {
  echo "$1" > bundles.json
  shift
  code=0
  "$PROGRAM" bundles.json --out out "$@" > summary 2> log || code=$?
  diff - summary
  test "$code" = 1
}

# This comes first, since without a limit the later cases would use up the memory.
sizes='{"components": {"fits": "fits", "over": "over"}, "bundles": {"x": ["fits"], "y": ["over"]}}'
expect_incomplete "$sizes" --timeout 60s <<END
Complete bundles: 1 of 2
  x: complete
  y: INCOMPLETE, missing over
Failed extractors: 1 of 2
  over: printed more than --max-output allows
END
test "$(tail -n +4 out/x.NOTICE.txt | cksum)" = "$(./fits | cksum)"
diff - out/y.NOTICE.txt <<END
INCOMPLETE license notices for y

==== over ====
MISSING: its script printed more than --max-output allows
END

# The option can raise the limit.
"$PROGRAM" bundles.json --out out --timeout 60s --max-output 67108865 > summary 2> log

expect_incomplete '{
  "components": {"runaway": "endless", "zlib": "short"},
  "bundles": {"desktop": ["zlib", "runaway"], "server": ["zlib"], "mobile": ["runaway"]}
}' --timeout 20s <<END
Complete bundles: 1 of 3
  desktop: INCOMPLETE, missing runaway
  server: complete
  mobile: INCOMPLETE, missing runaway
Failed extractors: 1 of 2
  runaway: printed more than --max-output allows
END

expect_incomplete '{
  "components": {"a": "endless", "b": "endless", "zlib": "short"},
  "bundles": {"first": ["a", "b"], "last": ["zlib"]}
}' --timeout 20s --jobs 1 <<END
Complete bundles: 1 of 2
  first: INCOMPLETE, missing a, b
  last: complete
Failed extractors: 2 of 3
  a: printed more than --max-output allows
  b: printed more than --max-output allows
END

expect_incomplete '{
  "components": {"runaway": "endless", "zlib": "short"},
  "bundles": {"desktop": ["runaway"], "server": ["zlib"]}
}' --timeout 20s --max-output 100M <<END
Complete bundles: 1 of 2
  desktop: INCOMPLETE, missing runaway
  server: complete
Failed extractors: 1 of 2
  runaway: printed more than --max-output allows
END

expect_incomplete '{"components": {"zlib": "short"}, "bundles": {"server": ["zlib"]}}' \
  --timeout 20s --max-output 2 <<END
Complete bundles: 0 of 1
  server: INCOMPLETE, missing zlib
Failed extractors: 1 of 1
  zlib: printed more than --max-output allows
END
