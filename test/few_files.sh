#!/bin/sh
# Runs the built program, $PROGRAM, with too few open files for as many scripts as --jobs allows.
set -eu

printf '#!/bin/sh\necho ran >> runs\nsleep 0.2\necho ok\n' > healthy
chmod +x healthy

# expect_complete COMPONENTS OPEN_FILES JOBS
expect_complete() {
  cat > bundles.json <<END
{"components": {$(seq -f '"c%g": "healthy"' -s , "$1")}, "bundles": {"x": [$(seq -f '"c%g"' -s , "$1")]}}
END
  : > runs
  (ulimit -n "$2" && exec "$PROGRAM" bundles.json --out out --timeout 20s --jobs "$3") > summary 2> log

  grep -qx '  x: complete' summary
  test "$(wc -l < runs)" -eq "$1"

  # Each has one starting line, in the manifest's order, and one ending line.
  seq -f '"starting","component":"c%g"' "$1" > expected
  grep -o '"starting","component":"[^"]*"' log | cmp - expected
  test "$(grep -c '"msg":"exited"' log)" -eq "$1"
  test "$(wc -l < log)" -eq "$(($1 * 2))"
}

expect_complete 600 256 64
expect_complete 600 1024 256

# A start opens several files, and each of these limits refuses a different one.
for open_files in 40 41 42 43 44; do expect_complete 12 "$open_files" 12; done

# A script that's missing still fails, and takes no other with it.
cat > bundles.json <<END
{
  "components": {"zlib": "healthy", "gone": "gone.sh", "icons": "healthy"},
  "bundles": {"desktop": ["zlib", "gone", "icons"], "server": ["icons", "zlib"]}
}
END
code=0
"$PROGRAM" bundles.json --out out --timeout 20s --jobs 600 > summary 2> log || code=$?
test "$code" = 1
diff - summary <<END
Complete bundles: 1 of 2
  desktop: INCOMPLETE, missing gone
  server: complete
Failed extractors: 1 of 3
  gone: couldn't be started: no such file or folder
END
