#!/bin/sh
# Too few open files for as many scripts as --jobs allows.
. "$(dirname "$0")/helpers.sh"

script healthy 'echo ran >> runs' 'sleep 0.2' 'echo ok'

# expect_complete COMPONENTS OPEN_FILES JOBS
expect_complete() {
  one_bundle "$1" '"healthy"'
  : > runs
  (ulimit -n "$2"; expect_exit 0 --timeout 20s --jobs "$3")

  grep -qx '  x: complete' summary
  test "$(wc -l < runs)" -eq "$1"

  # Each has one starting line, in the manifest's order, and one ending line.
  test "$(sed -n 's/.*"starting","component":\("[^"]*"\).*/\1/p' log | paste -s -d ,)" = "$(names "$1")"
  expect_count "$1" '"msg":"exited"' log
  test "$(wc -l < log)" -eq $(($1 * 2))
}

expect_complete 600 256 64
expect_complete 600 1024 256

# A start opens several files, and each of these limits refuses a different one.
for open_files in 40 41 42 43 44; do expect_complete 12 "$open_files" 12; done
