# What the scripts in test/ and slow/ share. Each of those starts in an empty folder, with the built
# program's path in $PROGRAM. This file has no #! line, so that it isn't run as a test.
set -eu

# script PATH LINE... makes a shell script.
script() {
  path=$1
  shift
  mkdir -p "$(dirname "$path")"
  printf '%s\n' '#!/bin/sh' "$@" > "$path"
  chmod +x "$path"
}

# The manifest that the functions below write and run.
manifest_path=m.json

# manifest COMPONENTS BUNDLES takes what goes between the braces of each.
manifest() {
  printf '{"components": {%s}, "bundles": {%s}}\n' "$1" "$2" > "$manifest_path"
}

# numbered COUNT DECLARATION declares that many components alike, as c1, c2 and so on.
numbered() { seq -f "\"c%g\": $2" -s , "$1"; }

# names COUNT lists them for a bundle. It takes any range that seq does.
names() { seq -f '"c%g"' -s , "$@"; }

# one_bundle COUNT DECLARATION writes a manifest that has them all in the bundle x.
one_bundle() { manifest "$(numbered "$1" "$2")" "\"x\": [$(names "$1")]"; }

# expect_exit CODE OPTION... runs the manifest, and leaves out/, summary and log.
expect_exit() {
  expected_code=$1
  shift
  code=0
  "$PROGRAM" "$manifest_path" --out out "$@" > summary 2> log || code=$?
  if test "$code" != "$expected_code"; then
    echo "it exited with $code, and not $expected_code"
    tail summary log
    exit 1
  fi
}

# expect_run CODE OPTION... does the same, and reads the summary to expect from its input.
expect_run() {
  expect_exit "$@"
  diff - summary
}

# expect_refusal PATTERN OPTION... expects that in the message, and no script to be started.
expect_refusal() {
  pattern=$1
  shift
  expect_run 2 --timeout 20s "$@" < /dev/null
  grep -q "$pattern" log
  expect_count 0 starting log
}

# expect_count COUNT PATTERN FILE counts the lines that match.
expect_count() {
  found=$(grep -c -- "$2" "$3") || test $? = 1
  test "$found" = "$1" || { echo "$3 has $found lines with '$2', and not $1"; exit 1; }
}

# expect_notices BUNDLE LINE... checks the lines of a bundle's file, apart from its headings.
expect_notices() {
  tail -n +2 "out/$1.NOTICE.txt" | grep -v -e '^====' -e '^$' > notices
  shift
  printf '%s\n' "$@" | diff - notices
}

# expect_ended_before FIRST LATER checks that one script exited before the other started.
expect_ended_before() {
  sed "/\"starting\",\"component\":\"$2\"/q" log | grep -q "\"exited\",\"component\":\"$1\""
}

# start_run OPTION... runs the manifest in the background.
start_run() {
  : > log
  "$PROGRAM" "$manifest_path" --out out "$@" > summary 2> log &
  pid=$!
}

# interrupt_run sends that run SIGTERM, and expects it to end by that signal.
interrupt_run() {
  kill -TERM "$pid"
  code=0
  wait "$pid" || code=$?
  test "$code" = 143
}

# wait_until SECONDS COMMAND... fails if the command hasn't succeeded in that time.
wait_until() {
  tries=$(($1 * 10))
  shift
  for _ in $(seq "$tries"); do
    if "$@"; then return; fi
    sleep 0.1
  done
  return 1
}
