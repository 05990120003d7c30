#!/bin/sh
# With a cache, components that share a large file.
. "$(dirname "$0")/helpers.sh"

# expect_reused COUNT OPTION... gives a run far less time than reading for each component would take.
expect_reused() {
  count=$1
  shift
  timeout 30 "$PROGRAM" m.json --out out --timeout 20s --cache kept "$@" > summary 2> log
  grep -qx "Reused notices: $count" summary
  expect_count 0 '"warn"' log
}

script make 'truncate -s 500M sdk.tar' 'echo done'
script extract 'echo "$1"' 'exit'
truncate -s 500M extract

# The input is made by the run itself, just before it's needed.
with_input='{"script": "/bin/echo", "args": ["{component}"], "inputs": ["sdk.tar"]}'
manifest '"make": "make", '"$(numbered 120 "$with_input")" '"x": ["make", '"$(names 120)]"
expect_reused '0 of 121' --jobs 1
one_bundle 120 "$with_input"
expect_reused '120 of 120'

one_bundle 120 '{"script": "extract", "args": ["{component}"], "version": "1"}'
expect_reused '0 of 120'
expect_reused '120 of 120'

# A change during a run is noticed, though the size and the time are put back. Before it, there's
# a pause, and then a component that finds the file as it was.
script pause 'sleep 0.5' 'echo done'
script show 'head -c 3 LICENSE'
script edit 'touch -r LICENSE was' 'printf GPL | dd of=LICENSE conv=notrunc' 'touch -r was LICENSE' \
  'echo done'
components='"pause": "pause", "edit": "edit", '$(numbered 3 '{"script": "show", "inputs": ["LICENSE"]}')

# expect_noticed SIZE
expect_noticed() {
  rm -rf kept
  printf MIT > LICENSE
  truncate -s "$1" LICENSE
  manifest "$components" '"x": ["c1", "c2", "c3"]'
  expect_reused '0 of 3'
  manifest "$components" '"x": ["c1", "pause", "c2", "edit", "c3"]'
  expect_reused '2 of 5' --jobs 1
  test "$(tail -n 1 out/x.NOTICE.txt)" = GPL
}

expect_noticed 4
expect_noticed 5M

# Nor does a program that has the file mapped get a change past it, though that moves no time at all.
script edit 'touch go' 'until test -e gone; do sleep 0.1; done' 'echo done'
timeout 60 python3 -c 'import mmap, os, time
mapped = mmap.mmap(os.open("LICENSE", os.O_RDWR), 0)
mapped[:3] = b"MIT"
open("ready", "w").close()
while not os.path.exists("go"): time.sleep(0.1)
mapped[:3] = b"BSD"
open("gone", "w").close()' &
wait_until 10 test -e ready
expect_reused '2 of 5' --jobs 1
wait
test "$(tail -n 1 out/x.NOTICE.txt)" = BSD
