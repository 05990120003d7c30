#!/bin/sh
# Runs the built program, $PROGRAM, on real scripts that end in every way. It starts in an empty folder.
set -eu

# script NAME BODY
script() {
  mkdir -p "project/$1"
  printf '#!/bin/sh\n%s\n' "$2" > "project/$1/notice"
  chmod +x "project/$1/notice"
}

script slow 'sleep 0.3; echo slow notice'
script shared 'echo ran >> runs; cat LICENSE'
printf 'shared notice' > project/shared/LICENSE
script crash 'echo half; echo no LICENSE >&2; exit 3'
script killed 'echo half; kill -KILL $$'
script silent 'cat; echo'
script hang 'trap "" TERM; echo half; sleep 60 & echo $! > pid; wait'
script daemon 'echo half; sleep 60 & echo $! > pid'
script helper '(sleep 0.1; echo "$GREETING from a helper") &'

cat > project/bundles.json <<END
{
  "components": {
    "slow": "slow/notice", "shared": "$PWD/project/shared/notice", "crash": "crash/notice",
    "killed": "killed/notice", "silent": "silent/notice", "hang": "hang/notice",
    "daemon": "daemon/notice", "absent": "slow/absent", "helper": "helper/notice"
  },
  "bundles": {
    "good": ["slow", "shared", "helper"],
    "bad": ["shared", "crash", "killed", "silent", "hang", "daemon", "absent"]
  }
}
END

export GREETING=hello
code=0
"$PROGRAM" project/bundles.json --out out --timeout 5s --jobs 8 > summary 2> log || code=$?
test "$code" = 1

diff - summary <<END
Complete bundles: 1 of 2
  good: complete
  bad: INCOMPLETE, missing crash, killed, silent, hang, daemon, absent
Failed extractors: 6 of 9
  crash: crashed with exit code 3
  killed: crashed with signal 9
  silent: printed nothing
  hang: hung, and was stopped at the time limit
  daemon: left a process running, so its output may be cut short
  absent: couldn't be started: no such file or folder
END

diff - out/good.NOTICE.txt <<END
COMPLETE license notices for good

==== slow ====
slow notice

==== shared ====
shared notice

==== helper ====
hello from a helper
END

test "$(head -n 1 out/bad.NOTICE.txt)" = "INCOMPLETE license notices for bad"
test "$(grep -c half out/bad.NOTICE.txt)" = 0
test "$(cat project/shared/runs)" = ran

# Every line of the log is structured.
test "$(grep -cv '^{"time":.*}$' log)" = 0
grep -q '"component":"crash".*"stderr":"no LICENSE.*"exit_code":3' log

# Nothing that a script started is still running.
for name in hang daemon; do
  if kill -0 "$(cat "project/$name/pid")" 2> /dev/null; then echo "$name is still running"; exit 1; fi
done

# A summary that can't be written isn't a success, even if every bundle is complete.
if test -w /dev/full; then
  echo '{"components": {"slow": "slow/notice"}, "bundles": {"x": ["slow"]}}' > project/one.json
  code=0
  "$PROGRAM" project/one.json --out out --timeout 30s > /dev/full 2> log || code=$?
  test "$code" = 3
fi
