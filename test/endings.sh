#!/bin/sh
# Real scripts that end in every way.
. "$(dirname "$0")/helpers.sh"

script project/slow/notice 'sleep 0.3; echo slow notice'
script project/shared/notice 'echo ran >> runs; cat LICENSE'
printf 'shared notice' > project/shared/LICENSE
script project/crash/notice 'echo half; echo no LICENSE >&2; exit 3'
script project/killed/notice 'echo half; kill -KILL $$'
script project/silent/notice 'cat; echo'
script project/hang/notice 'trap "" TERM; echo half; sleep 60 & echo $! > pid; wait'
script project/daemon/notice 'echo half; sleep 60 & echo $! > pid'
script project/helper/notice '(sleep 0.1; echo "$GREETING from a helper") &'

manifest_path=project/m.json
manifest '
  "slow": "slow/notice", "shared": "'"$PWD"'/project/shared/notice", "crash": "crash/notice",
  "killed": "killed/notice", "silent": "silent/notice", "hang": "hang/notice",
  "daemon": "daemon/notice", "absent": "slow/absent", "helper": "helper/notice"
' '
  "good": ["slow", "shared", "helper"],
  "bad": ["shared", "crash", "killed", "silent", "hang", "daemon", "absent"]
'

export GREETING=hello
expect_run 1 --timeout 5s --jobs 8 <<END
Complete bundles: 1 of 2
  good: complete
  bad: INCOMPLETE, missing crash, killed, silent, hang, daemon, absent
Failed extractors: 6 of 9
  crash: crashed with exit code 3
  killed: crashed with signal 9
  silent: printed nothing
  hang: hung, and was stopped at the time limit
  daemon: left a process running, so its output may be cut short
  absent: couldn't be started: no such file or folder
END

diff - out/good.NOTICE.txt <<END
COMPLETE license notices for good

==== slow ====
slow notice

==== shared ====
shared notice

==== helper ====
hello from a helper
END

test "$(head -n 1 out/bad.NOTICE.txt)" = "INCOMPLETE license notices for bad"
expect_count 0 half out/bad.NOTICE.txt
test "$(cat project/shared/runs)" = ran

# Every line of the log is structured.
test "$(grep -cv '^{"time":.*}$' log)" = 0
grep -q '"component":"crash".*"stderr":"no LICENSE.*"exit_code":3' log

# Nothing that a script started is still running.
for name in hang daemon; do
  if kill -0 "$(cat "project/$name/pid")" 2> /dev/null; then echo "$name is still running"; exit 1; fi
done

# A script that's missing takes no other with it, even when they all start at once.
manifest '"zlib": "slow/notice", "gone": "gone.sh", "icons": "slow/notice"' \
  '"desktop": ["zlib", "gone", "icons"], "server": ["icons", "zlib"]'
expect_run 1 --timeout 20s --jobs 600 <<END
Complete bundles: 1 of 2
  desktop: INCOMPLETE, missing gone
  server: complete
Failed extractors: 1 of 3
  gone: couldn't be started: no such file or folder
END

# Failures are listed in the order that the bundles first name them.
manifest '
  "zlib": {"script": "/bin/sh", "args": ["-c", "echo half; sleep 30"]},
  "icons": {"script": "/bin/echo", "args": ["MIT"]},
  "crypto": {"script": "/bin/sh", "args": ["-c", "echo half; kill -KILL $$"]},
  "fonts": {"script": "/bin/echo", "args": [" "]}
' '"desktop": ["icons", "zlib"], "server": ["fonts", "crypto", "zlib"], "mobile": ["icons"]'
expect_run 1 --timeout 2s <<END
Complete bundles: 1 of 3
  desktop: INCOMPLETE, missing zlib
  server: INCOMPLETE, missing fonts, crypto, zlib
  mobile: complete
Failed extractors: 3 of 4
  zlib: hung, and was stopped at the time limit
  fonts: printed nothing
  crypto: crashed with signal 9
END

# A helper that ends in time is fine, but a daemon isn't, and nor is a script that isn't executable.
script project/notice.sh 'echo MIT'
chmod -x project/notice.sh
manifest '
  "daemon": {"script": "/bin/sh", "args": ["-c", "echo half; sleep 30 &"]},
  "helper": {"script": "/bin/sh", "args": ["-c", "(sleep 0.1; echo MIT) &"]},
  "plain": "notice.sh"
' '"desktop": ["helper"], "server": ["daemon", "helper", "plain"]'
expect_run 1 --timeout 5s <<END
Complete bundles: 1 of 2
  desktop: complete
  server: INCOMPLETE, missing daemon, plain
Failed extractors: 2 of 3
  daemon: left a process running, so its output may be cut short
  plain: couldn't be started: access is denied
END
