#!/bin/sh
# Runs the built program, $PROGRAM, on a long notice among 600 scripts that keep every core busy.
# It isn't in test/, since that load would spoil the timing of the scripts that ran beside it.
# Run it in an empty folder.
set -eu

yes "Some license text" | head -c 30M > credits
printf '#!/bin/sh\ncat credits\n' > long
printf '#!/bin/sh\ni=0; while [ $i -lt 60000 ]; do i=$((i+1)); done; echo ok\n' > busy
chmod +x long busy
cat > m.json <<END
{
  "components": {"long": "long", $(seq -f '"c%g": "busy"' -s , 600)},
  "bundles": {"all": ["long", $(seq -f '"c%g"' -s , 600)]}
}
END

"$PROGRAM" m.json --out out --timeout 5s --jobs 64 2> log
tail -n +4 out/all.NOTICE.txt | cmp -n "$(wc -c < credits)" - credits
