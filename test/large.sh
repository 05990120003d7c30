#!/bin/sh
# Runs the built program, $PROGRAM, on many real scripts and on a notice far larger than a pipe.
set -eu

count=2000
printf '#!/bin/sh\necho notice\necho ran >> runs\n' > small
printf '#!/bin/sh\nhead -c 1000000 /dev/zero >&2\nseq 3000000\n' > big
chmod +x small big

components=$(seq -f '"c%g": "small"' -s , "$count")
forward=$(seq -f '"c%g"' -s , "$count")
backward=$(seq -f '"c%g"' -s , "$count" -1 1)
cat > bundles.json <<END
{
  "components": {"big": "big", $components},
  "bundles": {"forward": [$forward], "backward": [$backward], "big": ["big"]}
}
END

"$PROGRAM" bundles.json --out out --timeout 60s --jobs 32 > summary 2> log

test "$(wc -l < runs)" -eq "$count"
seq -f '==== c%g ====' "$count" > expected
grep '^====' out/forward.NOTICE.txt | cmp - expected
grep '^====' out/backward.NOTICE.txt | tac | cmp - expected
seq 3000000 > expected
tail -n +4 out/big.NOTICE.txt | cmp - expected

# With room for every script at once, the first one is still read while the others are being started.
printf '#!/bin/sh\nseq 100000\n' > first
chmod +x first
cat > wide.json <<END
{"components": {"first": "first", $components}, "bundles": {"wide": ["first", $forward]}}
END

"$PROGRAM" wide.json --out out --timeout 60s --jobs 9999 > summary 2> log
sed "/\"starting\",\"component\":\"c$count\"/q" log | grep -q '"exited","component":"first"'
