#!/bin/sh
# Checks that the built program, $PROGRAM, holds real scripts to --jobs and --timeout.
set -eu

# Each script stays until three have started, so that a slow machine reaches the limit too.
cat > counted <<'END'
#!/bin/sh
echo 1 >> changes
until test "$(wc -l < changes)" -ge 3; do sleep 0.05; done
sleep 0.3
echo notice
echo -1 >> changes
END
printf '#!/bin/sh\nsleep 6\ntouch overran\necho notice\n' > late
chmod +x counted late

cat > jobs.json <<END
{"components": {$(seq -f '"c%g": "counted"' -s , 9)}, "bundles": {"x": [$(seq -f '"c%g"' -s , 9)]}}
END
"$PROGRAM" jobs.json --out out --timeout 30s --jobs 3 > summary 2> log
test "$(awk '{ running += $1; if (running > most) most = running } END { print most }' changes)" = 3

echo '{"components": {"late": "late"}, "bundles": {"x": ["late"]}}' > timeout.json
code=0
"$PROGRAM" timeout.json --out out --timeout 1s > summary 2> log || code=$?
test "$code" = 1
test ! -e overran
grep -qx '  late: hung, and was stopped at the time limit' summary
