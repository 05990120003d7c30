#!/bin/sh
# Sends SIGTERM to the built program, $PROGRAM, while a real script is running.
set -eu

cat > notice <<'END'
#!/bin/sh
trap 'touch cleaned; exit 0' TERM
echo half
sleep 60 &
touch started
wait
END
chmod +x notice
echo '{"components": {"a": "notice"}, "bundles": {"x": ["a"]}}' > bundles.json

"$PROGRAM" bundles.json --out out --timeout 30s 2> log &
pid=$!
for _ in $(seq 300); do test -e started && test -s log || sleep 0.1; done
cp log log_so_far
kill -TERM "$pid"
code=0
wait "$pid" || code=$?

test "$code" = 143
test -e cleaned
test -z "$(ls -A out)"

# The log is written as the run goes, and says which scripts were stopped.
grep -q '"msg":"starting","component":"a"' log_so_far
grep -q '"msg":"stopped","component":"a"' log
