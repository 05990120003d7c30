#!/bin/sh
# Checks that the built program, $PROGRAM, passes the longest arguments that the system takes, and
# refuses longer ones before any script starts.
set -eu

printf '#!/bin/sh\ntouch started\necho $# ${#1}\n' > measure
chmod +x measure

# run COUNT SIZE passes COUNT arguments of SIZE bytes each, and sets $code.
run() {
  version=$(printf "%0$2d" 0)
  args=$(yes '"{version}"' | head -n "$1" | paste -s -d ,)
  cat > m.json <<END
{
  "components": {
    "first": "measure",
    "long": {"script": "measure", "version": "$version", "args": [$args]}
  },
  "bundles": {"x": ["first", "long"]}
}
END
  rm -f started
  code=0
  "$PROGRAM" m.json --out out --timeout 60s > summary 2> log || code=$?
}

passes() {
  run "$1" "$2"
  test "$code" = 0
  test "$(tail -n 1 out/x.NOTICE.txt)" = "$1 $2"
}

is_refused() {
  run "$1" "$2"
  test "$code" = 2
  test ! -e started
  grep -q 'component "long" .* too long to pass' log
}

# The room is a quarter of the stack's limit. The environment needs some of it too.
for stack_kib in 8192 4096; do
  ulimit -s "$stack_kib"
  room=$((stack_kib * 1024 / 4))
  spare=$(($(env | wc -c) + 8 * $(env | wc -l) + 4096))

  passes 1 131071
  is_refused 1 131072
  for size in 1 1000; do
    passes $(((room - spare) / (size + 9))) "$size"
    is_refused $((room / (size + 9) + 1)) "$size"
  done
done
