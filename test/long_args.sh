#!/bin/sh
# The longest arguments that the system takes are passed, and longer ones are refused.
. "$(dirname "$0")/helpers.sh"

script measure 'touch started' 'echo $# ${#1}'

# with_args COUNT SIZE gives a component that many arguments, of SIZE bytes each.
with_args() {
  version=$(printf "%0$2d" 0)
  args=$(yes '"{version}"' | head -n "$1" | paste -s -d ,)
  manifest '
    "first": "measure",
    "long": {"script": "measure", "version": "'"$version"'", "args": ['"$args"']}
  ' '"x": ["first", "long"]'
  rm -f started
}

passes() {
  with_args "$1" "$2"
  expect_exit 0 --timeout 60s
  test "$(tail -n 1 out/x.NOTICE.txt)" = "$1 $2"
}

is_refused() {
  with_args "$1" "$2"
  expect_refusal 'component "long" .* too long to pass'
  test ! -e started
}

# The room is a quarter of the stack's limit. The environment needs some of it too.
for stack_kib in 8192 4096; do
  ulimit -s "$stack_kib"
  room=$((stack_kib * 1024 / 4))
  spare=$(($(env | wc -c) + 8 * $(env | wc -l) + 4096))

  passes 1 131071
  is_refused 1 131072
  for size in 1 1000; do
    passes $(((room - spare) / (size + 9))) "$size"
    is_refused $((room / (size + 9) + 1)) "$size"
  done
done
