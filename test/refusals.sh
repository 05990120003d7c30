#!/bin/sh
# Manifests and folders that are refused before any script starts.
. "$(dirname "$0")/helpers.sh"

# with_zlib MEMBERS declares zlib so, after a component that has nothing wrong with it.
with_zlib() { manifest '"icons": "/bin/uname", "zlib": {'"$1}" '"all": ["icons", "zlib"]'; }

with_zlib '"script": "/bin/uname", "version": " "'
expect_refusal zlib --cache kept

for args in '["v{version}"]' '["a\u0000b"]' '"--name zlib"'; do
  with_zlib '"script": "/bin/echo", "args": '"$args"
  expect_refusal zlib
done

# These characters would reach the system as other bytes.
for members in '"script": "/bin/echo", "args": ["\udbff\udee9"]' \
  '"script": "/bin/echo", "version": "1\udbff\udee9", "args": ["v{version}"]' \
  '"script": "/bin/uname", "inputs": ["LICENSE\udbff\ude80"]' '"script": "notice\udbff\udeff"'; do
  with_zlib "$members"
  expect_refusal 'component "zlib" has a character from U+10FE80 to U+10FEFF'
done

# A name is shown without its escapes.
manifest '"caf\u00e9": {"script": "/bin/echo", "args": "x"}' '"all": ["caf\u00e9"]'
expect_refusal '^notices: m\.json: "components\.café\.args": must be a list$'

# One run of a script can't be told two bundles.
manifest '"zlib": {"script": "/bin/echo", "args": ["for {bundle}"]}' \
  '"desktop": ["zlib"], "server": ["zlib"]'
expect_refusal several

# These two would share a file on some disks.
manifest '"zlib": {"script": "/bin/echo", "args": ["Zlib"]}' '"desktop": ["zlib"], "Desktop": ["zlib"]'
expect_refusal Desktop

# An output folder can't end in "/.".
one_bundle 1 '"/bin/uname"'
code=0
"$PROGRAM" m.json --out out/. --timeout 20s > summary 2> log || code=$?
test "$code" = 2
expect_count 0 starting log
