#!/bin/sh
# Runs the built program, $PROGRAM, on real programs that show which arguments they were given.
set -eu

# expect_run EXIT_CODE OPTION... runs m.json, and reads the summary to expect from its input.
expect_run() {
  expected_code=$1
  shift
  code=0
  "$PROGRAM" m.json --out out --timeout 20s "$@" > summary 2> log < /dev/null || code=$?
  diff - summary
  test "$code" = "$expected_code"
}

# expect_notices BUNDLE LINE... checks the lines of a bundle's file, apart from its headings.
expect_notices() {
  tail -n +2 "out/$1.NOTICE.txt" | grep -v -e '^====' -e '^$' > notices
  shift
  printf '%s\n' "$@" | diff - notices
}

# No shell reads the arguments.
cat > m.json <<'END'
{
  "components": {
    "zlib": {"script": "/bin/echo", "args": ["zlib", "license"]},
    "icons": {"script": "/bin/sh", "args": [
      "-c",
      "test $# = 4 && test \"$1\" = \"a b\" && test -z \"$2\" && test \"$3\" = \"*\" && test \"$4\" = '\"$HOME\"' && echo MIT",
      "sh", "a b", "", "*", "\"$HOME\""
    ]},
    "quiet": {"script": "/bin/echo", "args": []},
    "fonts": "/bin/uname"
  },
  "bundles": {"desktop": ["icons", "zlib", "fonts"], "server": ["zlib", "quiet"]}
}
END
expect_run 1 <<END
Complete bundles: 1 of 2
  desktop: complete
  server: INCOMPLETE, missing quiet
Failed extractors: 1 of 4
  quiet: printed nothing
END
expect_notices desktop MIT 'zlib license' "$(uname)"

# Each placeholder is filled in.
cat > m.json <<'END'
{
  "components": {
    "zlib": {
      "script": "/usr/bin/expr", "version": "1.3",
      "args": ["{component}-{version}, {component}", "=", "zlib-1.3, zlib"]
    },
    "icons": {"script": "/usr/bin/expr", "args": ["{component} in {bundle}", "=", "icons in desktop"]},
    "crypto": {"script": "/usr/bin/expr", "args": ["for {bundle}", "=", "for big server"]},
    "spare": {"script": "/bin/echo", "args": ["{bundle}"]}
  },
  "bundles": {"desktop": ["icons", "zlib"], "big server": ["zlib", "crypto"]}
}
END
expect_run 0 <<END
Complete bundles: 2 of 2
  desktop: complete
  big server: complete
Failed extractors: 0 of 3
END
expect_notices 'big server' 1 1

# Nothing else is, and nothing is filled in twice. Each script exits with its argument's length.
measure='"script": "/bin/sh", "args": ["-c", "exit ${#1}", "sh"'
cat > m.json <<END
{
  "components": {
    "{version}": {$measure, "{component}"], "version": "2"},
    "other": {$measure, "{Bundle}{}{"]},
    "nested": {$measure, "{{version}}"], "version": "1.3"},
    "late": {$measure, "{version}"], "version": "{component}!"}
  },
  "bundles": {"all": ["{version}", "other", "nested", "late"]}
}
END
expect_run 1 <<END
Complete bundles: 0 of 1
  all: INCOMPLETE, missing {version}, other, nested, late
Failed extractors: 4 of 4
  {version}: crashed with exit code 9
  other: crashed with exit code 11
  nested: crashed with exit code 5
  late: crashed with exit code 12
END

for args in '["v{version}"]' '["a\u0000b"]' '"--name zlib"'; do
  cat > m.json <<END
{
  "components": {
    "icons": {"script": "/bin/echo", "args": ["MIT"]},
    "zlib": {"script": "/bin/echo", "args": $args}
  },
  "bundles": {"desktop": ["icons", "zlib"]}
}
END
  expect_run 2 < /dev/null
  grep -q zlib log
  test "$(grep -c starting log)" = 0
done

cat > m.json <<'END'
{"components": {"caf\u00e9": {"script": "/bin/echo", "args": "x"}}, "bundles": {"all": ["caf\u00e9"]}}
END
expect_run 2 < /dev/null
grep -qxF 'notices: m.json: "components.café.args": must be a list' log

# These characters would reach the system as other bytes, but those on each side of them don't.
for members in '"script": "/bin/echo", "args": ["\udbff\udee9"]' \
  '"script": "/bin/echo", "version": "1\udbff\udee9", "args": ["v{version}"]' \
  '"script": "/bin/uname", "inputs": ["LICENSE\udbff\ude80"]' '"script": "notice\udbff\udeff"'; do
  cat > m.json <<END
{"components": {"icons": "/bin/uname", "zlib": {$members}}, "bundles": {"all": ["icons", "zlib"]}}
END
  expect_run 2 < /dev/null
  grep -q 'component "zlib" has a character from U+10FE80 to U+10FEFF' log
  test "$(grep -c starting log)" = 0
done

beside=$(printf '\364\217\271\277\364\217\274\200')
ln -s /bin/echo "echo$beside"
cat > m.json <<'END'
{
  "components": {"fonts": {"script": "echo\udbff\ude7f\udbff\udf00", "args": ["\udbff\ude7f\udbff\udf00"]}},
  "bundles": {"all": ["fonts"]}
}
END
expect_run 0 <<END
Complete bundles: 1 of 1
  all: complete
Failed extractors: 0 of 1
END
expect_notices all "$beside"

# cached_manifest CRYPTO_EXIT_CODE MORE_OF_FONTS
cached_manifest() {
  cat > m.json <<END
{
  "components": {
    "zlib": {"script": "/bin/echo", "args": ["{component}", "{version}"], "version": "1.3"},
    "crypto": {"script": "/bin/sh", "args": ["-c", "echo Apache; exit \$1", "sh", "$1"], "version": "3.0"},
    "icons": {"script": "/bin/echo", "args": ["MIT"]},
    "fonts": {"script": "/bin/uname", "version": "1"$2}
  },
  "bundles": {"desktop": ["icons", "zlib", "fonts"], "server": ["zlib", "crypto"]}
}
END
}

cached_manifest 0 ''
expect_run 0 --cache kept <<END
Complete bundles: 2 of 2
  desktop: complete
  server: complete
Failed extractors: 0 of 4
Reused notices: 0 of 4
END
expect_notices server 'zlib 1.3' Apache

cached_manifest 3 ', "args": []'
expect_run 1 --cache kept <<END
Complete bundles: 1 of 2
  desktop: complete
  server: INCOMPLETE, missing crypto
Failed extractors: 1 of 4
  crypto: crashed with exit code 3
Reused notices: 2 of 4
END
expect_notices desktop MIT 'zlib 1.3' "$(uname)"
