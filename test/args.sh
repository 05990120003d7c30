#!/bin/sh
# Real programs that show which arguments they were given.
. "$(dirname "$0")/helpers.sh"

# No shell reads the arguments.
cat > m.json <<'END'
{
  "components": {
    "zlib": {"script": "/bin/echo", "args": ["zlib", "license"]},
    "icons": {"script": "/bin/sh", "args": [
      "-c",
      "test $# = 4 && test \"$1\" = \"a b\" && test -z \"$2\" && test \"$3\" = \"*\" && test \"$4\" = '\"$HOME\"' && echo MIT",
      "sh", "a b", "", "*", "\"$HOME\""
    ]},
    "quiet": {"script": "/bin/echo", "args": []},
    "fonts": "/bin/uname"
  },
  "bundles": {"desktop": ["icons", "zlib", "fonts"], "server": ["zlib", "quiet"]}
}
END
expect_run 1 --timeout 20s <<END
Complete bundles: 1 of 2
  desktop: complete
  server: INCOMPLETE, missing quiet
Failed extractors: 1 of 4
  quiet: printed nothing
END
expect_notices desktop MIT 'zlib license' "$(uname)"

# Each placeholder is filled in.
manifest '
  "zlib": {
    "script": "/usr/bin/expr", "version": "1.3",
    "args": ["{component}-{version}, {component}", "=", "zlib-1.3, zlib"]
  },
  "icons": {"script": "/usr/bin/expr", "args": ["{component} in {bundle}", "=", "icons in desktop"]},
  "crypto": {"script": "/usr/bin/expr", "args": ["for {bundle}", "=", "for big server"]},
  "spare": {"script": "/bin/echo", "args": ["{bundle}"]}
' '"desktop": ["icons", "zlib"], "big server": ["zlib", "crypto"]'
expect_run 0 --timeout 20s <<END
Complete bundles: 2 of 2
  desktop: complete
  big server: complete
Failed extractors: 0 of 3
END
expect_notices 'big server' 1 1

# Nothing else is, and nothing is filled in twice. Each script exits with its argument's length.
measure='"script": "/bin/sh", "args": ["-c", "exit ${#1}", "sh"'
manifest '
  "{version}": {'"$measure"', "{component}"], "version": "2"},
  "other": {'"$measure"', "{Bundle}{}{"]},
  "nested": {'"$measure"', "{{version}}"], "version": "1.3"},
  "late": {'"$measure"', "{version}"], "version": "{component}!"}
' '"all": ["{version}", "other", "nested", "late"]'
expect_run 1 --timeout 20s <<END
Complete bundles: 0 of 1
  all: INCOMPLETE, missing {version}, other, nested, late
Failed extractors: 4 of 4
  {version}: crashed with exit code 9
  other: crashed with exit code 11
  nested: crashed with exit code 5
  late: crashed with exit code 12
END

# The characters on each side of those that are refused arrive as they're written.
beside=$(printf '\364\217\271\277\364\217\274\200')
ln -s /bin/echo "echo$beside"
manifest '"fonts": {"script": "echo\udbff\ude7f\udbff\udf00", "args": ["\udbff\ude7f\udbff\udf00"]}' \
  '"all": ["fonts"]'
expect_run 0 --timeout 20s <<END
Complete bundles: 1 of 1
  all: complete
Failed extractors: 0 of 1
END
expect_notices all "$beside"
