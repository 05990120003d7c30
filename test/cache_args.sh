#!/bin/sh
# Notices are kept for components that have arguments.
. "$(dirname "$0")/helpers.sh"

# release CRYPTO_EXIT_CODE MORE_OF_FONTS
release() {
  manifest '
    "zlib": {"script": "/bin/echo", "args": ["{component}", "{version}"], "version": "1.3"},
    "crypto": {"script": "/bin/sh", "args": ["-c", "echo Apache; exit $1", "sh", "'"$1"'"], "version": "3.0"},
    "icons": {"script": "/bin/echo", "args": ["MIT"]},
    "fonts": {"script": "/bin/uname", "version": "1"'"$2"'}
  ' '"desktop": ["icons", "zlib", "fonts"], "server": ["zlib", "crypto"]'
}

release 0 ''
expect_run 0 --timeout 20s --cache kept <<END
Complete bundles: 2 of 2
  desktop: complete
  server: complete
Failed extractors: 0 of 4
Reused notices: 0 of 4
END
expect_notices server 'zlib 1.3' Apache

# Another argument is a change, but an empty list in place of none isn't.
release 3 ', "args": []'
expect_run 1 --timeout 20s --cache kept <<END
Complete bundles: 1 of 2
  desktop: complete
  server: INCOMPLETE, missing crypto
Failed extractors: 1 of 4
  crypto: crashed with exit code 3
Reused notices: 2 of 4
END
expect_notices desktop MIT 'zlib 1.3' "$(uname)"

# When a bundle is renamed, only the script that's told its name is run again.
rm -r kept out
components='
  "zlib": {"script": "/bin/echo", "args": ["{component}", "{version}"], "version": "1.3"},
  "icons": {"script": "/bin/echo", "args": ["for {bundle}"], "version": "2.0"}
'
manifest "$components" '"desktop": ["icons", "zlib"]'
expect_run 0 --timeout 5s --cache kept <<END
Complete bundles: 1 of 1
  desktop: complete
Failed extractors: 0 of 2
Reused notices: 0 of 2
END
cp out/desktop.NOTICE.txt earlier

manifest "$components" '"laptop": ["icons", "zlib"]'
expect_run 0 --timeout 5s --cache kept <<END
Complete bundles: 1 of 1
  laptop: complete
Failed extractors: 0 of 2
Reused notices: 1 of 2
END
diff - out/laptop.NOTICE.txt <<END
COMPLETE license notices for laptop

==== icons ====
for laptop

==== zlib ====
zlib 1.3
END
cmp earlier out/desktop.NOTICE.txt
