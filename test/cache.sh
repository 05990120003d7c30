#!/bin/sh
# A series of releases that share one cache.
. "$(dirname "$0")/helpers.sh"

script good 'echo notice'
script bad 'exit 1'
mkdir -p checkout/icons
cd checkout
echo MIT > icons/LICENSE

zlib='{"script": "../good", "version": "1.3"}'
icons='{"script": "../good", "inputs": ["icons/LICENSE"]}'
crypto='{"script": "../bad", "version": "3.0"}'
bundles='"desktop": ["icons", "zlib"], "server": ["zlib", "crypto", "fonts"]'

# expect_release CODE OPTION... is expect_run, for the components and bundles as they're now set.
expect_release() {
  manifest '
    "zlib": '"$zlib"', "icons": '"$icons"', "crypto": '"$crypto"',
    "fonts": "../good", "spare": {"script": "../good", "version": "1"}
  ' "$bundles"
  expect_run "$@" --timeout 20s
}

for reused in 0 2; do
  expect_release 1 --cache kept/notices <<END
Complete bundles: 1 of 2
  desktop: complete
  server: INCOMPLETE, missing crypto
Failed extractors: 1 of 4
  crypto: crashed with exit code 1
Reused notices: $reused of 4
END
done

# One script is mended, and an input changes.
crypto='{"script": "../good", "version": "3.0"}'
echo BSD > icons/LICENSE
expect_release 0 --cache kept/notices <<END
Complete bundles: 2 of 2
  desktop: complete
  server: complete
Failed extractors: 0 of 4
Reused notices: 1 of 4
END

# The input goes back to what it was, and no older notice stands in for a script that now fails.
echo MIT > icons/LICENSE
zlib='{"script": "../bad", "version": "1.4"}'
expect_release 1 --cache kept/notices <<END
Complete bundles: 0 of 2
  desktop: INCOMPLETE, missing zlib
  server: INCOMPLETE, missing zlib
Failed extractors: 1 of 4
  zlib: crashed with exit code 1
Reused notices: 2 of 4
END

zlib='{"script": "../good", "version": "1.3"}'
expect_release 1 --cache kept/notices --max-output 2 <<END
Complete bundles: 0 of 2
  desktop: INCOMPLETE, missing icons, zlib
  server: INCOMPLETE, missing zlib, crypto, fonts
Failed extractors: 4 of 4
  icons: printed more than --max-output allows
  zlib: printed more than --max-output allows
  crypto: printed more than --max-output allows
  fonts: printed more than --max-output allows
Reused notices: 0 of 4
END

expect_release 0 <<END
Complete bundles: 2 of 2
  desktop: complete
  server: complete
Failed extractors: 0 of 4
END

# The bundles and the checkout's place don't matter. An input that's missing or is no regular file
# gets a warning, and a pipe isn't waited for.
mv ../checkout ../moved
mkfifo icons/PIPE
bundles='"all": ["fonts", "crypto", "zlib", "icons"]'
reused=1
for input in icons/GONE icons/PIPE /dev/zero icons; do
  icons="{\"script\": \"../good\", \"inputs\": [\"icons/LICENSE\", \"$input\"]}"
  crypto='{"script": "../good", "version": "3.1"}'
  expect_release 0 --cache kept/notices <<END
Complete bundles: 1 of 1
  all: complete
Failed extractors: 0 of 4
Reused notices: $reused of 4
END
  grep -q "\"warn\",\"msg\":\"not kept\",\"component\":\"icons\",\"problem\":\".*$input: " log
  reused=2
done

# A pipe in place of an entry isn't waited for either, and is replaced. The cache may be a link.
for entry in kept/notices/*; do rm "$entry" && mkfifo "$entry"; done
ln -s kept/notices link
for reused in 0 2; do
  expect_release 0 --cache link <<END
Complete bundles: 1 of 1
  all: complete
Failed extractors: 0 of 4
Reused notices: $reused of 4
END
done
