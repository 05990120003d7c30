#!/bin/sh
# Runs the built program, $PROGRAM, with a cache, on components that share a large file.
set -eu

# expect_reused COUNT OPTION... gives a run far less time than reading for each component would take.
expect_reused() {
  count=$1
  shift
  timeout 30 "$PROGRAM" m.json --out out --timeout 20s --cache kept "$@" > summary 2> log
  grep -qx "Reused notices: $count" summary
  test "$(grep -c '"warn"' log)" = 0
}

# manifest DECLARATION [FIRST] has 120 such components in one bundle, whose list begins with FIRST.
manifest() {
  cat > m.json <<END
{
  "components": {"make": "make", $(seq -f "\"c%g\": $1" -s , 120)},
  "bundles": {"all": [${2:-} $(seq -f '"c%g"' -s , 120)]}
}
END
}

printf '#!/bin/sh\ntruncate -s 500M sdk.tar\necho done\n' > make
printf '#!/bin/sh\necho "$1"\nexit\n' > extract
truncate -s 500M extract
chmod +x make extract

# The input is made by the run itself, just before it's needed.
with_input='{"script": "/bin/echo", "args": ["{component}"], "inputs": ["sdk.tar"]}'
manifest "$with_input" '"make",'
expect_reused '0 of 121' --jobs 1
manifest "$with_input"
expect_reused '120 of 120'

manifest '{"script": "extract", "args": ["{component}"], "version": "1"}'
expect_reused '0 of 120'
expect_reused '120 of 120'

# A change during a run is noticed, though the size and the time are put back. Before it, there's
# a pause, and then a component that finds the file as it was.
printf '#!/bin/sh\nsleep 0.5\necho done\n' > pause
printf '#!/bin/sh\nhead -c 3 LICENSE\n' > show
cat > edit <<'END'
#!/bin/sh
touch -r LICENSE was
printf GPL | dd of=LICENSE conv=notrunc
touch -r was LICENSE
echo done
END
chmod +x pause show edit
shows='{"script": "show", "inputs": ["LICENSE"]}'

# expect_noticed SIZE
expect_noticed() {
  rm -rf kept
  printf MIT > LICENSE
  truncate -s "$1" LICENSE
  components="\"pause\": \"pause\", \"edit\": \"edit\", \"a\": $shows, \"b\": $shows, \"c\": $shows"
  echo "{\"components\": {$components}, \"bundles\": {\"all\": [\"a\", \"b\", \"c\"]}}" > m.json
  expect_reused '0 of 3'
  sed -i 's/"a", "b", "c"/"a", "pause", "b", "edit", "c"/' m.json
  expect_reused '2 of 5' --jobs 1
  test "$(tail -n 1 out/all.NOTICE.txt)" = GPL
}

expect_noticed 4
expect_noticed 5M

# Nor does a program that has the file mapped get a change past it, though that moves no time at all.
printf '#!/bin/sh\ntouch go\nuntil test -e gone; do sleep 0.1; done\necho done\n' > edit
timeout 60 python3 -c 'import mmap, os, time
mapped = mmap.mmap(os.open("LICENSE", os.O_RDWR), 0)
mapped[:3] = b"MIT"
open("ready", "w").close()
while not os.path.exists("go"): time.sleep(0.1)
mapped[:3] = b"BSD"
open("gone", "w").close()' &
for _ in $(seq 100); do test -e ready && break || sleep 0.1; done
expect_reused '2 of 5' --jobs 1
wait
test "$(tail -n 1 out/all.NOTICE.txt)" = BSD
