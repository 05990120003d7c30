# Reviews

## 2027-01-07, at 994b7ad

Four bugs, of which one is slow and three are small. In no case that I tried was a bundle called
complete without a notice, a notice out of order, or a script run twice.

### Bugs, worst first

1. **With `--cache`, a large file that many components share turns a short run into minutes.**
   - Input: `head -c 500M /dev/urandom > sdk.tar`, and one bundle of 120 components, each
     `{"script": "/bin/echo", "args": ["{component}"], "inputs": ["sdk.tar"]}`. Run it twice with
     `--timeout 3s --cache c`.
   - Right: a few seconds. There's only 500 MB to check, which takes 0.8 s with one such component,
     and the cache is there to save time. NOTES.md says that each component's files are read at its
     turn, but not what that costs.
   - Seen: 165 s, and then 83 s with all 120 notices reused. Without `--cache` it takes 0.1 s.
   - A shared extractor, as in the ticket on `args`, does the same. With one of 80 MB as the script
     of 120 components, each with a version, the runs took 27 s and 13 s, against 0.1 s.
2. **The refusal of `args` that aren't a list of texts garbles a name that isn't ASCII.**
   - Input: `{"components": {"字体": {"script": "/bin/echo", "args": "--name x"}}, "bundles": {"all": ["字体"]}}`.
   - Right: exit code 2, and a message that "names the component" (the ticket), as the one for a NUL
     in an argument does.
   - Seen: exit code 2, and `"components.\x5cu5b57\x5cu4f53.args": must be a list`. `café` comes out
     as `caf\x5cu00e9`, and `a"b` as `a\x5c\x22b`. None of those can be found in the manifest.
3. **An output folder that ends in `/.` is refused.**
   - Input: any good manifest, with `--out out/.`, which is what `"$DEST/$SUB"` gives if SUB is `.`.
   - Right: the files are written in out/. `--out .`, `--out out/./` and `--cache out/.` all work.
   - Seen: exit code 2, and a message that names neither the option nor the folder: `(an invalid
     path, such as one with a name that's empty, . or .., or contains a slash): the path or the
     operation is invalid`.
4. **128 private-use characters are changed on their way to a script.** Few users will meet this.
   - Input: `{"script": "/bin/echo", "args": ["\udbff\udee9"]}`, which is U+10FEE9.
   - Right: the script gets its UTF-8, F4 8F BB A9, since a script gets exactly its own arguments
     (rule 9 of NOTES.md). Or else the manifest is refused, as one whose `args` can't be passed.
   - Seen: it gets the one byte E9, and the bundle is complete, with no warning. U+10FE80 to U+10FEFF
     all do this. Every other character but NUL arrives as written.

### Known gaps that could hurt, for the owner to decide

README.md or NOTES.md names each of these, and I saw each happen.

- **An old notice ships as COMPLETE after a file that's only named in `args` has changed.** With
  `{"script": "/bin/sh", "version": "1", "args": ["/abs/x.sh"]}` and `--cache`, I changed x.sh from
  `echo MIT` to `echo GPL`. The next run wrote MIT and exited with 0. `args` make it natural to run an
  extractor through its interpreter, and then a fix to the extractor goes unnoticed.
- **A wrong notice stays in the cache if an input is changed and put back while its script runs,** as
  by switching branches and back. LICENSE went from MIT to GPL to MIT during one run. The next run
  reused GPL, though the file said MIT.
- **`{bundle}` in a component that's in two bundles is refused,** though many components are in
  several. This is the open question in NOTES.md.
- **A suspended run doesn't keep to `--timeout`.** After 3 s under SIGSTOP with `--timeout 1s`, a
  script that took 2 s was accepted, and a healthy one that printed 590 KB was called hung.
- **The file of a bundle that's been renamed or dropped stays in `--out`, and still says COMPLETE.**
  Nothing warns of it, so a step that packs the whole folder would ship it.
- **Arguments that only the environment tips over ARG_MAX aren't refused up front.** With 16 of
  131,063 bytes, the script "couldn't be started: it's too large", and the exit code was 1, not 2.

### What else I tried, and found right

- Scripts that exit with 0 on SIGTERM, stop themselves, signal their group, close their output, leave
  helpers or daemons, read the terminal, write 2 GB of errors, or run this tool themselves.
- Odd names, and paths through links, `..` and folders that aren't UTF-8.
- The limits: 64M of output and a byte more, an argument of 131,071 bytes and a byte more, 200,000
  arguments, 20,000 components, 1,000 bundles of 2,000, and `--jobs 3000`. From 2,500 components to
  20,000, the time grew in proportion.
- Cache entries that were cut short or replaced by a link, a pipe or a folder, six runs on one cache,
  a cache with few open files, and a healthy script beside an input of 3 GB.
- One and two Ctrl-Cs while inputs were being read, SIGTERM, SIGKILL, an ignored SIGHUP, two runs on
  one output folder, and a log or a summary that was closed, full or not being read.

## 2027-01-07, a second review, at 21b33db

Two more bugs, both of which give a wrong verdict on the time limit. The program hasn't changed since
the review above, so its bugs and gaps still stand, and aren't repeated here.

### Bugs, worst first

1. **Under a high `--jobs`, a healthy script with a long notice is called hung.**
   - Input: `yes "Some license text" | head -c 30M > credits`, and one bundle of 601 components. The
     first one's script is `cat credits`. The other 600 share a script that computes for 0.15 s:
     `i=0; while [ $i -lt 60000 ]; do i=$((i+1)); done; echo ok`. Run it on 4 cores with
     `--timeout 10s --jobs 64`, and no cache.
   - Right: the bundle is complete. The `cat` takes 0.08 s alone, and prints under half of
     `--max-output`. The load doesn't explain it: a plain pool of 64 in Python ran the same scripts, and
     had all of that output in 1.3 s.
   - Seen: `hung, and was stopped at the time limit`, INCOMPLETE and exit code 1, in three runs of three,
     and again with the `cat` as the 101st component. No other script took 2 s. With `--jobs 4` it
     passes in 0.07 s.
   - It grows with the notice and with `--jobs`. At `--jobs 64`, 10 MB took 3.9 s beside 120 such
     scripts, and 60 MB beside 1,000 was called hung under `--timeout 30s`.
2. **While one script is slow to open, `--timeout` goes wrong for the others, in both directions.** A
   user would meet this with a script on a network disk that stalls.
   - Input: three bundles of one component each, in this order: `healthy` is `sleep 0.2; seq 100000`,
     `over` is `sleep 4; echo late`, and `slow` is `echo ok`. Run it with `--timeout 1s` and no cache,
     just after starting this, which makes any opening of the file `slow` wait for up to 6 s:

         python3 -c 'import fcntl as f, signal as s, time; s.signal(s.SIGIO, s.SIG_IGN)
         h = open("slow"); f.fcntl(h, f.F_SETLEASE, f.F_WRLCK); time.sleep(6)' &

   - Right: `healthy` is complete and `over` is stopped after 1 s, as they are without the stall. A
     timed-out script makes its bundle incomplete (SPEC.md), and rule 6 of NOTES.md only excuses a
     suspended run.
   - Seen: the opposite. `healthy` is called hung. `over` runs for all 4 s, and its bundle is called
     complete, with no warning. The run takes 6 s, and nothing is said against `slow`.

### Known gaps that could hurt, for the owner to decide

README.md or NOTES.md names each of these, and I saw each happen.

- **Two projects that share a cache can get each other's notices.** Each had
  `"core": {"script": "core/notice.sh", "version": "1.0"}`, with `cat LICENSE` as the script. The first
  one's LICENSE said MIT, and the second's GPL. The second shipped MIT as COMPLETE, and exited with 0.
  No file had changed, so README.md's advice to change the version doesn't prompt anyone here.
- **Output with nothing to read in it can count as a notice.** Each of these made a bundle COMPLETE: an
  empty UTF-16 file followed by `echo` (FF FE 0A), a blank line in UTF-32 or in UTF-16 with no mark, a
  lone color reset (`ESC[0m`), and a lone NUL.
- **A notice in UTF-16 gives a COMPLETE file in two encodings,** with no warning. Its text has a NUL
  after each letter, so `grep MIT` doesn't find it.

### What else I tried, and found right

- A run that inherits blocked signals, an ignored SIGCHLD, odd variables, or low limits on the stack or
  the size of files. With too few open files to start any script, it never exited with 0.
- A real terminal: Ctrl-C, Ctrl-\\, Ctrl-S and hanging up. A log on a socket or a terminal that isn't
  read, or in the same file as the summary. Control characters and bad UTF-8 in a script's errors.
- SIGTERM to the run and all of its scripts together, and at 79 random moments while 400 files were being
  written, after which the summary always matched the files. Stopping 1,500 scripts that ignore SIGTERM,
  and helpers under `timeout`, `setsid` or `set -m`, which all got SIGTERM and time to clean up.
- Odd spellings of `--out` and `--cache` (`/.` still fails as above), one folder for both, and both
  removed or replaced during a run. A script that's replaced while it runs, and cached inputs that are
  reached by a link and `..`.
- Manifests that are cut short, doubled or in UTF-16, 21 odd declarations, and the edges of each option.
- A notice of 2.3 GB that was kept and reused, 50,000 inputs, 40,000 bundles, and 8,000 cached components.
