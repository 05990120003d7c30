# notices

Runs each component's own notice-extraction script, several at once and each under a time limit.
Then it writes one notice file for each bundle, and says which bundles are complete.

    stet build
    tmp/main example/bundles.json --out tmp/notices --timeout 30s --jobs 4

One of the example's scripts fails on purpose, so that exits with 1 and prints:

    Complete bundles: 1 of 2
      desktop: complete
      server: INCOMPLETE, missing crypto
    Failed extractors: 1 of 3
      crypto: crashed with exit code 1

| Option | Meaning |
|-|-|
| `-o`, `--out FOLDER` | Where to write each `BUNDLE.NOTICE.txt`. Required |
| `-t`, `--timeout DURATION` | The time limit for each script, such as `30s` or `5m`. Required |
| `-j`, `--jobs N` | The most scripts to run at once, 4 by default. If open files run short, the next script waits for room, and its time limit counts from its real start |
| `--max-output SIZE` | Stop and fail a script that prints more than this, `64M` (67,108,864 bytes) by default. The limit is for each script, and output is held in memory |
| `--cache FOLDER` | Keep accepted notices in this folder, and reuse those of components that haven't changed. It's made if it's missing |

The exit code is 0 if every bundle is complete, 1 if one isn't, 2 if the options, the manifest or a
folder were refused, and 3 if a file or the summary couldn't be written.

## The manifest

    {
      "components": {
        "parser": {"script": "parser/notice.sh", "inputs": ["parser/LICENSE"]},
        "icons": {"script": "icons/notice.sh", "version": "2.0", "args": ["{version}", "{bundle}"]},
        "crypto": "crypto/notice.sh"
      },
      "bundles": {
        "desktop": ["icons", "parser"],
        "server": ["parser", "crypto"]
      }
    }

A component is the path of its script, or an object in which only `script` is required. `version` is
any text, and `inputs` are the files that the notice depends on, located as scripts are. Those two are
for `--cache`. `args` are the script's arguments. The private-use characters U+10FE80 to U+10FEFF can't
be passed to the system, so a manifest that has one in a path or a filled-in argument is refused.

A script is any executable file, named by a path that's absolute or starts from the manifest's folder.
It runs in its own folder, with your environment, its `args` and no input, and prints its notice on
standard output. It has all your rights, so use only a manifest that you trust.

A script that leaves a daemon running fails, even if it exits with 0, and the daemon is killed. So a
tool that starts one has to be run without it, as with Gradle's `--no-daemon`.

## Passing arguments

    "zlib": {
      "script": "tools/extract",
      "version": "1.3",
      "args": ["--name", "{component}-{version}", "--product", "{bundle}"]
    }

If zlib is in the bundle desktop, that runs `extract --name zlib-1.3 --product desktop` in tools/. Each
text is one argument, even if it's empty or holds spaces, quotes or `*`, and no shell reads it.
`"args": []` is the same as none.

| Anywhere in an argument | Becomes |
|-|-|
| `{component}` | The component's name |
| `{version}` | Its version |
| `{bundle}` | The name of the bundle that it's in |

All other text, braces included, is passed as written. What's been filled in isn't searched again, and
nothing is filled in outside `args`.

The manifest is refused, before any script starts, if a component's `args`:

- aren't a list of texts;
- use `{version}` when it has none;
- hold a NUL character, or are too long for the system to pass (see NOTES.md);
- use `{bundle}` when it's in more than one bundle.

**A script runs only once, so it can only be told one bundle.** If a component ships in several, and its
notice has to name each, declare it once for each bundle, as `zlib-desktop` and `zlib-server`.
The cost is that those are then its names: the section's heading and `{component}` read `zlib-desktop`,
and not `zlib`.

## Reusing notices

    tmp/main example/bundles.json --out tmp/notices --timeout 30s --cache tmp/kept

The second time, that only runs crypto's script, and the summary ends with:

    Reused notices: 2 of 3

A component with a version or inputs has its accepted notice kept. One with neither is always run, even
if it has `args`. The notice is reused, and the script isn't started, if all of these are as they were
when it was printed:

- the component's name;
- all that the manifest says of it, with its paths and `args` as they're written;
- its bundle's name, if its `args` use `{bundle}`;
- the bytes of its script and of each input, following links.

**A change to anything else goes unnoticed until you change the version.** That includes the
environment, a file that isn't in `inputs` (even if `args` name it), a tool that the script runs and the
script's permissions. So does a change to an input that's made and undone while the script runs.

A large file that many components share is only read a few times in a run, while it stays the same.

Between runs, file times and the checkout's location don't matter, and nor do the bundles, apart from
`{bundle}`. Notices of earlier states stay, so going back to an older release reuses them. Nothing is
pruned, and you can delete the folder between runs. Runs with different output folders can share it at
the same time. Anyone who can write to it can put a notice there, so share it only with people that you
trust.

- A failure is never kept, and an older notice never stands in for a script that fails.
- A notice isn't kept if the script or an input can't be read, is no regular file or differs after the
  script from what it was before, or if the cache can't be written. It's still used, the exit code
  doesn't change, and a warning in the log says why.
- A kept notice that's damaged, can't be read or is over `--max-output` counts as absent.
- A run that's stopped by a signal still keeps the notices that it had accepted.

**Projects that share a cache get each other's notice** for a component with the same name, declaration
and script, unless its inputs differ. So list the license files in `inputs`, or give each project a
cache of its own.

## What it writes

A file's first word is COMPLETE or INCOMPLETE. A section follows for each component, in the bundle's
order. This is the example's server.NOTICE.txt:

    INCOMPLETE license notices for server

    ==== parser ====
    Copyright 2026 The Parser Authors. Released under the MIT License.

    ==== crypto ====
    MISSING: its script crashed with exit code 1

Standard error gets a line of JSON when each script starts, and another when it ends or times out,
with its exit status and the end of its own errors, up to 1,000 bytes. A reused component has one
line, `reused`, in their place. A bundle's file doesn't show whether a notice was reused.

## Limits

- **A suspended run doesn't watch its scripts,** which carry on, as after Ctrl-Z. One that runs over its
  time limit but ends cleanly meanwhile is accepted, and a healthy one that's waiting to print can be
  called hung.
- **A stalled interpreter has the same effect for two seconds.** If the program on a script's `#!` line
  doesn't open within 30 seconds, the start is given up on, and that holds up the whole run.
- **Within a run, a change to a file over 64K is spotted by its change time (ctime).** That works even if
  its size and modification time are put back, except on a disk such as FAT or sshfs. A write through a
  memory mapping may not move that time either, and is then missed unless the system says that the file
  is open for writing.

## What's proved

These hold for any manifest, whatever its scripts print and however they end. Each says where its proof
stops, and the limits that they share come after the list.

- **The manifest.** If it's accepted, the run's bundles are those in the file that you named, with
  their components in the order written and declared as written, and none is empty. Only components
  that are in a bundle are run. Which manifests are accepted is only tested.
- **Once.** A run starts each component's script at most once. A start is only tried again if it was
  refused for lack of open files.
- **Arguments.** A script is handed its own component's `args`, in order, and no others. They're filled
  in as above, and are right for every bundle that the component is in. None holds a NUL, and no
  argument or path of a component that's run holds a character that Stet would pass on as another byte.
  That the system then delivers them is only tested, and so are refusing `{version}` with no version and
  the limits on length.
- **`--jobs`.** No more scripts run at once than `--jobs` allows. That it runs that many when it can is
  only tested.
- **Waiting for room.** A script only fails for lack of open files if no other is still running. That
  it's tried again as soon as one ends, and keeps its place in the order, is only tested.
- **`--timeout`.** Each script is given the time limit that you typed, which is never changed. That it's
  stopped at that limit, and no sooner, is only tested.
- **`--max-output`.** No more than that is held of what a running script has printed. Its default, and
  that a script which prints more is stopped, are only tested.
- **Notices.** Unless it's reused, a component has a notice only if its own script exited with 0 and
  all of its output was read. The notice is exactly that output, and if it's UTF-8, it isn't only
  whitespace. A script that ends that cleanly can only be failed for printing nothing or too much. That
  those two verdicts are right is only tested, and so is spotting blank output in UTF-16.
- **Keeping.** Only a notice that was accepted in this run is kept, and only for the component whose
  script printed it. It isn't kept unless the script and its inputs, checked again, are as they were
  before it started. That accepted notices do get kept, even after a signal, is only tested.
- **Reusing.** A notice is only reused with `--cache`, for a component with a version or inputs, and its
  script is then never started. It's whole, and within `--max-output`. It was kept under the same name,
  the same declaration and the same filled-in arguments, with the same bytes in the script and in each
  input. That every notice which could be reused is, even one from before there were `args`, is only
  tested.
- **Checking a file.** For those two rules, a file is either read in full, or its digest is the one
  that's remembered for its present stamp. Only the true digest of a file that was judged to have
  settled is remembered. That the stamp is its inode, size and times, the judging, storing and finding a
  digest by its stamp, and that a shared file isn't read again, are only tested.
- **Files.** No bundle's file is saved until every script that ran has ended. What's saved is a title
  and then one section for each component, in the bundle's order, with its whole notice or else MISSING
  and its failure. The first word is COMPLETE exactly when every component has a notice.
- **The summary.** It calls a bundle complete only if every component has a notice and its file was
  saved. It calls every such bundle complete, unless it reports an error for that file. Its counts, its
  missing components and its failed extractors are exactly those of the run. That a summary is printed
  at all is only tested.
- **The exit code.** A run exits with 0 only if every bundle is complete and its file was saved. The
  other codes, and that a good run does exit with 0, are only tested.
- **The log.** When standard error has room for only part of the log, exactly the rest is kept for
  later. That each line joins the log, and that the rest is written at the end, are only tested.

The limits that they share:

- **Paths are only tested.** That covers finding the script or input that the manifest names, a script's
  working folder, the name and folder of a bundle's file, and that no two bundles share a file.
- **Stet's libraries are trusted** to parse the options, to start a script, and to say truly whether it
  started, what it printed and how it ended.
- **The cache's rules assume** that no file changes while it's being read, that nobody forges an entry,
  and that SHA-256 has no collisions.

## What's only tested

Besides what's named above: parsing the options, which kind of failure a script is blamed for,
signals, keeping a second run out of the folder, replacing a file whole, what the log says, sharing a
cache, how a refusal shows a name, and that large inputs, a slow cache or a slow start don't hold up the
running scripts. Those are tested on a simulated machine, against a model and with injected faults, and
the scripts in test/ run the built program on real processes. slow/busy.sh does that on a machine that it
overloads, so it's run by hand.

That Stet's `children` library only reports on a script that's running is checked at run time,
by a panic.
