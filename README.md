# notices

Runs each component's own notice-extraction script, several at once and each under a time limit.
Then it writes one notice file for each bundle, and says which bundles are complete.

    stet build
    tmp/main example/bundles.json --out tmp/notices --timeout 30s --jobs 4

One of the example's scripts fails on purpose, so that exits with 1 and prints:

    Complete bundles: 1 of 2
      desktop: complete
      server: INCOMPLETE, missing crypto
    Failed extractors: 1 of 3
      crypto: crashed with exit code 1

| Option | Meaning |
|-|-|
| `-o`, `--out FOLDER` | Where to write each `BUNDLE.NOTICE.txt`. Required |
| `-t`, `--timeout DURATION` | The time limit for each script, such as `30s` or `5m`. Required |
| `-j`, `--jobs N` | The most scripts to run at once, 4 by default. If open files run short, the next script waits for room, and its time limit counts from its real start |
| `--max-output SIZE` | Stop and fail a script that prints more than this, `64M` (67,108,864 bytes) by default. The limit is for each script, and output is held in memory |

The exit code is 0 if every bundle is complete, 1 if one isn't, 2 if the options, the manifest or the
folder were refused, and 3 if a file or the summary couldn't be written.

## The manifest

    {
      "components": {
        "parser": "parser/notice.sh",
        "icons": "icons/notice.sh",
        "crypto": "crypto/notice.sh"
      },
      "bundles": {
        "desktop": ["icons", "parser"],
        "server": ["parser", "crypto"]
      }
    }

A script is any executable file, named by a path that's absolute or starts from the manifest's folder.
It runs in its own folder, with your environment, no arguments and no input, and prints its notice on
standard output. It has all your rights, so use only a manifest that you trust.

A script that leaves a daemon running fails, even if it exits with 0, and the daemon is killed. So a
tool that starts one has to be run without it, as with Gradle's `--no-daemon`.

A suspended run, as after Ctrl-Z, doesn't watch its scripts, which carry on. One that runs over its
time limit but ends cleanly meanwhile is accepted, and a healthy one that's waiting to print can be
called hung.

## What it writes

A file's first word is COMPLETE or INCOMPLETE. A section follows for each component, in the bundle's
order. This is the example's server.NOTICE.txt:

    INCOMPLETE license notices for server

    ==== parser ====
    Copyright 2026 The Parser Authors. Released under the MIT License.

    ==== crypto ====
    MISSING: its script crashed with exit code 1

Standard error gets a line of JSON when each script starts, and another when it ends or times out,
with its exit status and the end of its own errors, up to 1,000 bytes.

## What's proved

These hold for any manifest, and for scripts that do anything. Each says where its proof stops.

- **The manifest.** If it's accepted, the run's bundles are those in the file that you named, with
  their components in the order written, and none is empty. Only components that are in a bundle are
  run. Which manifests are accepted is only tested.
- **Once.** A run starts at most one process for each component. A start is only tried again if it was
  refused for lack of open files. Turning the manifest's path into a program and a working folder is
  only tested.
- **`--jobs`.** A script is started only while fewer than `--jobs` have been started and not yet seen
  to end. That all of those slots get used is only tested.
- **Waiting for room.** A start that's refused for lack of open files only becomes the script's outcome
  if every script before it has been seen to end. That it's tried again as soon as one ends, and keeps
  its place in the order, is only tested.
- **`--timeout`.** Each script is handed to Stet's `children` library with the time limit that you
  typed, which is never changed. That it's then stopped on time is only tested.
- **`--max-output`.** No more than that is kept of what a running script has printed. Its default, and
  that a script which prints more is stopped, are only tested.
- **Notices.** A component has a notice only if its own script exited with 0 and all of its output was
  read. The notice is exactly that output, and if it's UTF-8, it isn't only whitespace. A script that
  ended that way can only be failed for printing nothing or too much. That it really did is only
  tested, and so is spotting blank output in UTF-16.
- **Files.** None is saved until every script has been seen to end. What's saved is a title and then one
  section for each component, in the manifest's order, with its whole notice or else MISSING and its
  failure. The first word is COMPLETE exactly when every component has a notice. How the file's name
  is spelled, and that no two bundles share one, are only tested.
- **The summary.** It calls a bundle complete exactly when every component has a notice and no error
  was recorded for its file, and then that file was saved. Its counts, its missing components and its
  failed extractors are exactly those of the run. That a summary is printed at all is only tested.
- **The exit code.** A run exits with 0 only if every bundle is complete and its file was saved. The
  other codes, and that a good run does exit with 0, are only tested.
- **The log.** When standard error takes only some of the lines that are waiting, or part of one, exactly
  the rest is kept for later. Queuing each line, and writing what's left at the end, are only tested.

The proofs start from the options as Stet's `cli` library parsed them, and take the word of `children`
for what each process printed and how it ended, and of `exec` that a script which it refused for lack of
open files didn't run.

## What's only tested

Besides what's named above: parsing the options, which kind of failure a script is blamed for,
signals, keeping a second run out of the folder, replacing a file whole, and what the log says.
Those are tested on a simulated machine, against a model and with injected faults, and the scripts in
test/ run the built program on real processes.

That `children` only reports on a script that's running is checked at run time, by a panic.
