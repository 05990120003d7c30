# notices

Runs each component's own notice-extraction script, several at once and each under a time limit.
Then it writes one notice file for each bundle, and says which bundles are complete.

    stet build
    tmp/main example/bundles.json --out tmp/notices --timeout 30s --jobs 4

One of the example's scripts fails on purpose, so that exits with 1 and prints:

    Complete bundles: 1 of 2
      desktop: complete
      server: INCOMPLETE, missing crypto
    Failed extractors: 1 of 3
      crypto: crashed with exit code 1

| Option | Meaning |
|-|-|
| `-o`, `--out FOLDER` | Where to write each `BUNDLE.NOTICE.txt`. Required |
| `-t`, `--timeout DURATION` | The time limit for each script, such as `30s` or `5m`. Required |
| `-j`, `--jobs N` | How many scripts to run at once, 4 by default |
| `--max-output SIZE` | Stop and fail a script that prints more than this, such as `64M`. Output is held in memory, and by default has no limit |

The exit code is 0 if every bundle is complete, 1 if one isn't, 2 if the options, the manifest or the
folder were refused, and 3 if a file or the summary couldn't be written.

## The manifest

    {
      "components": {
        "parser": "parser/notice.sh",
        "icons": "icons/notice.sh",
        "crypto": "crypto/notice.sh"
      },
      "bundles": {
        "desktop": ["icons", "parser"],
        "server": ["parser", "crypto"]
      }
    }

A script is any executable file, named by a path that's absolute or starts from the manifest's folder.
It runs in its own folder, with your environment, no arguments and no input, and prints its notice on
standard output. It has all your rights, so use only a manifest that you trust.

## What it writes

A file's first word is COMPLETE or INCOMPLETE. A section follows for each component, in the bundle's
order. This is the example's server.NOTICE.txt:

    INCOMPLETE license notices for server

    ==== parser ====
    Copyright 2026 The Parser Authors. Released under the MIT License.

    ==== crypto ====
    MISSING: its script crashed with exit code 1

Standard error gets a line of JSON when each script starts, and another when it ends or times out,
with its exit status and the last 1,000 bytes of its own errors.

## What's proved

- A script's output is accepted as a notice exactly when it exited with 0, all of its output was read,
  and that wasn't only whitespace.
- A file's text begins with COMPLETE exactly when every component of the bundle has such a notice.
- After its title, that text is one section for each component, in the bundle's order, and a
  component's section has its whole notice.
- No component's script is started twice in a run, and the runner never holds more than `--jobs`
  running scripts.
- No file is saved until every component of every bundle has an outcome.
- The exit code that goes with the summary is 0 exactly when every bundle is complete and no failed
  write was recorded.

## What's only tested

Reading the options and the manifest, collecting each script's output, noticing that it has ended,
time limits, signals, saving each text under the right name, and what the summary and the log say.
Those are tested on a simulated machine, against a model and with injected faults, and the scripts in
test/ run the built program on real processes.
