# notices

This program is for release engineers who have to ship the license notices of every component in a
software bundle. Each component has its own script that prints its notice, and a manifest says which
components are in which bundle. The program runs those scripts, several at once and each under a time
limit. Then it writes one notice file for each bundle, and says which bundles are complete.

## Running it

From the top of this project, build the program and run it on the example:

    stet build
    tmp/main example/bundles.json --out tmp/notices --timeout 30s --jobs 4

That writes desktop.NOTICE.txt and server.NOTICE.txt in tmp/notices. One of the example's scripts fails
on purpose, so the run exits with 1, and prints this after its log:

    Complete bundles: 1 of 2
      desktop: complete
      server: INCOMPLETE, missing crypto
    Failed extractors: 1 of 3
      crypto: crashed with exit code 1

| Option | Meaning |
|-|-|
| `-o`, `--out FOLDER` | Each `BUNDLE.NOTICE.txt` is written in this folder. It's required. A path that ends in `/.` is refused, so write `out` and not `out/.`. |
| `-t`, `--timeout DURATION` | Each script gets this long, such as `30s` or `5m`, counted from its own start. It's required. |
| `-j`, `--jobs N` | At most this many scripts run at once, 4 by default. If open files run short, the next script waits for room. |
| `--max-output SIZE` | A script that prints more than this is stopped, and fails. The default is `64M` (67,108,864 bytes). The limit is for each script, and output is held in memory. |
| `--cache FOLDER` | Accepted notices are kept in this folder, and reused for components that haven't changed. It's made if it's missing. |

The exit code is 0 if every bundle is complete, 1 if one isn't, 2 if the options, the manifest or a
folder were refused, and 3 if a file or the summary couldn't be written.

## The manifest

    {
      "components": {
        "parser": {"script": "parser/notice.sh", "inputs": ["parser/LICENSE"]},
        "icons": {"script": "icons/notice.sh", "version": "2.0", "args": ["{version}", "{bundle}"]},
        "crypto": "crypto/notice.sh"
      },
      "bundles": {
        "desktop": ["icons", "parser"],
        "server": ["parser", "crypto"]
      }
    }

A component is the path of its script, or an object in which only `script` is required. `version` is
any text, and `inputs` are the files that the notice depends on, located as scripts are. Those two are
for `--cache`. `args` are the script's arguments. A component that's in no bundle isn't run.

The private-use characters U+10FE80 to U+10FEFF can't be passed to the system, so a manifest that has one
in a path or a filled-in argument is refused.

A script is any executable file, named by a path that's absolute or starts from the manifest's folder.
It runs in its own folder, with its `args` and no input, and prints its notice on standard output. It has
all your rights, so use only a manifest that you trust.

A script gets your environment, except that variables whose names begin with `STET_` don't reach it. The
only one of those that Stet passes on is its own `STET_TREAT_AS_PRIVATE`.

A script that leaves a daemon running fails, even if it exits with 0, and the daemon is killed. So a
tool that starts one has to be run without it, as with Gradle's `--no-daemon`.

## Passing arguments

    "zlib": {
      "script": "tools/extract",
      "version": "1.3",
      "args": ["--name", "{component}-{version}", "--product", "{bundle}"]
    }

If zlib is in the bundle desktop, that runs `extract --name zlib-1.3 --product desktop` in tools/. Each
text is one argument, even if it's empty or holds spaces, quotes or `*`, and no shell reads it.
`"args": []` is the same as none.

| Anywhere in an argument | Becomes |
|-|-|
| `{component}` | The component's name |
| `{version}` | Its version |
| `{bundle}` | The name of the bundle that it's in |

All other text, braces included, is passed as written. What's been filled in isn't searched again, and
nothing is filled in outside `args`.

The manifest is refused, before any script starts, if a component's `args`:

- aren't a list of texts;
- use `{version}` when it has none;
- hold a NUL character, or are too long for the system to pass (see NOTES.md);
- use `{bundle}` when it's in more than one bundle.

**A script runs only once, so it can only be told one bundle.** If a component ships in several, and its
notice has to name each, declare it once for each bundle, as `zlib-desktop` and `zlib-server`.
The cost is that those are then its names: the section's heading and `{component}` read `zlib-desktop`,
and not `zlib`.

## Reusing notices

    tmp/main example/bundles.json --out tmp/notices --timeout 30s --cache tmp/kept

The second time, that only runs crypto's script, and the summary ends with:

    Reused notices: 2 of 3

A component with a version or inputs has its accepted notice kept. One with neither is always run, even
if it has `args`. The notice is reused, and the script isn't started, if all of these are as they were
when it was printed:

- the component's name;
- all that the manifest says of it, with its paths and `args` as they're written;
- its bundle's name, if its `args` use `{bundle}`;
- the bytes of its script and of each input, following links.

**A change to anything else goes unnoticed until you change the version.** That includes the
environment, a file that isn't in `inputs` (even if `args` name it), a tool that the script runs and the
script's permissions. So does a change to an input that's made and undone while the script runs.

A large file that many components share is only read a few times in a run, while it stays the same.

Between runs, file times and the checkout's location don't matter, and nor do the bundles, apart from
`{bundle}`. Notices of earlier states stay, so going back to an older release reuses them. Nothing is
pruned, and you can delete the folder between runs. Runs with different output folders can share it at
the same time. Anyone who can write to it can put a notice there, so share it only with people that you
trust.

- A failure is never kept, and an older notice never stands in for a script that fails.
- A notice isn't kept if the script or an input can't be read, is no regular file or differs after the
  script from what it was before, or if the cache can't be written. It's still used, the exit code
  doesn't change, and a warning in the log says why.
- A kept notice that's damaged, can't be read or is over `--max-output` counts as absent.
- A run that's stopped by a signal still keeps the notices that it had accepted.

**Projects that share a cache get each other's notice** for a component with the same name, declaration
and script, unless its inputs differ. So list the license files in `inputs`, or give each project a
cache of its own.

## What it writes

A file's first word is COMPLETE or INCOMPLETE. A section follows for each component, in the bundle's
order. This is the example's server.NOTICE.txt:

    INCOMPLETE license notices for server

    ==== parser ====
    Copyright 2026 The Parser Authors. Released under the MIT License.

    ==== crypto ====
    MISSING: its script crashed with exit code 1

Standard error gets a line of JSON when each script starts, and another when it ends or times out,
with its exit status and the end of its own errors, up to 1,000 bytes. A reused component has one
line, `reused`, in their place. A bundle's file doesn't show whether a notice was reused.

## Limits

- **A suspended run doesn't watch its scripts.** After Ctrl-Z, for example, they carry on. One that runs
  over its time limit but ends cleanly meanwhile is accepted, and a healthy one that's waiting to print
  can be called hung.
- **A stalled interpreter has the same effect for two seconds.** If the program on a script's `#!` line
  doesn't open within 30 seconds, the start is given up on, and that holds up the whole run.
- **Within a run, a change to a file over 64K is spotted by its change time (ctime).** That works even if
  its size and modification time are put back, except on a disk such as FAT or sshfs. A write through a
  memory mapping may not move that time either, and is then missed unless the system says that the file
  is open for writing.

## What's proved

`stet prove` shows that these hold for any manifest, whatever its scripts print and however they end.

- **The manifest.** If it's accepted, the run has its bundles and components as they're written, and no
  bundle is empty. No path or argument of a component that's run has a character that Stet would change.
- **Starting.** Each component's script is started at most once, with exactly its own arguments, filled
  in rightly for every bundle that it's in. It only fails for lack of open files if no other is running.
- **The options.** No more scripts run at once than `--jobs` allows, each is given the `--timeout` that
  you typed, and no more than `--max-output` is held of what it prints.
- **Notices.** A notice that isn't reused is exactly what its own script printed. That script exited
  with 0, and all of its output was read. If the notice is UTF-8, it isn't blank. A script that ends that
  cleanly can only be failed for printing nothing or too much.
- **Keeping.** Only an accepted notice is kept, for its own component, and only if a second check finds
  its script and inputs as they were before.
- **Reusing.** A reused notice is whole and within `--max-output`, and its script isn't started. It was
  kept under the same name, declaration and arguments, and the same digests of the script and inputs.
  Each digest comes from reading all of the file, then or earlier in the run.
- **Files.** None is saved until every script has ended. Each has a section for each component, in the
  bundle's order, with its whole notice or else its failure. The first word is COMPLETE exactly when they
  all have a notice.
- **The result.** The summary's counts and lists are those of the run. It calls a bundle complete only if
  every component has a notice and its file was saved, and the exit code is 0 only if that's true of all.
- **The log.** When standard error has room for only part of it, exactly the rest is kept for later.

The proofs trust Stet's libraries to parse the options, to start a script, and to say truly what it
printed and how it ended. That they only report on a script that's running is checked as the program
runs. The cache's proofs assume that no file changes while it's being read, that nobody forges an entry,
and that SHA-256 has no collisions.

## What's only tested

Everything else is only tested, which includes these jobs:

- **Refusing.** The tests cover which manifests and options are refused, and what the message says.
- **Paths.** They cover finding a script or an input, a script's folder and environment, the name of a
  bundle's file, and that no two bundles share one.
- **Running.** They cover using all of `--jobs`, the order of starts, waiting for room, and that arguments
  really arrive. They also cover stopping a script at its limits and no sooner, and that large inputs, a
  slow cache or a slow start don't hold up the others.
- **Verdicts.** They cover which failure a script is blamed for, including whether it printed nothing or
  too much, and spotting blank output in UTF-16.
- **The cache.** They cover that notices do get kept and reused, even those of earlier releases, and
  that runs can share a cache. They also cover telling that a large file hasn't changed since it was
  read, and finding the digest that was remembered for it.
- **Finishing.** They cover signals, keeping a second run out of the folder, replacing a file whole, and
  that the summary and the whole log are printed. They also cover that a good run exits with 0, and the
  other exit codes.

`stet test --scripts` runs the tests. Most use a simulated machine, with models and injected faults, and
the scripts in test/ run the built program on real processes. slow/busy.sh overloads the machine, so it's
run by hand.
