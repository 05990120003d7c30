# Notes

## Rules that always hold
Rules 5 and 6 stop only where README.md says, under "Limits".

1. A bundle's notices are in the order that I declared, whatever order the scripts finished in, and
   whether or not they were reused.
2. A component's script runs at most once in a run, however many bundles share it, and however long it
   waited for room.
3. A bundle is called complete only if every component has a notice: its script exited cleanly and
   printed something in this run, or its notice was reused as rule 6 allows. A script that fails, hangs,
   prints nothing or is cut short at a limit makes every bundle that contains it incomplete, and no other
   bundle. Neither what it printed nor an older notice is used in its place.
4. A bundle's file is written only after all of its scripts have ended.
5. No more scripts run at once than I allowed, and one that hangs is stopped at its time limit. None is
   kept waiting to print, or called hung, because of large inputs, a slow cache or other scripts that are
   being started.
6. A reused notice is, byte for byte, one that was accepted for that same component, declared the same
   way, with the same bytes in its script and inputs, and the same arguments once they're filled in.
7. Notices that earlier releases kept are still reused.
8. A script gets exactly its own component's arguments, filled in, and no others. A manifest is refused
   if an argument or a path has a character that would be changed on the way.

## Other rules

### The manifest
- A manifest is refused, before any script runs, if it has no bundles, an empty bundle, a component
  twice in one bundle, a component that isn't declared, a repeated or unknown JSON key, a version or an
  input that's blank or null, or `"args": null`.
- A name can't be blank or hold control characters. A bundle's name can't hold a slash, and two
  bundles' names can't differ only in case, since they would share a file on some disks.
- Every component is checked in full, even without `--cache`, and even if it's in no bundle, where
  `{bundle}` counts as empty.
- Arguments are checked once they're filled in, so a character that can't be passed is only refused in
  a version if `{version}` is used.
- An argument is too long if it's 128K or more, and a list is if it's over `getconf ARG_MAX`, usually 2M,
  counting 9 more bytes for each argument. The environment and the script's name share that room, and
  aren't counted. If they tip a list over, its script can't be started, and fails.
- A refusal shows a name as a JSON string with no needless escapes, such as `café` or `a\"b`, however the
  manifest spells it. In a path such as `components.NAME.args`, it's cut to 100 bytes.
- If the manifest is a symbolic link, its paths start from the link's folder.

### Starting and stopping scripts
- Scripts start in the order that the bundles first name them, so one that has to wait holds up those
  after it. Two components that name the same script each run it once.
- A script whose file is slow to open is waited for, however long that takes. If the rest of its start
  takes over 30 seconds, it fails.
- A script that can't be started for lack of open files is tried again each time that another ends, and
  only fails if no other is running. One that can't be started for any other reason fails at once.
- At its time limit, a script and all that it started get SIGTERM, and SIGKILL a second later.
- A process that a script leaves behind has a second to finish before it's killed. If the time limit
  comes in that second, the script counts as hung.
- A script that reads from the terminal, as to ask for a password, is stopped and counts as failed.

### Notices and files
- Blank output is printing nothing. That covers Unicode's spaces and a byte-order mark, in UTF-8 or in
  UTF-16 that begins with one. Any other output is a notice, even a lone NUL byte.
- A notice is copied byte for byte, in any encoding. A newline is added if it doesn't end with one.
- Files are written once all the scripts of the run have ended. An incomplete bundle's file has its usual
  name, so that it replaces an older complete one. Files of other names are never touched.
- A file is replaced whole or not at all. If it can't be, or is a symbolic link, any older file stays,
  the summary says NOT WRITTEN, and the other files are still written.
- A second run is refused while another is using the same output folder.

### The cache
- The order of a component's inputs is part of how it's declared. `"inputs": []` is the same as none.
- A component's script and inputs are checked when its turn to start comes, and again once its script
  has ended. So it sees what an earlier script did to them. No script is started during that check, or
  while the cache is being read or written.
- A check reads the whole file, unless it's over 64K, this run has read it, and its inode, size,
  modification time and change time (ctime) are all still the same. That earlier reading only counts if
  the run had already watched the file stay that way for 0.1 seconds, or 2.1 if its times are in whole
  seconds, and no program was known to have it open for writing.
- If two runs keep a notice for the same state of a component, the later one stays.
- A power cut may lose the notices that were kept just before it. Their scripts then run again.

### Signals and the log
- Ctrl-C, SIGTERM or SIGHUP before the files are written stops the scripts and changes no bundle's file.
  The run then has up to a minute to keep the accepted notices that it hasn't kept yet, and warns of any
  that are left. A second Ctrl-C ends it at once. A signal during the writing stops that, and the summary
  is printed.
- A script's starting line is logged once its start has succeeded or finally failed. So if a signal stops
  the run, a script that's still waiting for room has no line. Nor has one that's in the middle of its
  start, though it may have begun, and is then killed.
- If standard error is full, as under a pager, the scripts carry on and the log's lines wait in memory,
  until the next one is logged. None is dropped, so the files aren't written until all have been read.
