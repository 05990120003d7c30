# Notes

## Open questions
- **Is it enough to go by a large file's change time (ctime) within one run?** Only reading it for every
  component would notice every change, and that took minutes. Rule 8 now relies on the system to move
  that time. It doesn't on a disk such as FAT or sshfs, if the size and the modification time are put
  back. Nor does it always for a write through a memory mapping, though that's still noticed if the
  system said that the file was open for writing. For now, the rest of those rare changes can be missed.
- **May rule 6 lapse for two seconds if an interpreter stalls?** Stet gives up on a start after 30
  seconds, and holds up the whole program while it does. The script's own file is opened beforehand, with
  no limit, so it takes a stall in something else, such as the program on its `#!` line.

## Rules that always hold
1. A bundle's notices are in the order that I declared, whatever order the scripts finished in, and
   whether or not they were reused.
2. A component's script runs at most once in a run, however many bundles share it, and however long it
   waited for room. So a component that's in several bundles is refused if its `args` use `{bundle}`.
3. A bundle is called complete only if every component has a notice: its script exited cleanly and
   printed something in this run, or its notice was reused as rule 8 allows.
4. A script that fails, hangs or prints nothing makes every bundle that contains it incomplete, and
   no other bundle. An older notice never stands in for it.
5. A bundle's file is written only after all of its scripts have ended.
6. No more scripts run at once than I allowed, and one that hangs is stopped at its time limit, unless
   the run is suspended (see README.md). None is kept waiting to print, or called hung, because of large
   inputs, a slow cache or other scripts that are being started.
7. Output that was cut short at a limit is never used as a notice.
8. A reused notice is, byte for byte, one that was accepted for that same component, declared the same
   way, with the same bytes in its script and inputs, and the same arguments once they're filled in. So
   a notice that was printed for one `{bundle}` is never reused for another.
9. A script gets exactly its own component's arguments, filled in, and no others. A manifest is refused
   if an argument or a path has a character that would be changed on the way.
10. A manifest without `args` that's accepted gives the same results as before there were any, and the
    notices that earlier releases kept are still reused.

## Other rules
- A manifest is refused, before any script runs, if it has no bundles, an empty bundle, a component
  twice in one bundle, a component that isn't declared, a repeated or unknown JSON key, or a
  version or an input that's blank or null.
- A refusal shows a name as a JSON string with no needless escapes, such as `café` or `a\"b`, however the
  manifest spells it. In a path such as `components.NAME.args`, it's cut to 100 bytes.
- `"args": null` is refused. So is a mistake in the `args` of a component that's in no bundle, where
  `{bundle}` counts as empty.
- Arguments are checked once they're filled in, so a NUL in a version, or one of U+10FE80 to U+10FEFF,
  is only refused if `{version}` is used. Those characters are refused in the paths of a component that's
  in no bundle too, and in its inputs even without `--cache`.
- Arguments that are too long for Linux can't be passed, so they're refused. That's one of 128K or more,
  or a list that's over `getconf ARG_MAX`, usually 2M, counting 9 more bytes for each argument. The
  environment and the script's name share that room, and aren't counted. If they tip a list over, its
  script can't be started, and fails.
- A name can't be blank or hold control characters. A bundle's name can't hold a slash, and two
  bundles' names can't differ only in case, since they would share a file on some disks.
- Scripts start in the order that the bundles first name them. A component that's in no bundle isn't
  run. Two components that name the same script each run it once.
- Blank output is printing nothing. That covers Unicode's spaces and a byte-order mark, in UTF-8 or in
  UTF-16 that begins with one. Any other output is a notice, even a lone NUL byte.
- An incomplete bundle gets a file marked INCOMPLETE, under its usual name, so that it replaces an
  older complete one.
- `--timeout` is one limit, which each script gets in full, counted from its own start.
- A script whose file is slow to open is waited for, however long that takes, and those after it wait
  too. If the rest of its start takes over 30 seconds, it fails.
- What a failed script printed is left out of the files, since it may be only part of a notice.
- A notice is copied byte for byte, in any encoding. A newline is added if it doesn't end with one.
- At its time limit, a script and all that it started get SIGTERM, and SIGKILL a second later.
- A process that a script leaves behind has a second to finish. After that it's killed, and the script
  counts as failed even if it exited with 0, since its output may be cut short. If the time limit comes
  in that second, the script counts as hung.
- A script that reads from the terminal, as to ask for a password, is stopped and counts as failed.
- A script that can't be started for lack of open files is tried again each time that another ends, and
  those after it wait too. Only if no other is running does it fail. One that can't be started for any
  other reason fails at once, and isn't tried again.
- A script's starting line is logged when it starts or finally fails to, so one that's still waiting for
  room when a signal stops the run has no line.
- If standard error is full, as under a pager, the scripts carry on and the log's lines wait in memory,
  until the next one is logged. None is dropped, so the files aren't written until all have been read.
- Files are written once all the scripts of the run have ended. Ctrl-C, SIGTERM or SIGHUP before that
  stops the scripts and changes no bundle's file. During the writing, it stops that, and the summary is
  printed.
- A file is replaced whole or not at all. If it can't be, any older file stays, the summary says
  NOT WRITTEN, and the other files are still written. Files of other names are never touched.
- A bundle's file that's a symbolic link is NOT WRITTEN. If the manifest is a link, its scripts' paths
  start from the link's folder.
- A second run is refused while another is using the same output folder.
- The order of a component's inputs is part of how it's declared. `"inputs": []` is the same as none.
- A component's script and inputs are checked when its turn to start comes, and again once its script
  has ended. So it sees what an earlier script did to them. No script is started during that check, or
  while the cache is being read or written.
- A check reads the whole file, unless it's over 64K, this run has read it, and its inode, size,
  modification time and change time (ctime) are all still the same. That earlier reading only counts if
  the run had already watched the file stay that way for 0.1 seconds, or 2.1 if its times are in whole
  seconds, and no program was known to have it open for writing.
- After a signal, the scripts are stopped first. Then the run has up to a minute to keep the accepted
  notices that it hasn't kept yet, and warns of any that are left. A second Ctrl-C ends it at once.
- If two runs keep a notice for the same state of a component, the later one stays.
- A power cut may lose the notices that were kept just before it. Their scripts then run again.
