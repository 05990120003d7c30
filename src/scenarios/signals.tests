// A signal at each stage of a run.
import exec { Exec }
import unix
import server/scenarios { read_file, run_command, start_command, wait, write_file }
import ../helpers { prints }
import ../main { cached_command, command, logged, with_cached_example, with_example }

with scenarios

test "a signal stops the scripts, and leaves the files as they were" {
  (signal, exit_code) =
    each((unix.SignalKind.int, 130), (unix.SignalKind.term, 143), (unix.SignalKind.hup, 129))
  with_example(() => {
    write_file("out/app.NOTICE.txt", "older")
    process = start_command(command)
    wait(15s)
    process.signal(signal)
    expect process.wait_for_exit(5s) == exit_code
    expect Exec.signals.has(:term) and process.stdout() == ""
    expect process.stderr().contains(`"msg":"stopped","component":"a"`)
    expect process.stderr().ends_with("notices: interrupted, so no file was written\n")
    expect read_file("out/app.NOTICE.txt") == "older" and read_file("out/web.NOTICE.txt") is none
  })
}

test "a signal stops a run in which a script is waiting for room" {
  with_example(() => {
    process = start_command("{command} --jobs 2")
    wait(5s)
    Exec.spawn.answer_next(:failed(:too_many))
    wait(10s)
    process.signal(:term)
    expect process.wait_for_exit(5s) == 143
    expect Exec.calls == [["./a.sh"], ["./b.sh"]] and Exec.signals.has(:term)
    expect process.stderr().contains(`"msg":"stopped","component":"a"`)
    expect not process.stderr().contains(`"component":"c"`)
    expect process.stderr().ends_with("notices: interrupted, so no file was written\n")
    expect read_file("out/app.NOTICE.txt") is none
  })
}

test "a signal stops a run that's waiting to open a script, which is then never started" {
  with_example(() => {
    write_file("team/b.sh", "echo B")
    scenarios.set_disk_fault(:stalled("team/b.sh"))
    process = start_command(command)
    wait(5s)
    process.signal(:int)
    expect process.wait_for_exit(1s) == 130 and Exec.signals.has(:term)
    expect Exec.calls == [["./a.sh"]]
  })
}

test "a signal stops a run that's waiting to read an input" {
  with_cached_example(() => {
    scenarios.set_disk_fault(:stalled("team/LICENSE"))
    process = start_command(cached_command)
    wait(35s)
    process.signal(:int)
    expect process.wait_for_exit(1s) == 130 and Exec.calls == [["./a.sh"]]
    scenarios.set_disk_fault(:ok)
    expect logged(run_command(cached_command).stderr)[0] == "reused a"
  })
}

test "a signal changes no bundle's file, but the notices that were accepted are kept" {
  signal = each(unix.SignalKind.int, :term, :hup)
  with_cached_example(() => {
    process = start_command(cached_command)
    wait(15s)
    process.signal(signal)
    expect process.wait_for_exit(5s) is not none and read_file("out/web.NOTICE.txt") is none
    expect logged(run_command(cached_command).stderr)[..2] == ["starting a", "reused b"]
  })
}

test "after a signal, the scripts are stopped at once, and a slow cache gets a minute" {
  (path, stalled_for, lost) = each(
    ("kept", 55s, ""),
    ("team/LICENSE", 55s, ""),
    ("kept", 65s, "a b"),
    ("team/LICENSE", 65s, "b"),
  )
  with_cached_example(() => {
    // The signal comes while b's notice is being kept, and a's is waiting behind it.
    Exec.register("./c.sh", prints("C\n", after: 1h))
    process = start_command(cached_command)
    wait(5s)
    scenarios.set_disk_fault(:stalled(path))
    wait(30s)
    process.signal(:term)
    wait(100ms)
    expect Exec.signals.has(:term)
    wait(stalled_for)
    scenarios.set_disk_fault(:ok)

    expect process.wait_for_exit(1s) == 143 and read_file("out/cli.NOTICE.txt") is none
    expect process.stderr().ends_with("notices: interrupted, so no file was written\n")
    expect logged(process.stderr()).filter(line => line.starts_with("not kept"))
      == lost.words().map(name => "not kept {name}: the run was stopped, and time ran out")
    expect run_command(cached_command).stdout
      .ends_with("notices: {2 - lost.words().count()} of 3\n")
  })
}

test "a signal while the files are being written still gets a summary" {
  with_example(() => {
    scenarios.set_disk_fault(:slow(1s))
    process = start_command(command)
    expect scenarios.becomes_true(2m, () => read_file("out/web.NOTICE.txt") is not none)
    process.signal(:term)
    expect process.wait_for_exit(10s) == 143
    expect process.stdout().contains("  app: complete\n")
    expect process.stdout().contains("  cli: NOT WRITTEN, ")
    expect read_file("out/cli.NOTICE.txt") is none
  })
}
