// Scripts that can't be started at once, for lack of open files or on a slow disk.
import exec { Exec }
import json
import system
import server/scenarios { read_file, start_command, wait, write_file }
import ../helpers { FewJobs, Seconds, prints }
import ../main { LogEntry, command, install_one_bundle, with_example }

with scenarios

test "a script that's refused for lack of open files is started once another has ended" {
  with_example(() => {
    process = start_command("{command} --jobs 2")

    // b ends after 10s, and then there's no room for c until a ends too.
    wait(5s)
    Exec.spawn.answer_next(:failed(:too_many))
    wait(20s)
    expect Exec.calls == [["./a.sh"], ["./b.sh"]]
    expect process.wait_for_exit(1m) == 0
    expect Exec.calls == [["./a.sh"], ["./b.sh"], ["./c.sh"]]
  })
}

test "a script waits for just as many endings as it needs, and then --jobs are used again" {
  with_example(() => {
    seconds = [10, 20, 30, 50, 10, 10, 10]
    install_one_bundle(seconds.map(count => prints("MIT", Duration.from_seconds(count))))
    process = start_command("{command} --jobs 4")
    wait(5s)
    for _ in 0..2 { Exec.spawn.answer_next(:failed(:too_many)) }
    wait(24s)
    expect Exec.calls.size == 4
    wait(2s)
    expect Exec.calls.size == 7
    expect process.wait_for_exit(1m) == 0
  })
}

test "a script that can't be started for another reason fails at once, though others are running" {
  reason = each(system.FsError.busy, :other, :denied, :missing)
  with_example(() => {
    process = start_command("{command} --jobs 2")
    wait(5s)
    Exec.spawn.answer_next(:failed(reason))
    expect process.wait_for_exit(26s) == 1
    expect process.stdout().ends_with("of 3\n  c: couldn't be started: {reason}\n")
    expect Exec.calls == [["./a.sh"], ["./b.sh"]]
  })
}

type ShortList = List<Seconds> where it.size <= 8

test "whenever files run short, a script only fails for it if no other is running" (
  durations: ShortList,
  shortages: ShortList,
  jobs: FewJobs,
) {
  with_example(() => {
    // The time limit is only just enough for the slowest, so none of it can go on waiting.
    scripts = (durations + [9, 3, 9]).map(seconds => prints("MIT", Duration.from_seconds(seconds)))
    install_one_bundle(scripts)
    process = start_command("bundles.json --out out --timeout 9500ms --jobs {jobs}")
    for seconds in shortages {
      wait(Duration.from_seconds(seconds) / 2)
      Exec.spawn.answer_next(:failed(:too_many))
    }

    exit_code = process.wait_for_exit(5m)
    var started = List<Text>(), running = Set<Text>(), ran = List<Text>()
    for line in process.stderr().lines() {
      LogEntry { msg, component, problem } = json.decode<LogEntry>(line)
      if msg == "starting" {
        started.push(component)
        running.add(component)
        expect running.size <= jobs
        continue
      }

      expect running.swap_remove(component)
      if problem is none {
        ran.push(component)
      } else {
        expect problem == "couldn't be started: too many files are open" and running.is_empty()
      }
    }

    expect started == List.filled_by(scripts.size, index => "s{index}") and running.is_empty()
    expect Exec.calls.map(words => copy words[0])
      == started.filter(name => ran.has(name)).map(name => "./{name}")
    expect exit_code == if ran.size == scripts.size { 0 } else { 1 }
  })
}

test "a script that's slow to open is waited for, while the others are still read and timed" {
  hangs = each(false, true)
  with_example(() => {
    long = "A".repeat(200_000)  // This is more than a pipe holds.
    Exec.register("./a.sh", prints(long, after: if hangs { 90s } else { 30s }))
    write_file("team/b.sh", "echo B")
    scenarios.set_disk_fault(:stalled("team/b.sh"))
    process = start_command(command)
    wait(60500ms)
    expect Exec.signals.has(:term) == hangs
    wait(5m)
    expect Exec.calls == [["./a.sh"]]
    scenarios.set_disk_fault(:ok)

    expect process.wait_for_exit(1m) == if hangs { 1 } else { 0 }
    expect process.stdout().contains("  web: complete\n")
    expect read_file("out/cli.NOTICE.txt") is some(file) and file.contains(long) != hangs
  })
}
