// These tests run the real main on a simulated machine, with fake scripts and simulated time.
import exec { Script }
import json
import unix
import server/scenarios { CommandResult, read_file, run_command, start_command, wait, write_file }
import ./helpers { FewJobs, Seconds, manifest_text, prints }

with scenarios

const example = """
  \{
    "components": \{"a": "a.sh", "b": "team/b.sh", "c": "c.sh", "unused": "unused.sh"},
    "bundles": \{"app": ["a", "b"], "web": ["c", "b"], "cli": ["a"]}
  }
  """

const command = "bundles.json --out out --timeout 1m"

fn write_manifest(components: Str, bundles: Str) {
  write_file("bundles.json", manifest_text(components, bundles))
}

// Runs a test's commands on a machine that has the example, whose scripts end in the order b, c, a.
fn with_example(scene: fn()) {
  scenarios.run(main, autostart: false, files: [("bundles.json", example)], () => {
    Exec.register("./a.sh", prints("A\n", after: 30s))
    Exec.register("./b.sh", prints("B\n", after: 10s))
    Exec.register("./c.sh", prints("C\n", after: 20s))
    scene()
  })
}

const complete_app = "COMPLETE license notices for app\n\n==== a ====\nA\n\n==== b ====\nB\n"

test "each bundle gets its file, and a shared script runs once" {
  with_example(() => {
    result = run_command(command)
    expect result.exit_code == 0 and result.stdout.starts_with("Complete bundles: 3 of 3\n")
    expect read_file("out/app.NOTICE.txt") == complete_app
    expect read_file("out/web.NOTICE.txt")
      == "COMPLETE license notices for web\n\n==== c ====\nC\n\n==== b ====\nB\n"
    expect Exec.calls == [["./a.sh"], ["./b.sh"], ["./c.sh"]]
  })
}

test "a shared script that hangs marks its bundles, and replaces their older files" {
  with_example(() => {
    write_file("out/app.NOTICE.txt", complete_app)
    Exec.register("./b.sh", prints("B\n", after: 2m))
    result = run_command(command)
    expect result.exit_code == 1
    expect result.stdout == """
      Complete bundles: 1 of 3
        app: INCOMPLETE, missing b
        web: INCOMPLETE, missing b
        cli: complete
      Failed extractors: 1 of 3
        b: hung, and was stopped at the time limit

      """
    expect read_file("out/app.NOTICE.txt") is some(file) and file.starts_with("INCOMPLETE")
    expect result.stderr.contains(`"level":"warn","msg":"timed out","component":"b"`)
  })
}

test "a file that can't be written is reported, and the others are still written" {
  with_example(() => {
    write_file("out/app.NOTICE.txt/in-the-way", "")
    result = run_command(command)
    expect result.exit_code == 3 and result.stdout.contains("  app: NOT WRITTEN, ")
    expect read_file("out/web.NOTICE.txt") is not none
  })
}

test "files of other names are left alone" {
  with_example(() => {
    others: List<Text> = ["out/retired.NOTICE.txt", "out/app.NOTICE.txt.bak", "out/app"]
    for path in others { write_file(path, "older") }
    expect run_command(command).exit_code == 0
    for path in others { expect read_file(path) == "older" }
  })
}

test "two components that name the same script each run it once" {
  with_example(() => {
    write_manifest(`{"x": "a.sh", "y": "a.sh"}`, `{"app": ["y", "x"]}`)
    expect run_command(command).exit_code == 0
    expect Exec.calls == [["./a.sh"], ["./a.sh"]]
  })
}

test "a bad manifest, folder or option is refused before any script runs" {
  with_example(() => {
    write_file("bad.json", `{"components": {"a": "a.sh"}, "bundles": {"x": ["a", "b"]}}`)
    expect run_command("bad.json -o out -t 1m") == CommandResult {
      exit_code: 2,
      stderr: "notices: bad.json: bundle \"x\" lists \"b\", which isn't declared\n",
    }

    expect run_command("none.json -o out -t 1m")
      == CommandResult { exit_code: 2, stderr: "notices: none.json: no such file or folder\n" }
    for options in ["-o bad.json -t 1m", "-o out -t 0s", "-o out -t 1m -j 0", "-o out", "-t 1m"] {
      expect run_command("bundles.json {options}").exit_code == 2
    }

    expect Exec.calls.is_empty()
  })
}

test "a signal stops the scripts, and leaves the files as they were" {
  (signal, exit_code) =
    each((unix.SignalKind.int, 130), (unix.SignalKind.term, 143), (unix.SignalKind.hup, 129))
  with_example(() => {
    write_file("out/app.NOTICE.txt", "older")
    process = start_command(command)
    wait(15s)
    process.signal(signal)
    expect process.wait_for_exit(5s) == exit_code
    expect Exec.signals.has(:term) and process.stdout() == ""
    expect process.stderr().contains(`"msg":"stopped","component":"a"`)
    expect process.stderr().ends_with("notices: interrupted, so no file was written\n")
    expect read_file("out/app.NOTICE.txt") == "older" and read_file("out/web.NOTICE.txt") is none
  })
}

test "a signal while the files are being written still gets a summary" {
  with_example(() => {
    scenarios.set_disk_fault(:slow(1s))
    process = start_command(command)
    expect scenarios.becomes_true(2m, () => read_file("out/web.NOTICE.txt") is not none)
    process.signal(:term)
    expect process.wait_for_exit(10s) == 143
    expect process.stdout().contains("  app: complete\n")
    expect process.stdout().contains("  cli: NOT WRITTEN, ")
    expect read_file("out/cli.NOTICE.txt") is none
  })
}

test "a second run can't use the same folder at the same time, but can use another" {
  with_example(() => {
    first = start_command(command)
    wait(1s)
    expect run_command(command)
      == CommandResult { exit_code: 2, stderr: "notices: another run is writing to out\n" }
    expect run_command("bundles.json --out other --timeout 1m").exit_code == 0
    expect first.wait_for_exit(1m) == 0
    expect read_file("out/app.NOTICE.txt") == complete_app
    expect run_command(command).exit_code == 0
  })
}

test "whatever fails, a file is never left half written, and success means that it's there" {
  with_example(() => {
    write_file("out/app.NOTICE.txt", "older")
    result = simulate(() => run_command(command))
    file = read_file("out/app.NOTICE.txt") else panic("the file is gone")
    if result.exit_code == 0 or file.starts_with("COMPLETE") {
      expect file == complete_app
    } else {
      expect file == "older" or (file.starts_with("INCOMPLETE") and file.contains("MISSING"))
    }

    if result.stdout.contains("  app: complete\n") { expect file == complete_app }
    for script in ["./a.sh", "./b.sh", "./c.sh"] {
      expect Exec.calls.count(words => words[0] == script) <= 1
    }
  })
}

test "a script that prints over --max-output is stopped, and fails even if it exits cleanly" {
  with_example(() => {
    Exec.register("./a.sh", prints("a".repeat(1024), after: 0s))
    Exec.register("./b.sh", prints("b".repeat(1025), after: 0s))
    Exec.register("./c.sh", Script { steps: [:stdout("c".repeat(2000)), :sleep(1h)] })
    process = start_command("{command} --max-output 1K")
    expect process.wait_for_exit(5s) == 1
    expect process.stdout().ends_with("""
      Failed extractors: 2 of 3
        b: printed more than --max-output allows
        c: printed more than --max-output allows

      """)
    expect run_command("{command} --max-output lots").exit_code == 2
  })
}

test "--help gives the default of --max-output" {
  with_example(() => {
    help = run_command("--help").stdout
    expect help.contains("stop a script that prints more than this (64M by default)\n")
  })
}

// Replaces bundles.json with one bundle, "all", whose components s0, s1 and so on run these
// scripts.
fn install_one_bundle(scripts: [Script]) {
  var components = Map<Text, Text>()
  for index, script in scripts {
    components["s{index}"] = "s{index}"
    Exec.register("./s{index}", script)
  }

  write_manifest(json.encode(components), "\{\"all\": {json.encode(components.keys())}}")
}

test "exactly as many scripts run at once as --jobs says, and 4 without it" {
  (option, jobs) = each(("", 4), ("-j 1", 1), ("--jobs 2", 2), ("--jobs 11", 11), ("-j 99", 99))
  with_example(() => {
    install_one_bundle(List.filled(12, prints("MIT", after: 10s)))
    process = start_command("{command} {option}")

    // Halfway through each round, the earlier rounds have ended and this one is running.
    wait(5s)
    for round in 1..=12.ceil_div(jobs) {
      expect Exec.calls.size == min(round * jobs, 12)
      wait(10s)
    }

    expect process.wait_for_exit(1s) == 0
  })
}

test "a script gets SIGTERM when --timeout is over, and SIGKILL a second later" {
  (option, limit) = each(("-t 500ms", 500ms), ("--timeout 7s", 7s), ("--timeout 2h", 2h))
  with_example(() => {
    install_one_bundle([Script { steps: [:sleep(24h)], ignores_signals: true }])
    process = start_command("bundles.json --out out {option}")

    wait(limit - 100ms)
    expect Exec.signals.is_empty()
    wait(200ms)
    expect Exec.signals.has(:term)
    wait(800ms)
    expect not Exec.signals.has(:kill)
    wait(200ms)
    expect Exec.signals.has(:kill) and process.wait_for_exit(1s) == 1
  })
}

test "each script gets all of --timeout and no more, however long it waited for its turn" {
  with_example(() => {
    (in_time, late) = (prints("MIT", after: 9900ms), prints("MIT", after: 10100ms))

    // The last one carries on after SIGTERM, and exits with 0 before it would be killed.
    install_one_bundle([late, in_time, late, in_time, Script { ..late, ignores_signals: true }])
    result = run_command("bundles.json --out out --timeout 10s --jobs {each(1, 2, 5)}")
    expect result.exit_code == 1
    expect result.stdout.contains("  all: INCOMPLETE, missing s0, s2, s4\n")
  })
}

test "a script that's refused for lack of open files is started once another has ended" {
  with_example(() => {
    process = start_command("{command} --jobs 2")

    // b ends after 10s, and then there's no room for c until a ends too.
    wait(5s)
    Exec.spawn.answer_next(:failed(:too_many))
    wait(20s)
    expect Exec.calls == [["./a.sh"], ["./b.sh"]]
    expect process.wait_for_exit(1m) == 0
    expect Exec.calls == [["./a.sh"], ["./b.sh"], ["./c.sh"]]
  })
}

test "a script waits for just as many endings as it needs, and then --jobs are used again" {
  with_example(() => {
    seconds = [10, 20, 30, 50, 10, 10, 10]
    install_one_bundle(seconds.map(count => prints("MIT", Duration.from_seconds(count))))
    process = start_command("{command} --jobs 4")
    wait(5s)
    for _ in 0..2 { Exec.spawn.answer_next(:failed(:too_many)) }
    wait(24s)
    expect Exec.calls.size == 4
    wait(2s)
    expect Exec.calls.size == 7
    expect process.wait_for_exit(1m) == 0
  })
}

test "a script that can't be started for another reason fails at once, though others are running" {
  reason = each(system.FsError.busy, :other, :denied, :missing)
  with_example(() => {
    process = start_command("{command} --jobs 2")
    wait(5s)
    Exec.spawn.answer_next(:failed(reason))
    expect process.wait_for_exit(26s) == 1
    expect process.stdout().ends_with("of 3\n  c: couldn't be started: {reason}\n")
    expect Exec.calls == [["./a.sh"], ["./b.sh"]]
  })
}

test "a signal stops a run in which a script is waiting for room" {
  with_example(() => {
    process = start_command("{command} --jobs 2")
    wait(5s)
    Exec.spawn.answer_next(:failed(:too_many))
    wait(10s)
    process.signal(:term)
    expect process.wait_for_exit(5s) == 143
    expect Exec.calls == [["./a.sh"], ["./b.sh"]] and Exec.signals.has(:term)
    expect process.stderr().contains(`"msg":"stopped","component":"a"`)
    expect not process.stderr().contains(`"component":"c"`)
    expect process.stderr().ends_with("notices: interrupted, so no file was written\n")
    expect read_file("out/app.NOTICE.txt") is none
  })
}

test "a script that's slow to open is waited for, while the others are still read and timed" {
  hangs = each(false, true)
  with_example(() => {
    long = "A".repeat(200_000)  // This is more than a pipe holds.
    Exec.register("./a.sh", prints(long, after: if hangs { 90s } else { 30s }))
    write_file("team/b.sh", "echo B")
    scenarios.set_disk_fault(:stalled("team/b.sh"))
    process = start_command(command)
    wait(60500ms)
    expect Exec.signals.has(:term) == hangs
    wait(5m)
    expect Exec.calls == [["./a.sh"]]
    scenarios.set_disk_fault(:ok)

    expect process.wait_for_exit(1m) == if hangs { 1 } else { 0 }
    expect process.stdout().contains("  web: complete\n")
    expect read_file("out/cli.NOTICE.txt") is some(file) and file.contains(long) != hangs
  })
}

test "a signal stops a run that's waiting to open a script, which is then never started" {
  with_example(() => {
    write_file("team/b.sh", "echo B")
    scenarios.set_disk_fault(:stalled("team/b.sh"))
    process = start_command(command)
    wait(5s)
    process.signal(:int)
    expect process.wait_for_exit(1s) == 130 and Exec.signals.has(:term)
    expect Exec.calls == [["./a.sh"]]
  })
}

test "one failure makes a large bundle incomplete, wherever it is" {
  with_example(() => {
    // The later a component is declared, the sooner it ends.
    var scripts =
      List.filled_by(40, index => prints("N{index}\n", Duration.from_seconds(40 - index)))
    failing = each(0, 8, 23, 39)
    scripts[failing].code = 1
    install_one_bundle(scripts)

    result = run_command("{command} --jobs 40")
    expect result.exit_code == 1
    expect result.stdout == """
      Complete bundles: 0 of 1
        all: INCOMPLETE, missing s{failing}
      Failed extractors: 1 of 40
        s{failing}: crashed with exit code 1

      """

    var expected = "INCOMPLETE license notices for all\n"
    for index in 0..40 {
      body = if index == failing {
        "MISSING: its script crashed with exit code 1"
      } else {
        "N{index}"
      }

      expected.add("\n==== s{index} ====\n{body}\n")
    }

    expect read_file("out/all.NOTICE.txt") == expected
  })
}

type Name = a | b | c | d  // With only four, bundles often share a component.
type Behavior = prints | prints_blank | crashes | hangs | is_missing
data Extractor { behavior: Behavior, delay: Seconds }
type FewBundles = List<List<Name>> where it.size <= 4

// Puts the generated bundles in bundles.json and registers their scripts. A bundle can't be empty
// or repeat a component, so each generated list loses its repeats, and gets `d` if it's empty.
fn install(generated: FewBundles, extractors: [Extractor; 4]) -> List<List<Text>> {
  lists = (generated + [[:b, :a]]).map(names => {
    if names.is_empty() { ["d"] } else { Set.of(names.map(name => copy name.name)).keys() }
  })

  var by_name = Map<Text, List<Text>>()
  for index, names in lists { by_name["n{index}"] = names }
  write_manifest(`{"a": "a", "b": "b", "c": "c", "d": "d"}`, json.encode(by_name))

  Exec.only_scripts = true
  for name in Name.all {
    Extractor { behavior, delay } = extractors[Int(name)]
    after = Duration.from_seconds(delay)
    Exec.register("./{name.name}", match behavior {
      :prints => prints("notice of {name.name}\n", after)
      :prints_blank => prints("\n", after)
      :crashes => Script { ..prints("half", after), code: 7 }
      :hangs => Script { steps: [:stdout("half"), :sleep(1h)], ignores_signals: delay > 4 }
      :is_missing => continue
    })
  }

  lists
}

table expected_body(behavior: Behavior, name: Str) -> Text {
  :prints       | _ => "notice of {name}"
  :prints_blank | _ => "MISSING: its script printed nothing"
  :crashes      | _ => "MISSING: its script crashed with exit code 7"
  :hangs        | _ => "MISSING: its script hung, and was stopped at the time limit"
  :is_missing   | _ => "MISSING: its script couldn't be started: no such file or folder"
}

test "a run matches a model that knows nothing of timing" (
  generated: FewBundles,
  extractors: [Extractor; 4],
  jobs: FewJobs,
) {
  with_example(() => {
    lists = install(generated, extractors)
    behaviors = Map.of(Name.all, name => (name.name, extractors[Int(name)].behavior))
    result = run_command("{command} --jobs {jobs}")

    var expected_code = 0
    for index, names in lists {
      missing = names.filter(name => behaviors[name] != :prints)
      mark = if missing.is_empty() { "COMPLETE" } else { "INCOMPLETE" }
      sections = names.map(name => "\n==== {name} ====\n{expected_body(behaviors[name], name)}\n")
      expect read_file("out/n{index}.NOTICE.txt")
        == "{mark} license notices for n{index}\n{sections.join("")}"

      status = if missing.is_empty() {
        "complete"
      } else {
        "INCOMPLETE, missing {missing.join(", ")}"
      }

      expect result.stdout.contains("\n  n{index}: {status}\n")
      if not missing.is_empty() { expected_code = 1 }
    }

    expect result.exit_code == expected_code
    for name in Name.all {
      expected_runs = if lists.any(names => names.has(name.name)) { 1 } else { 0 }
      expect Exec.calls.count(words => words[0] == "./{name.name}") == expected_runs
    }
  })
}

data LogEntry { msg: Text, component: Text, problem: Text? }

LogEntry is json.Json

type ShortList = List<Seconds> where it.size <= 8

test "whenever files run short, a script only fails for it if no other is running" (
  durations: ShortList,
  shortages: ShortList,
  jobs: FewJobs,
) {
  with_example(() => {
    // The time limit is only just enough for the slowest, so none of it can go on waiting.
    scripts = (durations + [9, 3, 9]).map(seconds => prints("MIT", Duration.from_seconds(seconds)))
    install_one_bundle(scripts)
    process = start_command("bundles.json --out out --timeout 9500ms --jobs {jobs}")
    for seconds in shortages {
      wait(Duration.from_seconds(seconds) / 2)
      Exec.spawn.answer_next(:failed(:too_many))
    }

    exit_code = process.wait_for_exit(5m)
    var started = List<Text>(), running = Set<Text>(), ran = List<Text>()
    for line in process.stderr().lines() {
      LogEntry { msg, component, problem } = json.decode<LogEntry>(line)
      if msg == "starting" {
        started.push(component)
        running.add(component)
        expect running.size <= jobs
        continue
      }

      expect running.swap_remove(component)
      if problem is none {
        ran.push(component)
      } else {
        expect problem == "couldn't be started: too many files are open" and running.is_empty()
      }
    }

    expect started == List.filled_by(scripts.size, index => "s{index}") and running.is_empty()
    expect Exec.calls.map(words => copy words[0])
      == started.filter(name => ran.has(name)).map(name => "./{name}")
    expect exit_code == if ran.size == scripts.size { 0 } else { 1 }
  })
}

test "every script of a bundle has ended before its file is written" {
  with_example(() => {
    // A recorded wait doesn't say which script it was for, so each one ends in a way of its own:
    // a exits with 0, b exits with 2, and c has to be killed.
    Exec.register("./b.sh", Script { code: 2, steps: [:sleep(each(1s, 50s))] })
    Exec.register("./c.sh", Script { steps: [:sleep(1h)], ignores_signals: true })
    expect run_command("{command} --jobs {each(1, 2, 3)}").exit_code == 1

    expect Disk.write_at.calls.size == 3
    expect before Disk.write_at(_, _, data) {
      a_ended = Exec.wait returned :exited(0)
      b_ended = Exec.wait returned :exited(2)
      c_ended = Exec.wait returned :killed(9)
      (data.contains("notices for app") and a_ended and b_ended)
        or (data.contains("notices for web") and c_ended and b_ended)
        or (data.contains("notices for cli") and a_ended)
    }
  })
}

const cached_example = """
  \{
    "components": \{
      "a": \{"script": "a.sh", "version": "1"},
      "b": \{"script": "team/b.sh", "inputs": ["team/LICENSE"]},
      "c": "c.sh"
    },
    "bundles": \{"app": ["a", "b"], "web": ["c", "b"], "cli": ["a"]}
  }
  """

const cached_command = "{command} --cache kept"

// Like `with_example`, but a has a version and b has an input, and the scripts are files too.
fn with_cached_example(scene: fn()) {
  with_example(() => {
    write_file("bundles.json", cached_example)
    for path in ["a.sh", "team/b.sh", "team/LICENSE", "c.sh"] { write_file(path, "as it was") }
    scene()
  })
}

// Each line of the log, as "message component", followed by any problem.
fn logged(stderr: Str) -> List<Text> {
  stderr.lines().filter(line => not line.starts_with("notices: ")).map(line => {
    LogEntry { msg, component, problem } = json.decode<LogEntry>(line)
    if problem is some(why) { "{msg} {component}: {why}" } else { "{msg} {component}" }
  })
}

test "a second run reuses what has a version or inputs, and writes the same files" {
  with_cached_example(() => {
    first = run_command(cached_command)
    expect first.stdout.ends_with("Failed extractors: 0 of 3\nReused notices: 0 of 3\n")
    expect not first.stderr.contains("warn")

    second = run_command("bundles.json --out other --timeout 1m --cache kept")
    expect second.exit_code == 0
      and second.stdout == first.stdout.replace("notices: 0", "notices: 2")
    expect logged(second.stderr) == ["reused a", "reused b", "starting c", "exited c"]
    expect Exec.calls == [["./a.sh"], ["./b.sh"], ["./c.sh"], ["./c.sh"]]
    for bundle in ["app", "web", "cli"] {
      expect read_file("other/{bundle}.NOTICE.txt") == read_file("out/{bundle}.NOTICE.txt")
    }
  })
}

test "without --cache, nothing is kept or reused" {
  with_cached_example(() => {
    expect not run_command(command).stdout.contains("Reused")
    expect run_command(cached_command).stdout.ends_with("Reused notices: 0 of 3\n")
    scenarios.remove_file("team/LICENSE")
    result = run_command(command)
    expect Exec.calls.size == 9 and not result.stderr.contains("warn")
  })
}

test "a cache that can't be made is refused before any script runs" {
  with_cached_example(() => {
    result = run_command("{command} --cache {each("a.sh", "a.sh/kept")}")
    expect result.exit_code == 2
      and result.stdout == ""
      and result.stderr.starts_with("notices: a.sh")
    expect Exec.calls.is_empty() and read_file("out/app.NOTICE.txt") is none
  })
}

test "a changed component whose script fails is missing, and its older notice stays" {
  with_cached_example(() => {
    _ = run_command(cached_command)
    write_file("team/LICENSE", "changed")
    Exec.register(
      "./b.sh",
      each(
        Script { ..prints("half", after: 1s), code: 1 },
        Script { steps: [:stdout("half"), :sleep(1h)] },
        prints("\n", after: 1s),
      ),
    )

    for _ in 0..2 {
      result = run_command(cached_command)
      expect result.stdout.contains("  app: INCOMPLETE, missing b\n")
      expect result.stdout.ends_with("Reused notices: 1 of 3\n")
        and not result.stderr.contains("not kept")
    }

    write_file("team/LICENSE", "as it was")
    expect run_command(cached_command).exit_code == 0
    expect read_file("out/app.NOTICE.txt") == complete_app
  })
}

test "a notice that can't be kept is still used, and the log says why" {
  with_cached_example(() => {
    process = start_command(cached_command)
    wait(5s)
    write_file("team/LICENSE", "changed")
    wait(20s)
    scenarios.main_host().edit_disk(disk => disk.failing_changes = [0])
    expect process.wait_for_exit(1m) == 0
    expect read_file("out/app.NOTICE.txt") == complete_app
    [of_b, of_a] = logged(process.stderr()).filter(line => line.starts_with("not kept"))
      else panic("two warnings")
    expect of_b == "not kept b: its script or an input changed while the script ran"
    expect of_a.starts_with("not kept a: kept/")
    expect process.stderr().count(`"level":"warn"`) == 2

    write_file("team/LICENSE", each("changed", "as it was"))
    expect run_command(cached_command).stdout.ends_with("Reused notices: 0 of 3\n")
  })
}

test "a component's files are read at its own turn, and again as soon as its script has ended" {
  with_cached_example(() => {
    // b runs from 30s to 40s, between the other two.
    process = start_command("{cached_command} --jobs 1")
    wait(25s)
    write_file("team/LICENSE", "while b ran")
    wait(20s)
    write_file("team/LICENSE", "afterward")
    expect process.wait_for_exit(1m) == 0

    expect run_command(cached_command).stdout.ends_with("Reused notices: 1 of 3\n")
    write_file("team/LICENSE", "while b ran")
    expect run_command(cached_command).stdout.ends_with("Reused notices: 2 of 3\n")
  })
}

test "while an input or the cache doesn't answer, running scripts are still read and timed" {
  (path, stalls_after) = each(("team/LICENSE", 0s), ("team/LICENSE", 5s), ("kept", 5s))
  hangs = each(false, true)
  with_cached_example(() => {
    long = "A".repeat(200_000)  // This is more than a pipe holds.
    Exec.register("./a.sh", prints(long, after: if hangs { 90s } else { 30s }))
    process = start_command(cached_command)
    if stalls_after > 0s { wait(stalls_after) }
    scenarios.set_disk_fault(:stalled(path))
    wait(65s)
    expect Exec.signals.has(:term) == hangs
    wait(5m)
    scenarios.set_disk_fault(:ok)

    expect process.wait_for_exit(1m) == if hangs { 1 } else { 0 }
    expect process.stdout().contains("  web: complete\n")
    expect read_file("out/cli.NOTICE.txt") is some(file) and file.contains(long) != hangs
    expect not process.stderr().contains("not kept")
  })
}

test "a signal changes no bundle's file, but the notices that were accepted are kept" {
  signal = each(unix.SignalKind.int, :term, :hup)
  with_cached_example(() => {
    process = start_command(cached_command)
    wait(15s)
    process.signal(signal)
    expect process.wait_for_exit(5s) is not none and read_file("out/web.NOTICE.txt") is none
    expect logged(run_command(cached_command).stderr)[..2] == ["starting a", "reused b"]
  })
}

test "after a signal, the scripts are stopped at once, and a slow cache gets a minute" {
  (path, stalled_for, lost) = each(
    ("kept", 55s, ""),
    ("team/LICENSE", 55s, ""),
    ("kept", 65s, "a b"),
    ("team/LICENSE", 65s, "b"),
  )
  with_cached_example(() => {
    // The signal comes while b's notice is being kept, and a's is waiting behind it.
    Exec.register("./c.sh", prints("C\n", after: 1h))
    process = start_command(cached_command)
    wait(5s)
    scenarios.set_disk_fault(:stalled(path))
    wait(30s)
    process.signal(:term)
    wait(100ms)
    expect Exec.signals.has(:term)
    wait(stalled_for)
    scenarios.set_disk_fault(:ok)

    expect process.wait_for_exit(1s) == 143 and read_file("out/cli.NOTICE.txt") is none
    expect process.stderr().ends_with("notices: interrupted, so no file was written\n")
    expect logged(process.stderr()).filter(line => line.starts_with("not kept"))
      == lost.words().map(name => "not kept {name}: the run was stopped, and time ran out")
    expect run_command(cached_command).stdout
      .ends_with("notices: {2 - lost.words().count()} of 3\n")
  })
}

test "a signal stops a run that's waiting to read an input" {
  with_cached_example(() => {
    scenarios.set_disk_fault(:stalled("team/LICENSE"))
    process = start_command(cached_command)
    wait(35s)
    process.signal(:int)
    expect process.wait_for_exit(1s) == 130 and Exec.calls == [["./a.sh"]]
    scenarios.set_disk_fault(:ok)
    expect logged(run_command(cached_command).stderr)[0] == "reused a"
  })
}

test "runs with different output folders can share a cache at the same time" {
  with_cached_example(() => {
    first = start_command("bundles.json --out one --timeout 1m --cache kept")
    wait(each(0s, 1ms, 10s, 15s, 30s))
    second = start_command("bundles.json --out two --timeout 1m --cache kept")
    expect first.wait_for_exit(1m) == 0 and second.wait_for_exit(1m) == 0
    expect not (first.stderr() + second.stderr()).contains("warn")
    expect run_command(cached_command).stdout.ends_with("Reused notices: 2 of 3\n")
    for out in ["one", "two", "out"] { expect read_file("{out}/app.NOTICE.txt") == complete_app }
  })
}

test "whatever fails in one run, the later ones reuse only whole notices" {
  with_cached_example(() => {
    _ = simulate(() => run_command(cached_command))
    for _ in 0..2 {
      expect run_command(cached_command).exit_code == 0
      expect read_file("out/app.NOTICE.txt") == complete_app
    }
  })
}

test "whatever fails in one run, the next mends the cache" {
  with_cached_example(() => {
    // The cache isn't synced, so a power cut after the next run could take its notices away again.
    _ = simulate(except: [:power_loss], () => run_command(cached_command))
    _ = run_command(cached_command)
    expect run_command(cached_command).stdout.ends_with("Reused notices: 2 of 3\n")
  })
}

// How one component is in one release. There are few choices, so that states come round again.
data Checkout { version: Bool?, input: Input, script: Bool, script_fails: Bool }
type Input = unlisted | missing | mit | bsd
data Release { a: Checkout, b: Checkout, has_small_limit: Bool }
type History = List<Release> where it.size <= 6

// Writes the component's files, and returns what the manifest says of it.
fn check_out(name: Str, checkout: Checkout, notice: Str) -> Component {
  write_file("{name}.sh", "{checkout.script}")
  write_file("{name}.txt", checkout.input.name)
  if checkout.input is :missing { scenarios.remove_file("{name}.txt") }
  Exec.register("./{name}.sh", Script {
    ..prints(notice, after: 1s),
    code: if checkout.script_fails { 1 } else { 0 },
  })

  Component {
    script: "{name}.sh",
    version: checkout.version.map(version => "{version}"),
    inputs: if checkout.input is :unlisted { [] } else { ["{name}.txt"] },
  }
}

test "a series of releases matches a model that remembers each accepted notice" (
  history: History,
  jobs: FewJobs,
) {
  with_example(() => {
    var remembered = Map<Text, Text>()
    for number, release in history + history {
      var components = Map<Text, Component>(), sections = "", reused = 0, is_complete = true
      for (name, checkout) in [("b", release.b), ("a", release.a)] {
        // No two runs print the same, and only an unlimited run prints more than 10 bytes.
        printed = if release.has_small_limit {
          "{name}{number}"
        } else {
          "long notice {name}{number}"
        }

        components[name] = check_out(name, checkout, printed)
        state = "{name} {json.encode(components[name])} {checkout.script} {checkout.input}"
        is_tracked = checkout.input is :mit | :bsd
          or (checkout.input is :unlisted and checkout.version is not none)

        var body = printed
        if remembered.get(state) is some(older)
            and (older.size <= 10 or not release.has_small_limit) {
          body = older
          reused += 1
        } else if checkout.script_fails {
          body = "MISSING: its script crashed with exit code 1"
          is_complete = false
        } else if is_tracked {
          remembered[state] = body
        }

        sections.add("\n==== {name} ====\n{body}\n")
      }

      write_manifest(json.encode(components), `{"x": ["b", "a"]}`)
      starts = Exec.calls.size
      result = run_command(
        "{cached_command} -j {jobs} --max-output {if release.has_small_limit { 10 } else { 99 }}"
      )
      expect read_file("out/x.NOTICE.txt")
        == "{if is_complete { "" } else { "IN" }}COMPLETE license notices for x\n{sections}"
      expect result.stdout.ends_with("Reused notices: {reused} of 2\n")
        and Exec.calls.size == starts + 2 - reused
      expect result.exit_code == if is_complete { 0 } else { 1 }
    }
  })
}

const sharing_a_script = """
  \{
    "x": {`{"script": "a.sh", "version": "1.3", "args": ["-n", "{component}-{version}"]}`},
    "y": {`{"script": "a.sh", "args": ["", "a b", "{bundle}"]}`},
    "z": "a.sh"
  }
  """

test "components that share a script each give it their own arguments, which aren't logged" {
  with_example(() => {
    write_manifest(sharing_a_script, `{"app": ["x", "z"], "big server": ["y", "x"]}`)
    result = run_command(command)
    expect result.exit_code == 0 and not result.stderr.contains("x-1.3")
    expect Exec.calls
      == [["./a.sh", "-n", "x-1.3"], ["./a.sh"], ["./a.sh", "", "a b", "big server"]]
  })
}

test "a script that had to wait for room still gets its arguments" {
  with_example(() => {
    write_manifest(sharing_a_script, `{"app": ["z", "x", "y"]}`)
    process = start_command("{command} --jobs 2")
    wait(5s)
    Exec.spawn.answer_next(:failed(:too_many))
    expect process.wait_for_exit(2m) == 0 and Exec.spawn.calls.size == 4
    expect Exec.calls[2..] == [["./a.sh", "", "a b", "app"]]
  })
}

test "a script that would need a run for each bundle is refused before any script runs" {
  with_example(() => {
    write_manifest(sharing_a_script, `{"app": ["x", "y"], "web": ["y"]}`)
    problem = `component "y" uses {bundle} but is in several bundles, and only runs once`
    expect run_command(command)
      == CommandResult { exit_code: 2, stderr: "notices: bundles.json: {problem}\n" }
    expect Exec.calls.is_empty()
  })
}

// Runs with the cache, where zlib has these members beside its script, and is in just this bundle.
fn is_reused(members: Str, bundle: Str = "app") -> Bool {
  write_manifest("\{\"zlib\": \{\"script\": \"a.sh\", {members}}}", "\{\"{bundle}\": [\"zlib\"]}")
  starts = Exec.calls.size
  expect run_command(cached_command).exit_code == 0
  Exec.calls.size == starts
}

test "arguments alone don't get a notice kept" {
  with_cached_example(() => {
    for _ in 0..2 { expect not is_reused(`"args": ["MIT"]`) }
  })
}

test "each way to write the arguments has its own notice, even if they're filled in alike" {
  with_cached_example(() => {
    ways = [`[]`, `[""]`, `["a", "b"]`, `["b", "a"]`, `["a b"]`, `["zlib"]`, `["{component}"]`]
    for is_again in [false, true] {
      for args in ways {
        expect is_reused("\"version\": \"1\", \"args\": {args}") == is_again
      }
    }

    expect is_reused(`"version": "1"`)
  })
}

test "a notice that was printed for one bundle is never reused for another" {
  with_cached_example(() => {
    members = `"version": "1", "args": ["{bundle}"]`
    for is_again in [false, true] {
      for bundle in ["app", "web"] {
        Exec.register("./a.sh", prints("for {bundle}", after: 1s), [bundle])
        expect is_reused(members, bundle) == is_again
        expect read_file("out/{bundle}.NOTICE.txt")
          == "COMPLETE license notices for {bundle}\n\n==== zlib ====\nfor {bundle}\n"
      }
    }
  })
}

test "the bundle doesn't matter to a notice whose arguments don't name it" {
  with_cached_example(() => {
    members = `"version": "1", "args": ["{component}-{version}"]`
    expect not is_reused(members, "app") and is_reused(members, "web")
  })
}
