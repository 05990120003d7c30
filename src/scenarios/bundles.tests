// Which scripts run, and what their bundles' files and the summary then say.
import exec { Exec, Script }
import json
import system { Disk }
import server/scenarios { read_file, run_command, write_file }
import ../helpers { FewJobs, Seconds, prints }
import ../main { command, complete_app, install_one_bundle, with_example, write_manifest }

with scenarios

test "each bundle gets its file, and a shared script runs once" {
  with_example(() => {
    result = run_command(command)
    expect result.exit_code == 0 and result.stdout.starts_with("Complete bundles: 3 of 3\n")
    expect read_file("out/app.NOTICE.txt") == complete_app
    expect read_file("out/web.NOTICE.txt")
      == "COMPLETE license notices for web\n\n==== c ====\nC\n\n==== b ====\nB\n"
    expect Exec.calls == [["./a.sh"], ["./b.sh"], ["./c.sh"]]
  })
}

test "two components that name the same script each run it once" {
  with_example(() => {
    write_manifest(`{"x": "a.sh", "y": "a.sh"}`, `{"app": ["y", "x"]}`)
    expect run_command(command).exit_code == 0
    expect Exec.calls == [["./a.sh"], ["./a.sh"]]
  })
}

test "a shared script that hangs marks its bundles, and replaces their older files" {
  with_example(() => {
    write_file("out/app.NOTICE.txt", complete_app)
    Exec.register("./b.sh", prints("B\n", after: 2m))
    result = run_command(command)
    expect result.exit_code == 1
    expect result.stdout == """
      Complete bundles: 1 of 3
        app: INCOMPLETE, missing b
        web: INCOMPLETE, missing b
        cli: complete
      Failed extractors: 1 of 3
        b: hung, and was stopped at the time limit

      """
    expect read_file("out/app.NOTICE.txt") is some(file) and file.starts_with("INCOMPLETE")
    expect result.stderr.contains(`"level":"warn","msg":"timed out","component":"b"`)
  })
}

test "one failure makes a large bundle incomplete, wherever it is" {
  with_example(() => {
    // The later a component is declared, the sooner it ends.
    var scripts =
      List.filled_by(40, index => prints("N{index}\n", Duration.from_seconds(40 - index)))
    failing = each(0, 8, 23, 39)
    scripts[failing].code = 1
    install_one_bundle(scripts)

    result = run_command("{command} --jobs 40")
    expect result.exit_code == 1
    expect result.stdout == """
      Complete bundles: 0 of 1
        all: INCOMPLETE, missing s{failing}
      Failed extractors: 1 of 40
        s{failing}: crashed with exit code 1

      """

    var expected = "INCOMPLETE license notices for all\n"
    for index in 0..40 {
      body = if index == failing {
        "MISSING: its script crashed with exit code 1"
      } else {
        "N{index}"
      }

      expected.add("\n==== s{index} ====\n{body}\n")
    }

    expect read_file("out/all.NOTICE.txt") == expected
  })
}

test "every script of a bundle has ended before its file is written" {
  with_example(() => {
    // A recorded wait doesn't say which script it was for, so each one ends in a way of its own:
    // a exits with 0, b exits with 2, and c has to be killed.
    Exec.register("./b.sh", Script { code: 2, steps: [:sleep(each(1s, 50s))] })
    Exec.register("./c.sh", Script { steps: [:sleep(1h)], ignores_signals: true })
    expect run_command("{command} --jobs {each(1, 2, 3)}").exit_code == 1

    expect Disk.write_at.calls.size == 3
    expect before Disk.write_at(_, _, data) {
      a_ended = Exec.wait returned :exited(0)
      b_ended = Exec.wait returned :exited(2)
      c_ended = Exec.wait returned :killed(9)
      (data.contains("notices for app") and a_ended and b_ended)
        or (data.contains("notices for web") and c_ended and b_ended)
        or (data.contains("notices for cli") and a_ended)
    }
  })
}

type Name = a | b | c | d  // With only four, bundles often share a component.
type Behavior = prints | prints_blank | crashes | hangs | is_missing
data Extractor { behavior: Behavior, delay: Seconds }
type FewBundles = List<List<Name>> where it.size <= 4

// Puts the generated bundles in bundles.json and registers their scripts. A bundle can't be empty
// or repeat a component, so each generated list loses its repeats, and gets `d` if it's empty.
fn install(generated: FewBundles, extractors: [Extractor; 4]) -> List<List<Text>> {
  lists = (generated + [[:b, :a]]).map(names => {
    if names.is_empty() { ["d"] } else { Set.of(names.map(name => copy name.name)).keys() }
  })

  var by_name = Map<Text, List<Text>>()
  for index, names in lists { by_name["n{index}"] = names }
  write_manifest(`{"a": "a", "b": "b", "c": "c", "d": "d"}`, json.encode(by_name))

  Exec.only_scripts = true
  for name in Name.all {
    Extractor { behavior, delay } = extractors[Int(name)]
    after = Duration.from_seconds(delay)
    Exec.register("./{name.name}", match behavior {
      :prints => prints("notice of {name.name}\n", after)
      :prints_blank => prints("\n", after)
      :crashes => Script { ..prints("half", after), code: 7 }
      :hangs => Script { steps: [:stdout("half"), :sleep(1h)], ignores_signals: delay > 4 }
      :is_missing => continue
    })
  }

  lists
}

table expected_body(behavior: Behavior, name: Str) -> Text {
  :prints       | _ => "notice of {name}"
  :prints_blank | _ => "MISSING: its script printed nothing"
  :crashes      | _ => "MISSING: its script crashed with exit code 7"
  :hangs        | _ => "MISSING: its script hung, and was stopped at the time limit"
  :is_missing   | _ => "MISSING: its script couldn't be started: no such file or folder"
}

test "a run matches a model that knows nothing of timing" (
  generated: FewBundles,
  extractors: [Extractor; 4],
  jobs: FewJobs,
) {
  with_example(() => {
    lists = install(generated, extractors)
    behaviors = Map.of(Name.all, name => (name.name, extractors[Int(name)].behavior))
    result = run_command("{command} --jobs {jobs}")

    var expected_code = 0
    for index, names in lists {
      missing = names.filter(name => behaviors[name] != :prints)
      mark = if missing.is_empty() { "COMPLETE" } else { "INCOMPLETE" }
      sections = names.map(name => "\n==== {name} ====\n{expected_body(behaviors[name], name)}\n")
      expect read_file("out/n{index}.NOTICE.txt")
        == "{mark} license notices for n{index}\n{sections.join("")}"

      status = if missing.is_empty() {
        "complete"
      } else {
        "INCOMPLETE, missing {missing.join(", ")}"
      }

      expect result.stdout.contains("\n  n{index}: {status}\n")
      if not missing.is_empty() { expected_code = 1 }
    }

    expect result.exit_code == expected_code
    for name in Name.all {
      expected_runs = if lists.any(names => names.has(name.name)) { 1 } else { 0 }
      expect Exec.calls.count(words => words[0] == "./{name.name}") == expected_runs
    }
  })
}
