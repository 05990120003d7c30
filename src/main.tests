// These tests run the real main on a simulated machine, with fake scripts and simulated time.
import exec { Script }
import server/scenarios { CommandResult, read_file, run_command, write_file }

with scenarios

const example = """
  \{
    "components": \{"a": "a.sh", "b": "team/b.sh", "c": "c.sh", "unused": "unused.sh"},
    "bundles": \{"app": ["a", "b"], "web": ["c", "b"], "cli": ["a"]}
  }
  """

const command = "bundles.json --out out --timeout 1m"

fn prints(text: Str, after: Duration) -> Script { Script { steps: [:sleep(after), :stdout(text)] } }

// Runs a test's commands on a machine that has the example, whose scripts end in the order b, c, a.
fn with_example(scene: fn()) {
  scenarios.run(main, autostart: false, files: [("bundles.json", example)], () => {
    Exec.register("./a.sh", prints("A\n", after: 30s))
    Exec.register("./b.sh", prints("B\n", after: 10s))
    Exec.register("./c.sh", prints("C\n", after: 20s))
    scene()
  })
}

const complete_app = "COMPLETE license notices for app\n\n==== a ====\nA\n\n==== b ====\nB\n"

test "each bundle gets its file, and a shared script runs once" {
  with_example(() => {
    result = run_command(command)
    expect result.exit_code == 0 and result.stdout.starts_with("Complete bundles: 3 of 3\n")
    expect read_file("out/app.NOTICE.txt") == complete_app
    expect read_file("out/web.NOTICE.txt")
      == "COMPLETE license notices for web\n\n==== c ====\nC\n\n==== b ====\nB\n"
    expect Exec.calls == [["./a.sh"], ["./b.sh"], ["./c.sh"]]
  })
}

test "a shared script that hangs marks its bundles, and replaces their older files" {
  with_example(() => {
    write_file("out/app.NOTICE.txt", complete_app)
    Exec.register("./b.sh", prints("B\n", after: 2m))
    result = run_command(command)
    expect result.exit_code == 1
    expect result.stdout == """
      Complete bundles: 1 of 3
        app: INCOMPLETE, missing b
        web: INCOMPLETE, missing b
        cli: complete
      Failed extractors: 1 of 3
        b: hung, and was stopped at the time limit

      """
    expect read_file("out/app.NOTICE.txt") is some(file) and file.starts_with("INCOMPLETE")
    expect result.stderr.contains(`"level":"warn","msg":"timed out","component":"b"`)
  })
}

test "a file that can't be written is reported, and the others are still written" {
  with_example(() => {
    write_file("out/app.NOTICE.txt/in-the-way", "")
    result = run_command(command)
    expect result.exit_code == 3 and result.stdout.contains("  app: NOT WRITTEN, ")
    expect read_file("out/web.NOTICE.txt") is not none
  })
}

test "a bad manifest, folder or option is refused before any script runs" {
  with_example(() => {
    write_file("bad.json", `{"components": {"a": "a.sh"}, "bundles": {"x": ["a", "b"]}}`)
    expect run_command("bad.json -o out -t 1m") == CommandResult {
      exit_code: 2,
      stderr: "notices: bad.json: bundle \"x\" lists \"b\", which isn't declared\n",
    }

    expect run_command("none.json -o out -t 1m")
      == CommandResult { exit_code: 2, stderr: "notices: none.json: no such file or folder\n" }
    for options in ["-o bad.json -t 1m", "-o out -t 0s", "-o out -t 1m -j 0", "-o out", "-t 1m"] {
      expect run_command("bundles.json {options}").exit_code == 2
    }

    expect Exec.calls.is_empty()
  })
}
