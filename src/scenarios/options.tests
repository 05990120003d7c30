// The command line, and the limits that it sets on the scripts.
import exec { Exec, Script }
import server/scenarios { CommandResult, run_command, start_command, wait, write_file }
import ../helpers { prints }
import ../main { command, install_one_bundle, with_example }

with scenarios

test "a bad manifest, folder or option is refused before any script runs" {
  with_example(() => {
    write_file("bad.json", `{"components": {"a": "a.sh"}, "bundles": {"x": ["a", "b"]}}`)
    expect run_command("bad.json -o out -t 1m") == CommandResult {
      exit_code: 2,
      stderr: "notices: bad.json: bundle \"x\" lists \"b\", which isn't declared\n",
    }

    expect run_command("none.json -o out -t 1m")
      == CommandResult { exit_code: 2, stderr: "notices: none.json: no such file or folder\n" }
    for options in ["-o bad.json -t 1m", "-o out -t 0s", "-o out -t 1m -j 0", "-o out", "-t 1m"] {
      expect run_command("bundles.json {options}").exit_code == 2
    }

    expect Exec.calls.is_empty()
  })
}

test "--help gives the default of --max-output" {
  with_example(() => {
    help = run_command("--help").stdout
    expect help.contains("stop a script that prints more than this (64M by default)\n")
  })
}

test "exactly as many scripts run at once as --jobs says, and 4 without it" {
  (option, jobs) = each(("", 4), ("-j 1", 1), ("--jobs 2", 2), ("--jobs 11", 11), ("-j 99", 99))
  with_example(() => {
    install_one_bundle(List.filled(12, prints("MIT", after: 10s)))
    process = start_command("{command} {option}")

    // Halfway through each round, the earlier rounds have ended and this one is running.
    wait(5s)
    for round in 1..=12.ceil_div(jobs) {
      expect Exec.calls.size == min(round * jobs, 12)
      wait(10s)
    }

    expect process.wait_for_exit(1s) == 0
  })
}

test "a script gets SIGTERM when --timeout is over, and SIGKILL a second later" {
  (option, limit) = each(("-t 500ms", 500ms), ("--timeout 7s", 7s), ("--timeout 2h", 2h))
  with_example(() => {
    install_one_bundle([Script { steps: [:sleep(24h)], ignores_signals: true }])
    process = start_command("bundles.json --out out {option}")

    wait(limit - 100ms)
    expect Exec.signals.is_empty()
    wait(200ms)
    expect Exec.signals.has(:term)
    wait(800ms)
    expect not Exec.signals.has(:kill)
    wait(200ms)
    expect Exec.signals.has(:kill) and process.wait_for_exit(1s) == 1
  })
}

test "each script gets all of --timeout and no more, however long it waited for its turn" {
  with_example(() => {
    (in_time, late) = (prints("MIT", after: 9900ms), prints("MIT", after: 10100ms))

    // The last one carries on after SIGTERM, and exits with 0 before it would be killed.
    install_one_bundle([late, in_time, late, in_time, Script { ..late, ignores_signals: true }])
    result = run_command("bundles.json --out out --timeout 10s --jobs {each(1, 2, 5)}")
    expect result.exit_code == 1
    expect result.stdout.contains("  all: INCOMPLETE, missing s0, s2, s4\n")
  })
}

test "a script that prints over --max-output is stopped, and fails even if it exits cleanly" {
  with_example(() => {
    Exec.register("./a.sh", prints("a".repeat(1024), after: 0s))
    Exec.register("./b.sh", prints("b".repeat(1025), after: 0s))
    Exec.register("./c.sh", Script { steps: [:stdout("c".repeat(2000)), :sleep(1h)] })
    process = start_command("{command} --max-output 1K")
    expect process.wait_for_exit(5s) == 1
    expect process.stdout().ends_with("""
      Failed extractors: 2 of 3
        b: printed more than --max-output allows
        c: printed more than --max-output allows

      """)
    expect run_command("{command} --max-output lots").exit_code == 2
  })
}
