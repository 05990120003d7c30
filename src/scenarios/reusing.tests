// Which notices are reused from the cache.
import exec { Exec, Script }
import json
import server/scenarios { read_file, run_command, start_command, wait, write_file }
import ../helpers { FewJobs, prints }
import ../main {
  cached_command, command, complete_app, logged, with_cached_example, with_example, write_manifest,
}
import ../manifest { Component }

with scenarios

test "a second run reuses what has a version or inputs, and writes the same files" {
  with_cached_example(() => {
    first = run_command(cached_command)
    expect first.stdout.ends_with("Failed extractors: 0 of 3\nReused notices: 0 of 3\n")
    expect not first.stderr.contains("warn")

    second = run_command("bundles.json --out other --timeout 1m --cache kept")
    expect second.exit_code == 0
      and second.stdout == first.stdout.replace("notices: 0", "notices: 2")
    expect logged(second.stderr) == ["reused a", "reused b", "starting c", "exited c"]
    expect Exec.calls == [["./a.sh"], ["./b.sh"], ["./c.sh"], ["./c.sh"]]
    for bundle in ["app", "web", "cli"] {
      expect read_file("other/{bundle}.NOTICE.txt") == read_file("out/{bundle}.NOTICE.txt")
    }
  })
}

test "without --cache, nothing is kept or reused" {
  with_cached_example(() => {
    expect not run_command(command).stdout.contains("Reused")
    expect run_command(cached_command).stdout.ends_with("Reused notices: 0 of 3\n")
    scenarios.remove_file("team/LICENSE")
    result = run_command(command)
    expect Exec.calls.size == 9 and not result.stderr.contains("warn")
  })
}

test "a changed component whose script fails is missing, and its older notice stays" {
  with_cached_example(() => {
    _ = run_command(cached_command)
    write_file("team/LICENSE", "changed")
    Exec.register(
      "./b.sh",
      each(
        Script { ..prints("half", after: 1s), code: 1 },
        Script { steps: [:stdout("half"), :sleep(1h)] },
        prints("\n", after: 1s),
      ),
    )

    for _ in 0..2 {
      result = run_command(cached_command)
      expect result.stdout.contains("  app: INCOMPLETE, missing b\n")
      expect result.stdout.ends_with("Reused notices: 1 of 3\n")
        and not result.stderr.contains("not kept")
    }

    write_file("team/LICENSE", "as it was")
    expect run_command(cached_command).exit_code == 0
    expect read_file("out/app.NOTICE.txt") == complete_app
  })
}

test "a component's files are read at its own turn, and again as soon as its script has ended" {
  with_cached_example(() => {
    // b runs from 30s to 40s, between the other two.
    process = start_command("{cached_command} --jobs 1")
    wait(25s)
    write_file("team/LICENSE", "while b ran")
    wait(20s)
    write_file("team/LICENSE", "afterward")
    expect process.wait_for_exit(1m) == 0

    expect run_command(cached_command).stdout.ends_with("Reused notices: 1 of 3\n")
    write_file("team/LICENSE", "while b ran")
    expect run_command(cached_command).stdout.ends_with("Reused notices: 2 of 3\n")
  })
}

// Runs with the cache, where zlib has these members beside its script, and is in just this bundle.
fn is_reused(members: Str, bundle: Str = "app") -> Bool {
  write_manifest("\{\"zlib\": \{\"script\": \"a.sh\", {members}}}", "\{\"{bundle}\": [\"zlib\"]}")
  starts = Exec.calls.size
  expect run_command(cached_command).exit_code == 0
  Exec.calls.size == starts
}

test "arguments alone don't get a notice kept" {
  with_cached_example(() => {
    for _ in 0..2 { expect not is_reused(`"args": ["MIT"]`) }
  })
}

test "each way to write the arguments has its own notice, even if they're filled in alike" {
  with_cached_example(() => {
    ways = [`[]`, `[""]`, `["a", "b"]`, `["b", "a"]`, `["a b"]`, `["zlib"]`, `["{component}"]`]
    for is_again in [false, true] {
      for args in ways {
        expect is_reused("\"version\": \"1\", \"args\": {args}") == is_again
      }
    }

    expect is_reused(`"version": "1"`)
  })
}

test "a notice that was printed for one bundle is never reused for another" {
  with_cached_example(() => {
    members = `"version": "1", "args": ["{bundle}"]`
    for is_again in [false, true] {
      for bundle in ["app", "web"] {
        Exec.register("./a.sh", prints("for {bundle}", after: 1s), [bundle])
        expect is_reused(members, bundle) == is_again
        expect read_file("out/{bundle}.NOTICE.txt")
          == "COMPLETE license notices for {bundle}\n\n==== zlib ====\nfor {bundle}\n"
      }
    }
  })
}

test "the bundle doesn't matter to a notice whose arguments don't name it" {
  with_cached_example(() => {
    members = `"version": "1", "args": ["{component}-{version}"]`
    expect not is_reused(members, "app") and is_reused(members, "web")
  })
}

// How one component is in one release. There are few choices, so that states come round again.
data Checkout { version: Bool?, input: Input, script: Bool, script_fails: Bool }
type Input = unlisted | missing | mit | bsd
data Release { a: Checkout, b: Checkout, has_small_limit: Bool }
type History = List<Release> where it.size <= 6

// Writes the component's files, and returns what the manifest says of it.
fn check_out(name: Str, checkout: Checkout, notice: Str) -> Component {
  write_file("{name}.sh", "{checkout.script}")
  write_file("{name}.txt", checkout.input.name)
  if checkout.input is :missing { scenarios.remove_file("{name}.txt") }
  Exec.register("./{name}.sh", Script {
    ..prints(notice, after: 1s),
    code: if checkout.script_fails { 1 } else { 0 },
  })

  Component {
    script: "{name}.sh",
    version: checkout.version.map(version => "{version}"),
    inputs: if checkout.input is :unlisted { [] } else { ["{name}.txt"] },
  }
}

test "a series of releases matches a model that remembers each accepted notice" (
  history: History,
  jobs: FewJobs,
) {
  with_example(() => {
    var remembered = Map<Text, Text>()
    for number, release in history + history {
      var components = Map<Text, Component>(), sections = "", reused = 0, is_complete = true
      for (name, checkout) in [("b", release.b), ("a", release.a)] {
        // No two runs print the same, and only an unlimited run prints more than 10 bytes.
        printed = if release.has_small_limit {
          "{name}{number}"
        } else {
          "long notice {name}{number}"
        }

        components[name] = check_out(name, checkout, printed)
        state = "{name} {json.encode(components[name])} {checkout.script} {checkout.input}"
        is_tracked = checkout.input is :mit | :bsd
          or (checkout.input is :unlisted and checkout.version is not none)

        var body = printed
        if remembered.get(state) is some(older)
            and (older.size <= 10 or not release.has_small_limit) {
          body = older
          reused += 1
        } else if checkout.script_fails {
          body = "MISSING: its script crashed with exit code 1"
          is_complete = false
        } else if is_tracked {
          remembered[state] = body
        }

        sections.add("\n==== {name} ====\n{body}\n")
      }

      write_manifest(json.encode(components), `{"x": ["b", "a"]}`)
      starts = Exec.calls.size
      result = run_command(
        "{cached_command} -j {jobs} --max-output {if release.has_small_limit { 10 } else { 99 }}"
      )
      expect read_file("out/x.NOTICE.txt")
        == "{if is_complete { "" } else { "IN" }}COMPLETE license notices for x\n{sections}"
      expect result.stdout.ends_with("Reused notices: {reused} of 2\n")
        and Exec.calls.size == starts + 2 - reused
      expect result.exit_code == if is_complete { 0 } else { 1 }
    }
  })
}
