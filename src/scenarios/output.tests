// The output folder, and what happens when a file can't be written there.
import exec { Exec }
import server/scenarios { CommandResult, read_file, run_command, start_command, wait, write_file }
import ../main { command, complete_app, with_example }

with scenarios

test "files of other names are left alone" {
  with_example(() => {
    others: List<Text> = ["out/retired.NOTICE.txt", "out/app.NOTICE.txt.bak", "out/app"]
    for path in others { write_file(path, "older") }
    expect run_command(command).exit_code == 0
    for path in others { expect read_file(path) == "older" }
  })
}

test "a file that can't be written is reported, and the others are still written" {
  with_example(() => {
    write_file("out/app.NOTICE.txt/in-the-way", "")
    result = run_command(command)
    expect result.exit_code == 3 and result.stdout.contains("  app: NOT WRITTEN, ")
    expect read_file("out/web.NOTICE.txt") is not none
  })
}

test "a second run can't use the same folder at the same time, but can use another" {
  with_example(() => {
    first = start_command(command)
    wait(1s)
    expect run_command(command)
      == CommandResult { exit_code: 2, stderr: "notices: another run is writing to out\n" }
    expect run_command("bundles.json --out other --timeout 1m").exit_code == 0
    expect first.wait_for_exit(1m) == 0
    expect read_file("out/app.NOTICE.txt") == complete_app
    expect run_command(command).exit_code == 0
  })
}

test "whatever fails, a file is never left half written, and success means that it's there" {
  with_example(() => {
    write_file("out/app.NOTICE.txt", "older")
    result = simulate(() => run_command(command))
    file = read_file("out/app.NOTICE.txt") else panic("the file is gone")
    if result.exit_code == 0 or file.starts_with("COMPLETE") {
      expect file == complete_app
    } else {
      expect file == "older" or (file.starts_with("INCOMPLETE") and file.contains("MISSING"))
    }

    if result.stdout.contains("  app: complete\n") { expect file == complete_app }
    for script in ["./a.sh", "./b.sh", "./c.sh"] {
      expect Exec.calls.count(words => words[0] == script) <= 1
    }
  })
}
