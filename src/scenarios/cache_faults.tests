// A cache that's slow, shared or failing.
import exec { Exec }
import server/scenarios { read_file, run_command, start_command, wait, write_file }
import ../helpers { prints }
import ../main { cached_command, command, complete_app, logged, with_cached_example }

with scenarios

test "a cache that can't be made is refused before any script runs" {
  with_cached_example(() => {
    result = run_command("{command} --cache {each("a.sh", "a.sh/kept")}")
    expect result.exit_code == 2
      and result.stdout == ""
      and result.stderr.starts_with("notices: a.sh")
    expect Exec.calls.is_empty() and read_file("out/app.NOTICE.txt") is none
  })
}

test "a notice that can't be kept is still used, and the log says why" {
  with_cached_example(() => {
    process = start_command(cached_command)
    wait(5s)
    write_file("team/LICENSE", "changed")
    wait(20s)
    scenarios.main_host().edit_disk(disk => disk.failing_changes = [0])
    expect process.wait_for_exit(1m) == 0
    expect read_file("out/app.NOTICE.txt") == complete_app
    [of_b, of_a] = logged(process.stderr()).filter(line => line.starts_with("not kept"))
      else panic("two warnings")
    expect of_b == "not kept b: its script or an input changed while the script ran"
    expect of_a.starts_with("not kept a: kept/")
    expect process.stderr().count(`"level":"warn"`) == 2

    write_file("team/LICENSE", each("changed", "as it was"))
    expect run_command(cached_command).stdout.ends_with("Reused notices: 0 of 3\n")
  })
}

test "while an input or the cache doesn't answer, running scripts are still read and timed" {
  (path, stalls_after) = each(("team/LICENSE", 0s), ("team/LICENSE", 5s), ("kept", 5s))
  hangs = each(false, true)
  with_cached_example(() => {
    long = "A".repeat(200_000)  // This is more than a pipe holds.
    Exec.register("./a.sh", prints(long, after: if hangs { 90s } else { 30s }))
    process = start_command(cached_command)
    if stalls_after > 0s { wait(stalls_after) }
    scenarios.set_disk_fault(:stalled(path))
    wait(65s)
    expect Exec.signals.has(:term) == hangs
    wait(5m)
    scenarios.set_disk_fault(:ok)

    expect process.wait_for_exit(1m) == if hangs { 1 } else { 0 }
    expect process.stdout().contains("  web: complete\n")
    expect read_file("out/cli.NOTICE.txt") is some(file) and file.contains(long) != hangs
    expect not process.stderr().contains("not kept")
  })
}

test "runs with different output folders can share a cache at the same time" {
  with_cached_example(() => {
    first = start_command("bundles.json --out one --timeout 1m --cache kept")
    wait(each(0s, 1ms, 10s, 15s, 30s))
    second = start_command("bundles.json --out two --timeout 1m --cache kept")
    expect first.wait_for_exit(1m) == 0 and second.wait_for_exit(1m) == 0
    expect not (first.stderr() + second.stderr()).contains("warn")
    expect run_command(cached_command).stdout.ends_with("Reused notices: 2 of 3\n")
    for out in ["one", "two", "out"] { expect read_file("{out}/app.NOTICE.txt") == complete_app }
  })
}

test "whatever fails in one run, the later ones reuse only whole notices" {
  with_cached_example(() => {
    _ = simulate(() => run_command(cached_command))
    for _ in 0..2 {
      expect run_command(cached_command).exit_code == 0
      expect read_file("out/app.NOTICE.txt") == complete_app
    }
  })
}

test "whatever fails in one run, the next mends the cache" {
  with_cached_example(() => {
    // The cache isn't synced, so a power cut after the next run could take its notices away again.
    _ = simulate(except: [:power_loss], () => run_command(cached_command))
    _ = run_command(cached_command)
    expect run_command(cached_command).stdout.ends_with("Reused notices: 2 of 3\n")
  })
}
