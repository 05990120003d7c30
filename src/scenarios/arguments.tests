// What a script gets as its arguments.
import exec { Exec }
import server/scenarios { CommandResult, run_command, start_command, wait }
import ../main { command, with_example, write_manifest }

with scenarios

const sharing_a_script = """
  \{
    "x": {`{"script": "a.sh", "version": "1.3", "args": ["-n", "{component}-{version}"]}`},
    "y": {`{"script": "a.sh", "args": ["", "a b", "{bundle}"]}`},
    "z": "a.sh"
  }
  """

test "components that share a script each give it their own arguments, which aren't logged" {
  with_example(() => {
    write_manifest(sharing_a_script, `{"app": ["x", "z"], "big server": ["y", "x"]}`)
    result = run_command(command)
    expect result.exit_code == 0 and not result.stderr.contains("x-1.3")
    expect Exec.calls
      == [["./a.sh", "-n", "x-1.3"], ["./a.sh"], ["./a.sh", "", "a b", "big server"]]
  })
}

test "a script that had to wait for room still gets its arguments" {
  with_example(() => {
    write_manifest(sharing_a_script, `{"app": ["z", "x", "y"]}`)
    process = start_command("{command} --jobs 2")
    wait(5s)
    Exec.spawn.answer_next(:failed(:too_many))
    expect process.wait_for_exit(2m) == 0 and Exec.spawn.calls.size == 4
    expect Exec.calls[2..] == [["./a.sh", "", "a b", "app"]]
  })
}

test "a script that would need a run for each bundle is refused before any script runs" {
  with_example(() => {
    write_manifest(sharing_a_script, `{"app": ["x", "y"], "web": ["y"]}`)
    problem = `component "y" uses {bundle} but is in several bundles, and only runs once`
    expect run_command(command)
      == CommandResult { exit_code: 2, stderr: "notices: bundles.json: {problem}\n" }
    expect Exec.calls.is_empty()
  })
}
