// The simulated machine, with fake scripts and simulated time, on which the tests in scenarios/ run
// the real main.
import exec { Script }
import json
import server/scenarios { write_file }
import ./helpers { manifest_text, prints }

with scenarios

const example = """
  \{
    "components": \{"a": "a.sh", "b": "team/b.sh", "c": "c.sh", "unused": "unused.sh"},
    "bundles": \{"app": ["a", "b"], "web": ["c", "b"], "cli": ["a"]}
  }
  """

pub const command = "bundles.json --out out --timeout 1m"

pub const complete_app = "COMPLETE license notices for app\n\n==== a ====\nA\n\n==== b ====\nB\n"

// Runs a test's commands on a machine that has the example, whose scripts end in the order b, c, a.
pub fn with_example(scene: fn()) {
  scenarios.run(main, autostart: false, files: [("bundles.json", example)], () => {
    Exec.register("./a.sh", prints("A\n", after: 30s))
    Exec.register("./b.sh", prints("B\n", after: 10s))
    Exec.register("./c.sh", prints("C\n", after: 20s))
    scene()
  })
}

const cached_example = """
  \{
    "components": \{
      "a": \{"script": "a.sh", "version": "1"},
      "b": \{"script": "team/b.sh", "inputs": ["team/LICENSE"]},
      "c": "c.sh"
    },
    "bundles": \{"app": ["a", "b"], "web": ["c", "b"], "cli": ["a"]}
  }
  """

pub const cached_command = "{command} --cache kept"

// Like `with_example`, but a has a version and b has an input, and the scripts are files too.
pub fn with_cached_example(scene: fn()) {
  with_example(() => {
    write_file("bundles.json", cached_example)
    for path in ["a.sh", "team/b.sh", "team/LICENSE", "c.sh"] { write_file(path, "as it was") }
    scene()
  })
}

pub fn write_manifest(components: Str, bundles: Str) {
  write_file("bundles.json", manifest_text(components, bundles))
}

// Replaces bundles.json with one bundle, "all", whose components s0, s1 and so on run these
// scripts.
pub fn install_one_bundle(scripts: [Script]) {
  var components = Map<Text, Text>()
  for index, script in scripts {
    components["s{index}"] = "s{index}"
    Exec.register("./s{index}", script)
  }

  write_manifest(json.encode(components), "\{\"all\": {json.encode(components.keys())}}")
}

pub data LogEntry { msg: Text, component: Text, problem: Text? }

pub LogEntry is json.Json

// Each line of the log, as "message component", followed by any problem.
pub fn logged(stderr: Str) -> List<Text> {
  stderr.lines().filter(line => not line.starts_with("notices: ")).map(line => {
    LogEntry { msg, component, problem } = json.decode<LogEntry>(line)
    if problem is some(why) { "{msg} {component}: {why}" } else { "{msg} {component}" }
  })
}
