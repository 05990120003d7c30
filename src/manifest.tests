import ./helpers { manifest_text }

const example = """
  \{
    "components": \{"a": "a.sh", "b": \{"script": "team/b.sh", "inputs": ["x"]}, "unused": "u.sh"},
    "bundles": \{"web": ["b", "a"], "app": ["a"]}
  }
  """

fn refusal(components: Str, bundles: Str) -> Text {
  _ = parse(manifest_text(components, bundles)) catch e { return e.message }
  "accepted"
}

test "bundles and their components keep their declared order" {
  expect parse(example).bundles
    == [Bundle { name: "web", components: ["b", "a"] }, Bundle { name: "app", components: ["a"] }]
}

test "a shared component has one script to run, and an unused one has none" {
  components = parse(example).components
  expect components.map((name, component) => "{name}={component.script}")
    == ["b=team/b.sh", "a=a.sh"]
}

fn declared_as(declaration: Str) -> Component {
  parse(manifest_text("\{\"a\": {declaration}}", `{"x": ["a"]}`)).components["a"]
}

test "a component may be an object, in which only the script is required" {
  expect declared_as(each(`"a.sh"`, `{"script": "a.sh"}`, `{"script": "a.sh", "inputs": []}`))
    == Component { script: "a.sh", version: none, inputs: [] }
  expect declared_as(`{"script": "./a.sh", "version": " 1.3\n", "inputs": ["z", "/a", "z"]}`)
    == Component { script: "./a.sh", version: " 1.3\n", inputs: ["z", "/a", "z"] }
}

test "an empty list of arguments is the same as none" {
  expect declared_as(`{"script": "a.sh", "args": []}`) == declared_as(`"a.sh"`)
}

test "the arguments are filled in, and nothing else is" {
  members = `"script": "{component}", "version": "{bundle}", "inputs": ["{version}"]`
  expect declared_as("\{{members}, {`"args": ["{component} {version} {bundle}", ""]`}}")
    == Component {
      script: `{component}`,
      version: `{bundle}`,
      inputs: [`{version}`],
      args: Arguments {
        written: [`{component} {version} {bundle}`, ""],
        filled: [`a {bundle} x`, ""],
      },
    }
}

test "a component that names its bundle may be in one or none, but not in several" {
  declared = `{"a": {"script": "s", "args": ["for {bundle}"]}, "b": "b.sh"}`
  expect refusal(declared, each(`{"x": ["b"]}`, `{"x": ["b"], "y": ["b", "a"]}`)) == "accepted"
  expect refusal(
    declared,
    each(`{"x": ["a"], "y": ["a"]}`, `{"x": ["a"], "y": ["b"], "z": ["b", "a"]}`),
  ) == `component "a" uses {bundle} but is in several bundles, and only runs once`
}

test "a component with other arguments may be in several bundles" {
  declared =
    `{"{bundle}": {"script": "s", "version": "{bundle}", "args": ["{component}{version}"]}}`
  expect refusal(declared, `{"x": ["{bundle}"], "y": ["{bundle}"]}`) == "accepted"
}

test "a mistake in a component's object is refused, even if it's in no bundle" {
  (declaration, message) = each(
    (`{"script": " "}`, `component "a" needs the path of a script`),
    (`{"script": "s", "version": ""}`, `component "a" has a blank version`),
    (`{"script": "s", "version": " \t"}`, `component "a" has a blank version`),
    (`{"script": "s", "inputs": ["LICENSE", " "]}`, `component "a" has a blank input`),
    (`{"version": "1"}`, `"components.a.script": is needed`),
    (`{"script": "s", "version": null}`, `"components.a.version": is null`),
    (`{"script": "s", "version": 1.3}`, `"components.a.version": must be a string`),
    (`{"script": "s", "args": "--name a"}`, `"components.a.args": must be a list`),
    (`{"script": "s", "args": null}`, `"components.a.args": is null`),
    (`{"script": "s", "args": ["-n", 1]}`, `"components.a.args[1]": must be a string`),
    (`{"script": "s", "args": [null]}`, `"components.a.args[0]": is null`),
    (`{"script": "s", "args": ["\ud800"]}`, `"components.a.args[0]": has half of a surrogate pair`),
    (`{"script": "s", "args": ["a\u0000b"]}`, `component "a" has a NUL character in an argument`),
    (
      `{"script": "s", "args": ["v{version}"]}`,
      `component "a" uses {version} in its args, but has no version`,
    ),
    (`{"script": "s", "script": "t"}`, `"components.a.script": appears twice`),
    (
      `{"script": "s", "input": []}`,
      `"components.a.input": line 1: input isn't allowed here. Did you mean inputs?`,
    ),
  )
  expect refusal("\{\"a\": {declaration}, \"b\": \"b.sh\"}", `{"x": ["b"]}`) == message
}

test "a mistake in the bundles is refused" {
  declared = `{"a": "a.sh"}`
  expect refusal(declared, `{"x 1.0": ["a"]}`) == "accepted"
  expect refusal(declared, `{}`) == "there are no bundles"
  expect refusal(declared, `{"x": []}`) == `bundle "x" has no components`
  expect refusal(declared, `{"x": ["a", "b"]}`) == `bundle "x" lists "b", which isn't declared`
  expect refusal(declared, `{"x": ["a", "a"]}`) == `bundle "x" lists "a" twice`
  expect refusal(declared, `{"../x": ["a"]}`) == `bundle "../x" has a slash in its name`
  expect refusal(declared, `{"": ["a"]}`) == `bundle "" needs a name that can be printed`
  expect refusal(declared, `{"x": ["a"], "X": ["a"]}`)
    == `bundle "X" has nearly the same name as another`
}

test "a mistake in the components is refused" {
  expect refusal(`{"@scope/a": "a.sh"}`, `{"x": ["@scope/a"]}`) == "accepted"
  expect refusal(`{"a\n": "a.sh"}`, `{"x": ["a\n"]}`)
    == `component "a\n" needs a name that can be printed`
  expect refusal(each(`{"a": ""}`, `{"a": "team/"}`, `{"a": "a\u0000"}`), `{"x": ["a"]}`)
    == `component "a" needs the path of a script`
}

test "a repeated or unknown key is refused, so that nothing is silently dropped" {
  expect refusal(`{"a": "1.sh", "a": "2.sh"}`, `{"x": ["a"]}`) == `"components.a": appears twice`
  expect refusal(`{"a": "a.sh"}`, `{"x": ["a"], "x": ["a"]}`) == `"bundles.x": appears twice`
  expect refusal(`{"a": "a.sh"}`, `{"x": ["a"]}, "bundels": {}`)
    == `"bundels": line 1: bundels isn't allowed here. Did you mean bundles?`
}

test "a damaged manifest is refused, or still has a script for every component" (
  position: u16,
  new_byte: u8?,
) {
  var source = copy example.bytes
  index = Int(position) % source.size
  if new_byte is some(byte) { source[index] = byte } else { source.truncate(index) }
  manifest = parse(source) catch _ { return }
  expect manifest.bundles.all(
    bundle => bundle.components.all(name => manifest.components.has(name))
  )
}

// Any character, but mostly one that's near those that Stet gives another meaning.
type Suspect = any(Char) | near(Nearby)
type Nearby = u32 where 0x10fe70 <= it <= 0x10ff10

test "a text for the system is accepted exactly if the system would get its own bytes" (
  suspect: Suspect,
) {
  char = match suspect {
    :any(char) => char
    :near(code) => Char.of(code) else panic("it's below the last character")
  }

  text = json.quote("a{char}b")
  for (members, place) in [
    ("\"script\": {text}", "the path of its script"),
    ("\"script\": \"s\", \"inputs\": [\"LICENSE\", {text}]", "the path of an input"),
    ("\"script\": \"s\", \"args\": [\"-n\", {text}]", "an argument"),
    ("\"script\": \"s\", \"version\": {text}, \"args\": [\"\{version}\"]", "an argument"),
  ] {
    for bundles in [`{"x": ["a"]}`, `{"x": ["b"]}`] {
      verdict = refusal("\{\"a\": \{{members}}, \"b\": \"b.sh\"}", bundles)
      if system.raw_name_bytes("{char}") != "{char}".bytes {
        expect verdict.starts_with(
          "component \"a\" has a character from U+10FE80 to U+10FEFF in {place}, "
        )
      } else if char != '\0' {
        expect verdict == "accepted"
      }
    }
  }
}

test "a version may have any character if it isn't passed, but a name that's passed can't" {
  expect refusal(`{"a": {"script": "s", "version": "\udbff\udee9"}}`, `{"x": ["a"]}`) == "accepted"
  declared = `{"a": {"script": "s", "args": ["{bundle}"]}}`
  expect refusal(declared, `{"\udbff\udee9": ["a"]}`).ends_with("needs a name that can be printed")
}

test "a refusal shows a name that's written with an escape" {
  (spelled, shown) = each((`caf\u00e9`, "café"), (`a\/b`, "a/b"), (`a\"b`, `a\"b`))
  (member, problem) =
    each(("args", "must be a list"), ("inputs", "must be a list"), ("version", "must be a string"))
  declared = "\{\"{spelled}\": \{\"script\": \"/bin/echo\", \"{member}\": 1}}"
  expect refusal(declared, "\{\"all\": [\"{spelled}\"]}")
    == "\"components.{shown}.{member}\": {problem}"
}

// The ways to write one character of a name. `plain` is only escaped if it has to be.
table Letter | plain: Str | escaped: Str {
  ascii      | "u"        | `\u0075`
  accent     | "é"        | `\u00E9`
  chinese    | "字"       | `\u5b57`
  emoji      | "😀"       | `\ud83d\ude00`
  slash      | "/"        | `\/`
  quote      | `\"`       | `\u0022`
  backslash  | `\\`       | `\u005c`
  newline    | `\n`       | `\u000a`
  dot        | "."        | `\u002e`
}

data Written { letter: Letter, is_escaped: Bool }
type ShortName = List<Written> where it.size <= 20

// Each has a mistake in or under the name N.
const faulty_manifests: List<Text> = [
  `{"components": {"N": {"script": "s", "args": "x"}}, "bundles": {"x": ["N"]}}`,
  `{"components": {"N": {"script": "s", "args": ["\ud800"]}}, "bundles": {"x": ["N"]}}`,
  `{"components": {"N": {"script": "s", "input": []}}, "bundles": {"x": ["N"]}}`,
  `{"components": {"a\\": "\"", "N": {}}, "bundles": {"x": ["N"]}}`,
  `{"components": {"N": 1}, "bundles": {"x": ["N"]}}`,
  `{"components": {"N": ""}, "bundles": {"x": ["N"]}}`,
  `{"components": {"N": "s", "N": "s"}, "bundles": {"x": ["N"]}}`,
  `{"components": {"a": "s"}, "bundles": {"x": ["N"]}}`,
  `{"components": {"a": "s"}, "bundles": {"N": [1]}}`,
  `{"components": {"a": "s"}, "bundles": {"N": []}}`,
  `{"components": {"a": "s"}, "bundles": {"N": ["a"], "N": ["a"]}}`,
]

fn message_for(manifest: Str, name: Str) -> Text {
  _ = parse(manifest.replace("N", name)) catch e { return e.message }
  "accepted"
}

test "a refusal shows a name the same way, however the manifest spells it" (name: ShortName) {
  plain = "n" + name.map(written => written.letter.plain).join("")
  spelled =
    "n" + name.map(it => if it.is_escaped { it.letter.escaped } else { it.letter.plain }).join("")
  for manifest in faulty_manifests {
    expect message_for(manifest, spelled).contains(plain)
    expect message_for(manifest, spelled) == message_for(manifest, plain)
  }
}

test "a long name is cut short at the same place, however it's spelled" {
  count = each(20, 33, 34, 200)
  for manifest in faulty_manifests {
    expect message_for(manifest, `\u5b57`.repeat(count))
      == message_for(manifest, "字".repeat(count))
  }
}

test "a syntax error's place is in the manifest as it's written" {
  expect message_for(`{"components": {"N": {"script": "s",}}}`, `caf\u00e9`)
    == "must be JSON, but has a syntax error at byte 44"
}
