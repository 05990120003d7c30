// The manifest, which says what script each component has and what components each bundle has.
import json { Json }
import system
import unicode
import ./arguments { Arguments }
import ./json_errors

// The manifest as it's written, before any check.
data Document is Json { components: Map<Text, Declaration>, bundles: Map<Text, List<Text>> }

type Declaration = path(Text) | object(Members)

Declaration is Json { tag = :untagged }

data Members { script: Text, version: Text? = none, inputs: List<Text> = [], args: List<Text> = [] }

Members is Json { null_is_none = false }

// What a declaration of either kind says. It's borrowed, since it's read for each bundle.
data Parts { script: Str, version: Str? = none, inputs: [Text] = [], args: [Text] = [] }

fn Declaration.parts(self) -> Parts {
  match self {
    :path(script) => Parts { script }
    :object(Members { script, version, inputs, args }) => Parts { script, version, inputs, args }
  }
}

// All that the manifest says of a component, with its paths as they're written. Its JSON goes into
// the cache's keys. An empty `args` is none, which JSON leaves out, so that older keys still match.
pub data Component {
  script: Text,
  version: Text? = none,
  inputs: List<Text> = [],
  args: Arguments? = none,
}

pub Component is Json

fn Component.new(parts: Parts, take args: Arguments?) -> Component {
  Component { script: parts.script, version: parts.version, inputs: parts.inputs, args }
}

// What its script gets.
pub fn Component.filled_args(self) -> [Text] {
  if @args is some(args) { args.filled } else { [] }
}

// `components` are names, in the order that their notices have to appear.
pub data Bundle { name: Text, components: List<Text> }

// `components` has each one that's in some bundle.
pub type Manifest {
  pub readonly components: Map<Text, Component>,
  pub readonly bundles: List<Bundle>,
}
  claim every bundle in @bundles {
    every name in bundle.components { @components.has(name) }
  }

  // An empty bundle would be called complete with no notice in it.
  claim every bundle in @bundles { not bundle.components.is_empty() }

  // The one run of a script has the right arguments for every bundle that gets its notice.
  claim every bundle in @bundles {
    every name in bundle.components { @components[name].is_filled_for(name, bundle.name) }
  }

  // Each path and argument stands for its own bytes when it's handed to the system.
  claim every _, component in @components { component.arrives_unchanged() }

pub data Invalid { message: Text }

// Whether the manifest has the document's bundles, with their components in the declared order, and
// what's declared of each component that's in one of them and of no other.
spec fn Manifest.matches(self, document: Document) -> Bool {
  declared = document.bundles.entry_list()
  @bundles.size == declared.size
    and every index, bundle in @bundles {
      bundle.name == declared[index].key and bundle.components == declared[index].value
    }
    and @runs_only(document.components)
}

spec fn Manifest.runs_only(self, declared: Map<Text, Declaration>) -> Bool {
  every name, component in @components {
    declared.get(name) is some(declaration)
      and declaration.says(component)
      and any bundle in @bundles { bundle.components.has(name) }
  }
}

spec fn Component.is_filled_for(self, name: Str, bundle: Str) -> Bool {
  if @args is some(args) {
    args.is_filled_with(arguments.Values { component: name, version: @version, bundle })
  }
}

spec fn Component.arrives_unchanged(self) -> Bool {
  is_verbatim(@script)
    and every input in @inputs { is_verbatim(input) }
    and every argument in @filled_args() { is_verbatim(argument) }
}

spec fn Declaration.has_verbatim_paths(self) -> Bool {
  match self {
    :path(script) => is_verbatim(script)
    :object(written) => is_verbatim(written.script)
      and every input in written.inputs { is_verbatim(input) }
  }
}

spec fn is_verbatim(text: Str) -> Bool { system.unescaped_name(text) == text.bytes }

spec fn Declaration.says(self, component: Component) -> Bool {
  match self {
    :path(script) => component.script == script
      and component.version is none
      and component.inputs.is_empty()
      and component.args is none
    :object(written) => component.script == written.script
      and component.version == written.version
      and component.inputs == written.inputs
      and if component.args is some(args) {
        args.written == written.args and not written.args.is_empty()
      } else {
        written.args.is_empty()
      }
  }
}

// `room` is how many bytes a script's arguments may take up.
pub fn parse(source: [u8], room: Int = arguments.most_room) -> Manifest {
  claim if succeeds {
    any document: Document {
      json.means_strictly(json.unmarked(source), document) and result.matches(document)
    }
  }

  document = json.decode_strict<Document>(source) catch e {
    fail Invalid { message: json_errors.describe<Document>(source, e) }
  }

  if document.bundles.is_empty() { fail Invalid { message: "there are no bundles" } }

  for name, declaration in document.components { check_component(name, declaration, room) }
  check_bundle_names(document.bundles.keys())

  var manifest = Manifest { components: Map(), bundles: [] }
  for name, components in document.bundles {
    invariant manifest.runs_only(document.components)
    invariant manifest.bundles.size + _rest.size() == document.bundles.size
    invariant every index, bundle in manifest.bundles {
      bundle.name == document.bundles.entry_list()[index].key
        and bundle.components == document.bundles.entry_list()[index].value
    }

    manifest.add(Bundle { name, components }, document.components, room)
  }

  manifest
}

fn Manifest.add(edit self, take bundle: Bundle, declared: Map<Text, Declaration>, room: Int) {
  proved require every _, declaration in declared { declaration.has_verbatim_paths() }
  claim if succeeds { @bundles == old @bundles + [old bundle] }
  claim if succeeds and (old self).runs_only(declared) { @runs_only(declared) }

  if bundle.components.is_empty() { fail invalid("bundle", bundle.name, "has no components") }

  var seen = Set<Text>()
  for index, name in bundle.components {
    invariant every done in bundle.components[..index] {
      @components.get(done) is some(added) and added.is_filled_for(done, bundle.name)
    }

    declaration = declared.get(name)
      else fail invalid("bundle", bundle.name, "lists {json.quote(name)}, which isn't declared")
    if not seen.add(name) {
      fail invalid("bundle", bundle.name, "lists {json.quote(name)} twice")
    }

    parts = declaration.parts()
    component = Component.new(parts, fill_args(name, parts, bundle.name, room))

    // One run of a script serves all of its bundles, so they have to agree on its arguments.
    if @components.get(name) is some(earlier) and earlier != component {
      fail invalid("component", name, `uses {bundle} but is in several bundles, and only runs once`)
    }

    @components[name] = component
  }

  @bundles.push(bundle)
}

// Where a script or an input is, if the manifest is in the folder `base`.
pub fn locate(written: Str, base: Str) -> Text {
  if written.starts_with("/") { written } else { "{base}/{written}" }
}

// Refuses whatever is wrong with a component by itself, whether or not it's in a bundle. The order
// of the checks decides which of several mistakes is reported.
fn check_component(name: Str, declaration: Declaration, room: Int) {
  claim if succeeds { declaration.has_verbatim_paths() }

  parts = declaration.parts()
  Parts { script, version, inputs, .. } = parts
  check_characters(name, [script], "the path of its script")
  check_characters(name, inputs, "the path of an input")
  _ = fill_args(name, parts, no_bundle, room)
  check_name("component", name)
  if script.is_blank() or script.ends_with("/") or script.has(0) {
    fail invalid("component", name, "needs the path of a script")
  }

  if version is some(text) and text.is_blank() {
    fail invalid("component", name, "has a blank version")
  }

  if inputs.any(input => input.is_blank()) { fail invalid("component", name, "has a blank input") }
}

// What `{bundle}` stands for until a bundle lists the component.
const no_bundle = ""

// Whether arguments can be passed is only known once they're filled in.
fn fill_args(name: Str, parts: Parts, bundle: Str, room: Int) -> Arguments? {
  if parts.args.is_empty() { return none }

  values = arguments.Values { component: name, version: parts.version, bundle }
  args = arguments.fill(parts.args, values, room) catch e {
    fail invalid("component", name, e.message)
  }

  check_characters(name, args.filled, "an argument")
  args
}

// Stet uses these characters for the bytes of names that aren't UTF-8, and passes on those bytes.
fn check_characters(name: Str, texts: [Text], place: Str) {
  claim if succeeds {
    every text in texts { is_verbatim(text) }
  }

  if texts.any(text => system.has_escapes(text)) {
    problem =
      "has a character from U+10FE80 to U+10FEFF in {place}, which can't be passed on as it is"
    fail invalid("component", name, problem)
  }
}

// Each bundle's name becomes a file's, on a disk that may ignore case.
fn check_bundle_names(names: [Text]) {
  var file_keys = Set<Text>()
  for name in names {
    check_name("bundle", name)
    if name.contains("/") { fail invalid("bundle", name, "has a slash in its name") }
    if not file_keys.add(unicode.name_key(name)) {
      fail invalid("bundle", name, "has nearly the same name as another")
    }
  }
}

// Names are printed in the summary and in headings, where a line break could forge a line.
fn check_name(kind: Str, name: Str) {
  if name.is_blank() or name.chars.any(char => char.is_unsafe_to_print()) {
    fail invalid(kind, name, "needs a name that can be printed")
  }
}

fn invalid(kind: Str, name: Str, problem: Str) -> Invalid {
  Invalid { message: "{kind} {json.quote(name)} {problem}" }
}
