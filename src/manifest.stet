// The manifest, which says what script each component has and what components each bundle has.
import json { Json }
import system
import unicode

// The manifest as it's written, before any check.
data Document is Json { components: Map<Text, Text>, bundles: Map<Text, List<Text>> }

// `components` are names, in the order that their notices have to appear.
pub data Bundle { name: Text, components: List<Text> }

// `scripts` has the script's path for each component that's in some bundle.
pub type Manifest { pub readonly scripts: Map<Text, Text>, pub readonly bundles: List<Bundle> }
  claim every bundle in @bundles {
    every name in bundle.components { @scripts.has(name) }
  }

pub data Invalid { message: Text }

pub fn parse(source: [u8]) -> Manifest {
  document = json.decode_strict<Document>(source) catch e { fail invalid_json(e) }
  if document.bundles.is_empty() { fail Invalid { message: "there are no bundles" } }
  for name, script in document.components { check_component(name, script) }
  check_bundle_names(document.bundles.keys())

  var manifest = Manifest { scripts: Map(), bundles: [] }
  for name, components in document.bundles {
    manifest.add(Bundle { name, components }, document.components)
  }

  manifest
}

fn Manifest.add(edit self, take bundle: Bundle, declared: Map<Text, Text>) {
  if bundle.components.is_empty() { fail invalid("bundle", bundle.name, "has no components") }

  var seen = Set<Text>()
  for name in bundle.components {
    script = declared.get(name)
      else fail invalid("bundle", bundle.name, "lists {json.quote(name)}, which isn't declared")
    if not seen.add(name) {
      fail invalid("bundle", bundle.name, "lists {json.quote(name)} twice")
    }

    @scripts[name] = script
  }

  @bundles.push(bundle)
}

fn check_component(name: Str, script: Str) {
  check_name("component", name)
  if script.is_blank() or script.ends_with("/") or script.has(0) {
    fail invalid("component", name, "needs the path of a script")
  }
}

// Each bundle's name becomes a file's, on a disk that may ignore case.
fn check_bundle_names(names: [Text]) {
  var file_keys = Set<Text>()
  for name in names {
    check_name("bundle", name)
    if name.contains("/") { fail invalid("bundle", name, "has a slash in its name") }
    if not file_keys.add(unicode.name_key(name)) {
      fail invalid("bundle", name, "has nearly the same name as another")
    }
  }
}

// Names are printed in the summary and in headings, where a line break could forge a line.
fn check_name(kind: Str, name: Str) {
  if name.is_blank() or name.chars.any(char => char.is_unsafe_to_print()) {
    fail invalid(kind, name, "needs a name that can be printed")
  }
}

fn invalid(kind: Str, name: Str, problem: Str) -> Invalid {
  Invalid { message: "{kind} {json.quote(name)} {problem}" }
}

// A json.Error's own text hides the keys of a Map, which here are the names that the user needs.
fn invalid_json(error: json.Error) -> Invalid {
  Invalid { message: "{error.with_logged_path(system.unquoted_line(error.path))}" }
}
