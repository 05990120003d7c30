// The manifest, which says what script each component has and what components each bundle has.
import json { Json }
import system
import unicode

// The manifest as it's written, before any check.
data Document is Json { components: Map<Text, Text>, bundles: Map<Text, List<Text>> }

// `components` are names, in the order that their notices have to appear.
pub data Bundle { name: Text, components: List<Text> }

// `scripts` has the script's path for each component that's in some bundle.
pub type Manifest { pub readonly scripts: Map<Text, Text>, pub readonly bundles: List<Bundle> }
  claim every bundle in @bundles {
    every name in bundle.components { @scripts.has(name) }
  }

  // An empty bundle would be called complete with no notice in it.
  claim every bundle in @bundles { not bundle.components.is_empty() }

pub data Invalid { message: Text }

// Whether the manifest has the document's bundles, with their components in the declared order, and
// the declared script for each component that's in one of them and for no other.
spec fn Manifest.matches(self, document: Document) -> Bool {
  declared = document.bundles.entry_list()
  @bundles.size == declared.size
    and every index, bundle in @bundles {
      bundle.name == declared[index].key and bundle.components == declared[index].value
    }
    and @runs_only(document.components)
}

spec fn Manifest.runs_only(self, declared: Map<Text, Text>) -> Bool {
  every name, script in @scripts {
    declared.get(name) == script and any bundle in @bundles { bundle.components.has(name) }
  }
}

pub fn parse(source: [u8]) -> Manifest {
  claim if succeeds {
    any document: Document {
      json.means_strictly(json.unmarked(source), document) and result.matches(document)
    }
  }

  document = json.decode_strict<Document>(source) catch e { fail invalid_json(e) }
  if document.bundles.is_empty() { fail Invalid { message: "there are no bundles" } }
  for name, script in document.components { check_component(name, script) }
  check_bundle_names(document.bundles.keys())

  var manifest = Manifest { scripts: Map(), bundles: [] }
  for name, components in document.bundles {
    invariant manifest.runs_only(document.components)
    invariant manifest.bundles.size + _rest.size() == document.bundles.size
    invariant every index, bundle in manifest.bundles {
      bundle.name == document.bundles.entry_list()[index].key
        and bundle.components == document.bundles.entry_list()[index].value
    }

    manifest.add(Bundle { name, components }, document.components)
  }

  manifest
}

fn Manifest.add(edit self, take bundle: Bundle, declared: Map<Text, Text>) {
  claim if succeeds { @bundles == old @bundles + [old bundle] }
  claim if succeeds and (old self).runs_only(declared) { @runs_only(declared) }

  if bundle.components.is_empty() { fail invalid("bundle", bundle.name, "has no components") }

  var seen = Set<Text>()
  for name in bundle.components {
    script = declared.get(name)
      else fail invalid("bundle", bundle.name, "lists {json.quote(name)}, which isn't declared")
    if not seen.add(name) {
      fail invalid("bundle", bundle.name, "lists {json.quote(name)} twice")
    }

    @scripts[name] = script
  }

  @bundles.push(bundle)
}

fn check_component(name: Str, script: Str) {
  check_name("component", name)
  if script.is_blank() or script.ends_with("/") or script.has(0) {
    fail invalid("component", name, "needs the path of a script")
  }
}

// Each bundle's name becomes a file's, on a disk that may ignore case.
fn check_bundle_names(names: [Text]) {
  var file_keys = Set<Text>()
  for name in names {
    check_name("bundle", name)
    if name.contains("/") { fail invalid("bundle", name, "has a slash in its name") }
    if not file_keys.add(unicode.name_key(name)) {
      fail invalid("bundle", name, "has nearly the same name as another")
    }
  }
}

// Names are printed in the summary and in headings, where a line break could forge a line.
fn check_name(kind: Str, name: Str) {
  if name.is_blank() or name.chars.any(char => char.is_unsafe_to_print()) {
    fail invalid(kind, name, "needs a name that can be printed")
  }
}

fn invalid(kind: Str, name: Str, problem: Str) -> Invalid {
  Invalid { message: "{kind} {json.quote(name)} {problem}" }
}

// A json.Error's own text hides the keys of a Map, which here are the names that the user needs.
fn invalid_json(error: json.Error) -> Invalid {
  Invalid { message: "{error.with_logged_path(system.unquoted_line(error.path))}" }
}
