// The arguments that a component passes to its script, and how they're filled in.
import json { Json }

// `written` is what the manifest says, and `filled` is what the script gets.
pub data Arguments is Json { written: List<Text>, filled: List<Text> }

// What the placeholders stand for.
pub data Values { component: Str, version: Str?, bundle: Str }

pub table Problem | message: Str {
  no_version      | `uses {version} in its args, but has no version`
  nul             | "has a NUL character in an argument"
}

pub fn fill(written: [Text], values: Values) -> Arguments {
  var filled = List<Text>()
  for argument in written { filled.push(fill_one(argument, values)) }
  Arguments { written, filled }
}

// This makes one pass, so that what's been filled in isn't searched again.
fn fill_one(written: [u8], values: Values) -> Text {
  var filled = List<u8>(), rest = written
  while not rest.is_empty() {
    if rest.strip_prefix(`{component}`) is some(after) {
      filled.extend(values.component)
      rest = after
    } else if rest.strip_prefix(`{version}`) is some(after) {
      filled.extend(values.version else fail Problem.no_version)
      rest = after
    } else if rest.strip_prefix(`{bundle}`) is some(after) {
      filled.extend(values.bundle)
      rest = after
    } else {
      filled.push(rest[0])
      rest = rest[1..]
    }
  }

  if filled.has(0) { fail Problem.nul }
  filled.into_text() else panic("a placeholder is ASCII, so no character was split")
}
