// The arguments that a component passes to its script, and how they're filled in.
import json { Json }
import unix

// `written` is what the manifest says, and `filled` is what the script gets.
pub data Arguments is Json { written: List<Text>, filled: List<Text> }

// What the placeholders stand for.
pub data Values { component: Str, version: Str?, bundle: Str }

pub table Problem | message: Str {
  no_version      | `uses {version} in its args, but has no version`
  nul             | "has a NUL character in an argument"
  one_too_long    | "has an argument that's too long to pass to a script"
  all_too_long    | "has args that together are too long to pass to a script"
}

// These are Linux's limits. Besides its bytes, each argument takes up a NUL and a pointer.
const max_argument_bytes = (128 << 10) - 1
const bytes_beside_each = 9
const least_room = 128 << 10
pub const most_room = 6 << 20

// How many bytes this machine has for all of a script's arguments, which is ARG_MAX.
pub fn room() -> Int {
  :ok(stack, _) = Process.resource_limit(:stack) else return most_room
  (stack / 4).clamp(least_room, most_room)
}

// What an argument becomes, byte for byte. It's written apart from `fill_one`, so that a slip can't
// change both.
spec fn filled_text(written: [u8], values: Values) -> [u8] {
  if written.is_empty() { return [] }
  if written.starts_with(`{component}`) {
    values.component.bytes + filled_text(written[`{component}`.size..], values)
  } else if written.starts_with(`{bundle}`) {
    values.bundle.bytes + filled_text(written[`{bundle}`.size..], values)
  } else if written.starts_with(`{version}`) and values.version is some(version) {
    version.bytes + filled_text(written[`{version}`.size..], values)
  } else {
    [written[0]] + filled_text(written[1..], values)
  }
}

pub spec fn Arguments.is_filled_with(self, values: Values) -> Bool {
  @filled.size == @written.size
    and every index, argument in @filled { argument.bytes == filled_text(@written[index], values) }
}

pub fn fill(written: [Text], values: Values, room: Int = most_room) -> Arguments {
  claim if succeeds { result.written == written and result.is_filled_with(values) }

  // No argument is cut short at a NUL, and one without braces is never touched.
  claim if succeeds {
    every index, argument in result.filled {
      not argument.has(0) and (written[index].has('{') or argument == written[index])
    }
  }

  var filled = List<Text>(), used = 0
  for argument in written {
    text = fill_one(argument, values)
    used += text.size + bytes_beside_each
    if used > room { fail Problem.all_too_long }
    filled.push(text)
  }

  Arguments { written, filled }
}

// This makes one pass, so that what's been filled in isn't searched again.
fn fill_one(written: [u8], values: Values) -> Text {
  claim if succeeds {
    result.bytes == filled_text(written, values) and not result.has(0)
  }

  claim if succeeds and not written.has('{') { result.bytes == written }

  var filled = List<u8>(), rest = written
  while not rest.is_empty() {
    invariant filled + filled_text(rest, values) == filled_text(written, values)
    invariant written.has('{') or filled + rest == written

    if rest.strip_prefix(`{component}`) is some(after) {
      filled.extend(values.component)
      rest = after
    } else if rest.strip_prefix(`{version}`) is some(after) {
      filled.extend(values.version else fail Problem.no_version)
      rest = after
    } else if rest.strip_prefix(`{bundle}`) is some(after) {
      filled.extend(values.bundle)
      rest = after
    } else {
      filled.push(rest[0])
      rest = rest[1..]
    }

    // This can't wait for the end, since a long version that's repeated could fill the memory.
    if filled.size > max_argument_bytes { fail Problem.one_too_long }
  }

  if filled.has(0) { fail Problem.nul }
  filled.into_text() else panic("a placeholder is ASCII, so no character was split")
}
