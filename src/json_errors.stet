// Words a mistake in a JSON document, with its keys shown the same way however they're spelled.
import json { Json }

// `error` is why `source` couldn't be strictly decoded as a T. Its own text hides the keys of a
// Map, which may be the names that the user needs. Its path has them as they're spelled, and cuts
// that spelling short, so the path is taken from a respelled copy. The reason isn't, since it may
// give a position.
pub fn describe<T: Json + Owned>(source: [u8], error: json.Error) -> Text {
  var path = error.path
  _ = json.decode_strict<T>(respell(source)) catch e { path = e.path }
  if path.is_empty() { "{error.reason}" } else { "\"{path}\": {error.reason}" }
}

// The same JSON, with the same mistakes, but with each valid string spelled as `json.quote` does.
fn respell(source: [u8]) -> List<u8> {
  var respelled = List<u8>(), rest = source
  while rest.find('"') is some(start) {
    var end = start + 1
    while end < rest.size and rest[end] != '"' {
      end += if rest[end] == '\\' { 2 } else { 1 }
    }

    string = rest.slice(start, end + 1) else break

    respelled.extend(rest[..start])
    if string.utf8() is some(text)
        and not json.has_lone_surrogate(text)
        and json.unquote(text) is some(value) {
      respelled.extend(json.quote(value))
    } else {
      respelled.extend(string)
    }

    rest = rest[end + 1..]
  }

  respelled + rest
}
