const zlib = Values { component: "zlib", version: "1.3", bundle: "big server" }

fn filled(argument: Str, values: Values = zlib) -> Text { fill([argument], values).filled[0] }

test "each argument stays one, in its place" {
  written: List<Text> = ["--name", "a b", "", "*", `"$HOME"`, "'", "\n", "é", "--name", ""]
  expect fill(written, zlib) == Arguments { written, filled: written }
}

test "a placeholder is filled in wherever it appears" {
  expect filled(`{component}-{version}, {component}`) == "zlib-1.3, zlib"
  expect filled(`é{bundle}{bundle}é`) == "ébig serverbig serveré"
  expect filled(`{{version}}`) == `{1.3}`
  expect filled(`{ver{version}`) == `{ver1.3`
}

test "all other braces are passed as written" {
  argument = each(`{Bundle}{}{`, `{ version }`, `{version`, `version}`, `{script}`, `${#1}`)
  expect filled(argument, Values { ..zlib, version: none }) == argument
}

test "what's been filled in isn't searched again" {
  tricky = Values { component: `{version}`, version: `{bundle}{component}`, bundle: `{component}` }
  expect filled(`{component} {version} {bundle}`, tricky)
    == `{version} {bundle}{component} {component}`
  expect filled(`{component}`, Values { ..tricky, version: none }) == `{version}`
  expect filled(`{{component}}`, Values { ..zlib, component: "version" }) == `{version}`
}

test "a missing version is refused" {
  expect fill(["a", `v{version}`], Values { ..zlib, version: none }) fails Problem.no_version
}

test "a NUL is refused if it would reach the script" {
  odd = Values { ..zlib, version: "1\0" }
  expect fill(["a", each("a\0b", `{version}`)], odd) fails Problem.nul
  expect filled(`{component}`, odd) == "zlib"
}

test "an argument may be up to 131,071 bytes once it's filled in" {
  long = "x".repeat(131_068)
  expect filled(long + `{version}`).size == 131_071
  expect filled(each(long + `{version}x`, long + `{component}`)) fails Problem.one_too_long
}

test "an argument that would grow to 100 GB is refused" {
  version = "1".repeat(100_000)
  expect filled(`{version}`.repeat(1_000_000), Values {
    ..zlib,
    version,
  }) fails Problem.one_too_long
}

test "the arguments have to fit in the room together, and even an empty one takes some" {
  expect fill([`{version}`, ""], zlib, room: 21).filled == ["1.3", ""]
  expect fill([`{version}`, ""], zlib, room: 20) fails Problem.all_too_long
}

// No run of the other pieces spells a placeholder.
table Piece | text: Str {
  component | `{component}`
  version   | `{version}`
  bundle    | `{bundle}`
  open      | `{`
  close     | `}`
  unclosed  | `{bundle `
  accent    | "é"
}

fn spelled(pieces: [Piece]) -> Text { pieces.map(piece => piece.text).join("") }

fn compare_with_model(pieces: [Piece], names: [List<Piece>; 3]) {
  (component, version, bundle) = (spelled(names[0]), spelled(names[1]), spelled(names[2]))
  expected = pieces
    .map(piece => match piece {
      :component => copy component
      :version => copy version
      :bundle => copy bundle
      else => copy piece.text
    })
    .join("")

  values = Values { component, version, bundle }
  if expected.size > 131_071 {
    expect filled(spelled(pieces), values) fails Problem.one_too_long
  } else {
    expect filled(spelled(pieces), values) == expected
  }
}

test "filling matches a model that never searches" (pieces: List<Piece>, names: [List<Piece>; 3]) {
  compare_with_model(pieces, names)
}

test "the model agrees on each side of the limit, which generated inputs seldom reach" {
  version = List.filled(331, Piece.component)
  compare_with_model(List.filled(each(35, 36), Piece.version), [[], version, []])
}
