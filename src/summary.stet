// What a run says at its end: which bundles are complete, and which scripts failed.
import ./bundles { Outcomes }
import ./manifest { Bundle, Manifest }
import ./outcomes

// By bundle name, why its file couldn't be written.
pub type WriteErrors = Map<Text, Text>

pub fn exit_code(all: [Bundle], ended: Outcomes, write_errors: WriteErrors) -> u8 {
  claim (result == 0)
    == (write_errors.is_empty() and every bundle in all { bundles.has_every_notice(bundle, ended) })

  if not write_errors.is_empty() { return 3 }
  if all.all(bundle => bundles.is_complete(bundle, ended)) { 0 } else { 1 }
}

// The summary, byte for byte. It's written apart from `render`, so that a slip can't change both.
pub spec fn summary_text(
  plan: Manifest,
  ended: Outcomes,
  write_errors: WriteErrors,
  reused: Set<Text>?,
) -> [u8] {
  bundles_text(plan.bundles, ended, write_errors)
    + failures_text(plan.components.keys(), ended)
    + reuse_text(reused, plan.components.size)
}

spec fn bundles_text(all: [Bundle], ended: Outcomes, write_errors: WriteErrors) -> [u8] {
  ready = all.count(bundle => is_ready(bundle, ended, write_errors))
  lines = all.flat_map(bundle => entry(bundle.name, status_text(bundle, ended, write_errors)))
  "Complete bundles: ".bytes + out_of(ready, all.size) + lines
}

spec fn failures_text(components: [Text], ended: Outcomes) -> [u8] {
  failed = components.count(name => ended.get(name) is some(:failed(_)))
  lines = components.flat_map(name => failure_text(name, ended))
  "Failed extractors: ".bytes + out_of(failed, components.size) + lines
}

spec fn reuse_text(reused: Set<Text>?, total: Int) -> [u8] {
  if reused is some(names) { "Reused notices: ".bytes + out_of(names.size, total) } else { [] }
}

spec fn failure_text(component: Str, ended: Outcomes) -> [u8] {
  some(:failed(failure)) = ended.get(component) else return []
  entry(component, outcomes.description(failure))
}

spec fn is_ready(bundle: Bundle, ended: Outcomes, write_errors: WriteErrors) -> Bool {
  bundles.has_every_notice(bundle, ended) and not write_errors.has(bundle.name)
}

spec fn status_text(bundle: Bundle, ended: Outcomes, write_errors: WriteErrors) -> [u8] {
  if is_ready(bundle, ended, write_errors) { return "complete".bytes }
  if write_errors.get(bundle.name) is some(reason) { return "NOT WRITTEN, ".bytes + reason.bytes }

  missing = bundle.components.filter(name => ended.get(name) is not some(:notice(_)))
  "INCOMPLETE, missing ".bytes + missing.join(", ")
}

spec fn out_of(count: Int, total: Int) -> [u8] {
  signed_decimal(count) + " of ".bytes + signed_decimal(total) + "\n".bytes
}

spec fn entry(name: Str, text: [u8]) -> [u8] {
  "  ".bytes + name.bytes + ": ".bytes + text + "\n".bytes
}

// Everything is listed in the manifest's order, so that two runs can be compared. `reused` is none
// if there was no cache.
pub fn render(
  plan: Manifest,
  ended: Outcomes,
  write_errors: WriteErrors,
  reused: Set<Text>? = none,
) -> Text {
  proved require every name, _ in plan.components { ended.has(name) }
  claim result.bytes == summary_text(plan, ended, write_errors, reused)

  list_bundles(plan.bundles, ended, write_errors)
    + list_failures(plan.components.keys(), ended)
    + count_reused(reused, plan.components.size)
}

fn count_reused(reused: Set<Text>?, total: Int) -> Text {
  claim result.bytes == reuse_text(reused, total)

  if reused is some(names) { "Reused notices: {names.size} of {total}\n" } else { "" }
}

fn list_bundles(all: [Bundle], ended: Outcomes, write_errors: WriteErrors) -> Text {
  claim result.bytes == bundles_text(all, ended, write_errors)

  complete = all.count(bundle => {
    bundles.is_complete(bundle, ended) and not write_errors.has(bundle.name)
  })

  var text = "Complete bundles: {complete} of {all.size}\n"
  for bundle in all {
    text.add("  {bundle.name}: {bundle_status(bundle, ended, write_errors)}\n")
  }

  text
}

fn bundle_status(bundle: Bundle, ended: Outcomes, write_errors: WriteErrors) -> Text {
  claim result.bytes == status_text(bundle, ended, write_errors)

  // Nobody is told to ship a bundle that lacks a notice or a new file, or held back from one that
  // doesn't. This follows from the claim above, and is here to check `status_text` and `is_ready`.
  claim result.starts_with("complete")
    == (not write_errors.has(bundle.name) and bundles.has_every_notice(bundle, ended))

  if write_errors.get(bundle.name) is some(reason) { return "NOT WRITTEN, {reason}" }
  if bundles.is_complete(bundle, ended) { return "complete" }

  missing = bundle.components.filter(name => not bundles.has_notice(name, ended))
  "INCOMPLETE, missing {missing.join(", ")}"
}

fn list_failures(components: [Text], ended: Outcomes) -> Text {
  proved require every name in components { ended.has(name) }
  claim result.bytes == failures_text(components, ended)

  failed = components.count(name => ended.get(name) is some(:failed(_)))
  var text = "Failed extractors: {failed} of {components.size}\n"
  spec heading = text
  for index, name in components {
    invariant text.bytes
      == heading.bytes + components[..index].flat_map(done => failure_text(done, ended))

    if ended[name] is :failed(failure) { text.add("  {name}: {failure.describe()}\n") }
  }

  text
}
