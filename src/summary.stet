// What a run says at its end: which bundles are complete, and which scripts failed.
import ./bundles { Outcomes }
import ./manifest { Bundle, Manifest }

// By bundle name, why its file couldn't be written.
pub type WriteErrors = Map<Text, Text>

pub fn exit_code(all: [Bundle], ended: Outcomes, write_errors: WriteErrors) -> u8 {
  claim (result == 0)
    == (write_errors.is_empty() and every bundle in all {
      every name in bundle.components { ended.get(name) is some(:notice(_)) }
    })

  if not write_errors.is_empty() { return 3 }
  if all.all(bundle => bundles.is_complete(bundle, ended)) { 0 } else { 1 }
}

// Everything is listed in the manifest's order, so that two runs can be compared.
pub fn render(plan: Manifest, ended: Outcomes, write_errors: WriteErrors) -> Text {
  complete = plan.bundles.count(bundle => {
    bundles.is_complete(bundle, ended) and not write_errors.has(bundle.name)
  })

  var text = "Complete bundles: {complete} of {plan.bundles.size}\n"
  for bundle in plan.bundles {
    text.add("  {bundle.name}: {bundle_status(bundle, ended, write_errors)}\n")
  }

  failures = plan.scripts.filter_map((component, _) => failure_line(component, ended))
  text.add("Failed extractors: {failures.size} of {plan.scripts.size}\n")
  for line in failures { text.add("  {line}\n") }
  text
}

fn bundle_status(bundle: Bundle, ended: Outcomes, write_errors: WriteErrors) -> Text {
  if write_errors.get(bundle.name) is some(reason) { return "NOT WRITTEN, {reason}" }
  if bundles.is_complete(bundle, ended) { return "complete" }

  missing = bundle.components.filter(name => not bundles.has_notice(name, ended))
  "INCOMPLETE, missing {missing.join(", ")}"
}

fn failure_line(component: Str, ended: Outcomes) -> Text? {
  :failed(failure) = ended[component] else return none
  "{component}: {failure.describe()}"
}
