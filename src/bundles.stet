// Assembles a bundle's notice file from the outcomes of its components.
import ./manifest { Bundle }
import ./outcomes { Outcome }

// By component name. It's in the order that the scripts ended, which must never show in the output.
pub type Outcomes = Map<Text, Outcome>

pub spec fn all_ended(bundle: Bundle, ended: Outcomes) -> Bool {
  every name in bundle.components { ended.has(name) }
}

pub fn is_complete(bundle: Bundle, ended: Outcomes) -> Bool {
  claim result == every name in bundle.components { ended.get(name) is some(:notice(_)) }

  bundle.components.all(name => has_notice(name, ended))
}

pub fn has_notice(component: Str, ended: Outcomes) -> Bool {
  ended.get(component) is some(:notice(_))
}

pub fn render(bundle: Bundle, ended: Outcomes) -> List<u8> {
  proved require all_ended(bundle, ended)

  // The first word tells the truth.
  claim result.starts_with("COMPLETE")
    == every name in bundle.components { ended.get(name) is some(:notice(_)) }

  // After the title there's one section for each component, in the declared order, and no more.
  claim result
    == title(bundle, ended) + bundle.components.flat_map(name => section(name, ended[name]))

  var file = title(bundle, ended)
  for name in bundle.components { file.append(section(name, ended[name])) }
  file
}

fn title(bundle: Bundle, ended: Outcomes) -> List<u8> {
  mark = if is_complete(bundle, ended) { "COMPLETE" } else { "INCOMPLETE" }
  concat([mark, " license notices for ", bundle.name, "\n"])
}

fn section(component: Str, outcome: Outcome) -> List<u8> {
  claim if outcome is :notice(notice) {
    result.starts_with("\n==== ".bytes + component.bytes + " ====\n".bytes + notice)
  }

  var text = concat(["\n==== ", component, " ====\n"])
  match outcome {
    :notice(notice) => text.extend(notice)
    :failed(failure) => text.extend("MISSING: its script {failure.describe()}")
  }

  if not text.ends_with("\n") { text.push('\n') }
  text
}
