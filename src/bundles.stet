// Assembles a bundle's notice file from the outcomes of its components.
import ./manifest { Bundle }
import ./outcomes { Outcome }

// By component name. It's in the order that the scripts ended, which must never show in the output.
pub type Outcomes = Map<Text, Outcome>

pub spec fn all_ended(bundle: Bundle, ended: Outcomes) -> Bool {
  every name in bundle.components { ended.has(name) }
}

pub spec fn has_every_notice(bundle: Bundle, ended: Outcomes) -> Bool {
  every name in bundle.components { ended.get(name) is some(:notice(_)) }
}

// A bundle's file, byte for byte. It's written apart from `render`, so that a slip can't change
// both.
pub spec fn file_text(bundle: Bundle, ended: Outcomes) -> [u8] {
  mark = if has_every_notice(bundle, ended) { "COMPLETE".bytes } else { "INCOMPLETE".bytes }
  mark
    + " license notices for ".bytes
    + bundle.name.bytes
    + "\n".bytes
    + bundle.components.flat_map(name => {
      if ended.get(name) is some(outcome) { section_text(name, outcome) } else { [] }
    })
}

spec fn section_text(component: Str, outcome: Outcome) -> [u8] {
  body = match outcome {
    :notice(notice) => notice
    :failed(failure) => "MISSING: its script ".bytes + outcomes.description(failure)
  }

  text = "\n==== ".bytes + component.bytes + " ====\n".bytes + body
  if text.last() == '\n' { text } else { text + "\n".bytes }
}

pub fn is_complete(bundle: Bundle, ended: Outcomes) -> Bool {
  claim result == has_every_notice(bundle, ended)

  bundle.components.all(name => has_notice(name, ended))
}

pub fn has_notice(component: Str, ended: Outcomes) -> Bool {
  ended.get(component) is some(:notice(_))
}

pub fn render(bundle: Bundle, ended: Outcomes) -> List<u8> {
  proved require all_ended(bundle, ended)

  // The first word tells the truth. This follows from the next claim, and is spelled out here to
  // check `file_text` and `has_every_notice`.
  claim result.starts_with("COMPLETE")
    == every name in bundle.components { ended.get(name) is some(:notice(_)) }

  // After the title there's one section for each component, in the declared order, and no more.
  claim result == file_text(bundle, ended)

  var file = title(bundle, ended)
  for name in bundle.components { file.append(section(name, ended[name])) }
  file
}

fn title(bundle: Bundle, ended: Outcomes) -> List<u8> {
  mark = if is_complete(bundle, ended) { "COMPLETE" } else { "INCOMPLETE" }
  concat([mark, " license notices for ", bundle.name, "\n"])
}

fn section(component: Str, outcome: Outcome) -> List<u8> {
  claim result == section_text(component, outcome)

  // A notice is there whole. This follows from the claim above, and is here to check
  // `section_text`.
  claim if outcome is :notice(notice) {
    result.starts_with("\n==== ".bytes + component.bytes + " ====\n".bytes + notice)
  }

  var text = concat(["\n==== ", component, " ====\n"])
  match outcome {
    :notice(notice) => text.extend(notice)
    :failed(failure) => text.extend("MISSING: its script {failure.describe()}")
  }

  if not text.ends_with("\n") { text.push('\n') }
  text
}
