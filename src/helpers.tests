// What the tests of several modules share.
import exec { Script }

pub type Seconds = Int where 0 <= it <= 9
pub type FewJobs = Int where 1 <= it <= 5

pub fn prints(text: Str, after: Duration) -> Script {
  Script { steps: [:sleep(after), :stdout(text)] }
}

// Each part is a JSON object.
pub fn manifest_text(components: Str, bundles: Str) -> Text {
  "\{\"components\": {components}, \"bundles\": {bundles}}"
}
