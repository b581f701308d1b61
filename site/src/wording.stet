// How the page puts branches and parts into words.
import ./beam { Branch, whole_share }

pub fn ending_text(branch: Branch) -> Text {
  match branch.ending {
    :detected(name) => "Reaches {name}"
    :clipped(name) => "Clipped by {name}"
    :blocked(name) => "Stopped by {name}"
    :escaped => "Escapes {branch.beam.heading.name}"
    :bounce_limit(name) => "Bounce limit at {name}"
  }
}
