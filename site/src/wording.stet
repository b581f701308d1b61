// How the page puts branches and parts into words.
import ./beam { Branch, whole_share }
import ./exits { Exit }
import ./grid { Heading, row_letter }
import ./parts { Part }
import ./search { Readings, Search }
import ./units { error_size, mm, with_minus }

pub fn ending_text(branch: Branch) -> Text {
  match branch.ending {
    :detected(name) => "Reaches {name}"
    :clipped(name) => "Clipped by {name}"
    :blocked(name) => "Stopped by {name}"
    :escaped => "Escapes {branch.beam.heading.name}"
    :bounce_limit(name) => "Bounce limit at {name}"
  }
}

// The parts that a branch meets. A stage's two mirrors are named once.
pub fn route_text(branch: Branch) -> Text {
  var names = List<Text>()
  for visit in branch.beam.route {
    if names.last() != visit.part { names.push(visit.part) }
  }

  if branch.ending is :detected(name) { names.push(name) }
  if names.is_empty() { "Straight from the laser" } else { names.join(" › ") }
}

pub fn error_text(picometres: Int) -> Text {
  if picometres.abs() < 50_000 { return "within 0.1 µm of the target" }
  "{error_size(picometres)} {if picometres < 0 { "short of" } else { "over" }} the target"
}

pub fn readings_text(readings: Readings) -> Text {
  if readings.from == readings.to { return "{mm(readings.to)} alone" }
  "{with_minus(readings.from)} to {mm(readings.to)}"
}

pub fn search_warning(search: Search) -> Text? {
  claim (result is none) == (search.coverage == :covered)

  cause = match search.coverage {
    :covered => return none
    :cut_by_travel => "the travel"
    :cut_by_beam => "the beam"
    :cut_by_both => "the travel at one end and the beam at the other"
  }

  Readings { from, to } = search.clear
  clear = if from == to { mm(to) } else { readings_text(search.clear) }
  "The search range isn't covered. Only {clear} is clear, because of {cause}."
}

pub fn exit_warning(exit: Exit) -> Text {
  "A beam leaves the {exit_text(exit)}. Block it before you switch on."
}

pub fn search_exit_warning(exit: Exit) -> Text {
  "A beam leaves the {exit_text(exit)} during the search. Block it before you switch on."
}

fn exit_text(exit: Exit) -> Text {
  line = if exit.edge is :east | :west {
    "row {row_letter(exit.line)}"
  } else {
    "column {exit.line + 1}"
  }

  "{exit.edge.name} edge at {line}"
}

pub fn share_text(share: Int) -> Text {
  if share == whole_share { "All" } else { "1/{whole_share / share}" }
}

pub fn orientation_text(part: Part) -> Text {
  is_along_row = part.facing is :east | :west
  match part.kind {
    :mirror(true) => "Faces {half_right_of(part.facing)}"
    :splitter => if is_along_row { "Coating runs SW to NE" } else { "Coating runs NW to SE" }
    :glass(_) | :iris(_) => if is_along_row { "Open east to west" } else { "Open north to south" }
    else => "Faces {part.facing.name}"
  }
}

table half_right_of(heading: Heading) -> Str {
  :east  => "southeast"
  :south => "southwest"
  :west  => "northwest"
  :north => "northeast"
}
