// Where beams leave the table.
import ./beam { Branch }
import ./grid { Heading, pitch }

// `line` is the row that a beam leaves by, or at the north or south edge the column. It's from 0.
pub data Exit { edge: Heading, line: Int }

pub fn exit_of(branch: Branch) -> Exit? {
  claim (result is none) == (branch.ending != :escaped)

  // It's the edge that the beam is heading for, and the line of holes that's nearest the beam.
  claim if result is some(exit) {
    across = if exit.edge is :east | :west { branch.beam.at.y } else { branch.beam.at.x }
    exit.edge == branch.beam.heading and exit.line * pitch <= across < (exit.line + 1) * pitch
  }

  if branch.ending != :escaped { return none }
  (edge, hole) = (branch.beam.heading, branch.beam.at.nearest_hole())
  Exit { edge, line: if edge is :east | :west { hole.row } else { hole.column } }
}
