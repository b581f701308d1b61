// Chooses how a new part faces, so that it usually works where it's put down.
import ./beam { Branch, Leg }
import ./grid { Heading, Hole, Patch, columns, rows }
import ./parts { Kind, Part }

// A part faces the beam that crosses its hole. If it turns that beam, it's toward the middle of
// the table, where there's more room.
pub fn aimed_part(kind: Kind, hole: Hole, branches: [Branch]) -> Part {
  heading = beam_over(hole, branches) else return Part(kind, hole, :east)
  has_more_room_on_right = match heading {
    :east => hole.row < rows / 2
    :south => hole.column >= columns / 2
    :west => hole.row >= rows / 2
    :north => hole.column < columns / 2
  }

  turns_right = kind is :mirror(true) | :splitter and has_more_room_on_right
  Part(kind, hole, if turns_right { heading.right() } else { heading.opposite() })
}

fn beam_over(hole: Hole, branches: [Branch]) -> Heading? {
  for branch in branches {
    if branch.beam.legs.first_where(leg => crosses(leg, hole)) is some(leg) { return leg.heading }
  }

  none
}

fn crosses(leg: Leg, hole: Hole) -> Bool {
  Patch.between(leg.from.nearest_hole(), leg.to().nearest_hole()).has(hole)
}
