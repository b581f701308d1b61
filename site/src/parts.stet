// The things that can be bolted to the table, and the holes that each one takes.
import json { Json }
import ./grid { Heading, Hole, Patch }
import ./light { Material }
import ./marks { Division }
import ./tolerances { Tolerance }

// `reach` is how many holes the stage's base covers on each side of its middle one.
pub table Travel | length: Int | reach: Size {
  short          | 25_000      | 2
  medium         | 50_000      | 2
  long           | 100_000     | 3
}

// What rides on a stage. A pair of mirrors sends the beam back two rows from where it came in.
pub table Load | label: Str {
  flat         | "Flat mirror"
  pair         | "Mirror pair"
  left         | "45° mirror, to the left"
  right        | "45° mirror, to the right"
}

// `position` is the micrometer's reading. It grows as the load backs away from the beam.
pub data Stage {
  load: Load = :flat,
  travel: Travel = :medium,
  position: Int = 25_000,
  division: Division = :um1,
} where 0 <= position <= travel.length and division.has_mark(position)

pub const min_thickness = 100
pub const max_thickness = 60_000
pub const min_opening = 100
pub const max_opening = 20_000

pub type Thickness = Int where min_thickness <= it <= max_thickness
pub type Opening = Int where min_opening <= it <= max_opening

pub data Block { material: Material = :bk7, thickness: Thickness = 20_000 }

// An angled mirror faces 45° clockwise from its part's `facing`, and so does a splitter's coating.
pub type Kind =
  | laser
  | mirror(is_angled: Bool)
  | splitter
  | glass(Block)
  | iris(opening: Opening)
  | detector
  | dump
  | stage(Stage)

pub table Kind.title(self) -> Str {
  :laser     => "Laser"
  :mirror(_) => "Mirror"
  :splitter  => "Splitter"
  :glass(_)  => "Glass"
  :iris(_)   => "Iris"
  :detector  => "Detector"
  :dump      => "Dump"
  :stage(_)  => "Stage"
}

// A name begins with two letters, so that nobody takes the mirror MR2 for the hole M2.
pub table Kind.prefix(self) -> Str {
  :laser     => "LD"
  :mirror(_) => "MR"
  :splitter  => "BS"
  :glass(_)  => "GL"
  :iris(_)   => "IR"
  :detector  => "PD"
  :dump      => "BD"
  :stage(_)  => "ST"
}

// A small mount stands over one hole, and its foot reaches to a second screw in the next one.
pub fn Kind.has_foot(self) -> Bool { self is not (:laser | :glass(_) | :stage(_)) }

// It makes no difference to B − A where any other kind of part stands.
pub fn Kind.may_have_own_placing(self) -> Bool {
  self is :mirror(_) | :splitter | :detector | :stage(_)
}

// `placing` is a tolerance of its own, in place of the plan's.
pub data Part {
  kind: Kind,
  hole: Hole,
  facing: Heading = :east,
  foot: Heading = :south,
  placing: Tolerance? = none,
}

pub Travel is Json
pub Load is Json
pub Stage is Json
pub Block is Json
pub Kind is Json
pub Part is Json

// A new part's foot is out of the beam where it can be, so that its screw is easy to reach.
pub fn Part.new(kind: Kind, hole: Hole, facing: Heading) -> Part {
  Part {
    kind,
    hole,
    facing,
    foot: if kind is :iris(_) { facing.left() } else { facing.opposite() },
  }
}

// The holes that its base covers.
pub fn Part.footprint(self) -> Patch {
  match @kind {
    :laser => Patch.between(@hole, @hole_at(-3, 0))
    :glass(_) => Patch.between(@hole_at(1, 0), @hole_at(-1, 0))
    :stage(stage) =>
      Patch.between(@hole_at(stage.travel.reach, 1), @hole_at(-stage.travel.reach, -1))
    else => Patch.between(@hole, @hole.moved(@foot, 1))
  }
}

// The holes that its screws go in.
pub fn Part.screws(self) -> List<Hole> {
  claim result.size >= 2
  claim every screw in result { @footprint().has(screw) }

  match @kind {
    :laser => [@hole, @hole_at(-3, 0)]
    :glass(_) => [@hole_at(1, 0), @hole_at(-1, 0)]
    :stage(stage) => {
      reach = stage.travel.reach
      [@hole_at(reach, 1), @hole_at(reach, -1), @hole_at(-reach, 1), @hole_at(-reach, -1)]
    }
    else => [@hole, @hole.moved(@foot, 1)]
  }
}

fn Part.hole_at(self, ahead: Int, to_right: Int) -> Hole {
  @hole.moved(@facing, ahead).moved(@facing.right(), to_right)
}

// A mirror turns clockwise by 45°, and anything else by 90°.
pub fn Part.turned(self) -> Part {
  match @kind {
    :mirror(false) => Part { ..self, kind: :mirror(true) }
    :mirror(true) => Part { ..self, kind: :mirror(false), facing: @facing.right() }
    else => Part { ..self, facing: @facing.right() }
  }
}

pub fn Part.turned_back(self) -> Part {
  claim result.turned() == self

  match @kind {
    :mirror(true) => Part { ..self, kind: :mirror(false) }
    :mirror(false) => Part { ..self, kind: :mirror(true), facing: @facing.left() }
    else => Part { ..self, facing: @facing.left() }
  }
}

// Leaves the load where it is on the table, or as near as the new travel allows.
pub fn Stage.with_travel(self, travel: Travel) -> Stage {
  claim (result.load, result.travel, result.division) == (@load, travel, @division)

  position = @position + (travel.length - @travel.length) / 2
  Stage { ..self, travel, position: position.clamp(0, travel.length) }
}

// The reading goes to the nearest mark, and a half goes up.
pub fn Stage.with_division(self, division: Division) -> Stage {
  claim (result.load, result.travel, result.division) == (@load, @travel, division)
  claim -division.micrometres < 2 * (result.position - @position) <= division.micrometres

  Stage { ..self, division, position: division.round(@position) }
}

pub fn Stage.can_read(self, position: Int) -> Bool {
  0 <= position <= @travel.length and @division.has_mark(position)
}
