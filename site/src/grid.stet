// The table and its screw holes. x runs east from the west edge, and y south from the north edge.
// Every length is a whole number of micrometres, so a beam's path is exact. Only half of an odd
// width is rounded, to the safe side: up for a beam or a block, and down for an iris's opening.
import json { Json }

pub const columns = 30
pub const rows = 18
pub const pitch = 25_000
pub const table_width = columns * pitch
pub const table_depth = rows * pitch

pub table Heading | degrees: Int {
  east            | 0
  south           | 90
  west            | 180
  north           | 270
}

pub Heading is Json

pub fn Heading.right(self) -> Heading {
  match self {
    :east => :south
    :south => :west
    :west => :north
    :north => :east
  }
}

pub fn Heading.opposite(self) -> Heading { @right().right() }
pub fn Heading.left(self) -> Heading { @opposite().right() }

// Of the angle between the two.
pub fn Heading.cosine(self, other: Heading) -> Int {
  if other == self { 1 } else if other == @opposite() { -1 } else { 0 }
}

pub data Point { x: Int, y: Int }

pub fn Point.moved(self, heading: Heading, distance: Int) -> Point {
  match heading {
    :east => Point { x: @x + distance, y: @y }
    :south => Point { x: @x, y: @y + distance }
    :west => Point { x: @x - distance, y: @y }
    :north => Point { x: @x, y: @y - distance }
  }
}

// How far ahead `other` is, for someone here who faces that way. It's negative if it's behind.
pub fn Point.distance_to(self, other: Point, heading: Heading) -> Int {
  match heading {
    :east => other.x - @x
    :south => other.y - @y
    :west => @x - other.x
    :north => @y - other.y
  }
}

// Point.distance_to would overflow in a claim about every point, which would then say nothing.
pub spec fn offset(from: Point, to: Point, heading: Heading) -> Int {
  match heading {
    :east => to.x - from.x
    :south => to.y - from.y
    :west => from.x - to.x
    :north => from.y - to.y
  }
}

pub spec fn Point.is_on_table(self) -> Bool { 0 <= @x <= table_width and 0 <= @y <= table_depth }

// Both count from 0. A Hole may be off the table, as when a part is dragged past the edge.
pub data Hole { column: Int, row: Int }
pub Hole is Json

pub fn Hole.is_on_table(self) -> Bool { 0 <= @column < columns and 0 <= @row < rows }

pub fn Hole.moved(self, heading: Heading, holes: Int) -> Hole {
  moved = Point { x: @column, y: @row }.moved(heading, holes)
  Hole { column: moved.x, row: moved.y }
}

pub fn Hole.center(self) -> Point {
  Point { x: @column * pitch + pitch / 2, y: @row * pitch + pitch / 2 }
}

pub fn Point.nearest_hole(self) -> Hole {
  Hole { column: @x.floor_div(pitch), row: @y.floor_div(pitch) }
}

pub fn row_letter(row: Int) -> Text {
  require 0 <= row < rows

  "{Char(u8(65 + row))}"
}

// Its name on the bolting plan, such as "C12".
pub fn Hole.label(self) -> Text { "{row_letter(@row)}{@column + 1}" }

// A rectangle of holes, which includes its edges.
pub data Patch { west: Int, north: Int, east: Int, south: Int }

pub fn Patch.between(a: Hole, b: Hole) -> Patch {
  Patch {
    west: min(a.column, b.column),
    north: min(a.row, b.row),
    east: max(a.column, b.column),
    south: max(a.row, b.row),
  }
}

pub fn Patch.has(self, hole: Hole) -> Bool {
  @west <= hole.column <= @east and @north <= hole.row <= @south
}

pub fn Patch.overlaps(self, other: Patch) -> Bool {
  @west <= other.east and other.west <= @east and @north <= other.south and other.north <= @south
}

pub fn Patch.is_on_table(self) -> Bool {
  0 <= @west and @east < columns and 0 <= @north and @south < rows
}
