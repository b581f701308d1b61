// A second, plain tracer, for generated tests to hold the real one and the solver against. It
// follows README.md, and uses nothing in optics.stet or tracing.stet, nor any of a Beam's sums.
import ../../beam { Ending, Visit }
import ../../bench { Bench }
import ../../grid { Heading, Point }
import ../../light { Light, Material }
import ../../parts { Kind, Part }
import ./plain_solids { Area, Solid, solids_of }

// A beam is kept as the points where it has met something, and a list of the glass on its way.
pub data PlainBeam {
  points: List<Point>,
  heading: Heading,
  forks: Text = "",
  route: List<Visit> = [],
  glass: List<(Material, Int)> = [],
}

pub data PlainBranch { beam: PlainBeam, ending: Ending }

pub fn PlainBeam.at(self) -> Point { @points[@points.size - 1] }

// Its points, less those that it went straight through.
pub fn PlainBeam.corners(self) -> List<Point> {
  var corners: List<Point> = [@points[0]]
  for i, visit in @route {
    if visit.leaving != visit.arriving { corners.push(@points[i + 1]) }
  }

  corners + [@at()]
}

pub fn PlainBeam.length(self) -> Int {
  var total = 0
  for i in 1..@points.size {
    total += (@points[i].x - @points[i - 1].x).abs() + (@points[i].y - @points[i - 1].y).abs()
  }

  total
}

pub fn PlainBeam.optical_length(self, light: Light) -> Int {
  air = light.surrounding_index()
  added = @glass.sum(((material, thickness)) => thickness * (light.index_in(material) - air))
  @length() * air + added
}

// How far a part really stands from where it's drawn, and how much more glass it has.
pub data Misplacing { east: Int = 0, south: Int = 0, thicker: Int = 0 }

data Obstacle { name: Text, part: Part, solid: Solid, thicker: Int }

pub fn plain_trace(
  bench: Bench,
  diameter: Int,
  errors: Map<Text, Misplacing> = Map(),
) -> List<PlainBranch> {
  var obstacles = List<Obstacle>()
  for name, part in bench.parts {
    error = errors.get(name) else Misplacing {}
    for solid in solids_of(part) {
      real = solid.moved(error.east, error.south)
      obstacles.push(Obstacle { name, part, solid: real, thicker: error.thicker })
    }
  }

  laser = obstacles.first_where(it => it.part.kind == :laser) else return []
  beam = PlainBeam { points: [laser.solid.center], heading: laser.part.facing }
  follow(beam, obstacles, diameter.ceil_div(2))
}

fn follow(take beam: PlainBeam, obstacles: [Obstacle], radius: Int) -> List<PlainBranch> {
  (at, heading) = (beam.at(), beam.heading)
  ahead = obstacles.filter(it => is_in_the_way(it.solid.area, at, heading, radius))
  Obstacle { name, part, solid, thicker } = ahead.min_by(
    it => extent(it.solid.area, at, heading).0
  ) else {
    table_top = Area { west: 0, north: 0, east: 750_000, south: 450_000 }
    return ended(beam, extent(table_top, at, heading).1, :escaped)
  }

  to_face = extent(solid.area, at, heading).0
  off_center = at.distance_to(solid.center, heading.right()).abs()
  if not solid.open_sides.has(heading.opposite()) {
    (left, right) = extent(solid.area, at, heading.right())
    spills = left > -radius or right < radius
    return ended(beam, to_face, if spills { :clipped(name) } else { :blocked(name) })
  }

  if 2 * (off_center + radius) > solid.opening { return ended(beam, to_face, :clipped(name)) }
  if part.kind == :detector {
    return ended(beam, at.distance_to(solid.center, heading), :detected(name))
  }

  if beam.route.size == 60 or (part.kind == :splitter and beam.forks.size == 8) {
    return ended(beam, to_face, :bounce_limit(name))
  }

  var branches = List<PlainBranch>()
  for leaving in ways_out(part, solid, heading) {
    var onward = beam
    onward.points.push(turning_point(at, heading, solid.center, leaving))
    onward.heading = leaving
    is_mirror = part.kind is :mirror(_) | :stage(_)
    onward.route.push(Visit { part: name, arriving: heading, leaving, is_mirror })
    if part.kind is :glass(block) {
      onward.glass.push((block.material, block.thickness + thicker))
    }

    if part.kind == :splitter {
      onward.glass.push((:bk7, 20_000 + thicker))
      onward.forks.add(if leaving == heading { "T" } else { "R" })
    }

    branches.append(follow(onward, obstacles, radius))
  }

  branches
}

fn ended(take beam: PlainBeam, distance: Int, ending: Ending) -> List<PlainBranch> {
  beam.points.push(beam.at().moved(beam.heading, distance))
  [PlainBranch { beam, ending }]
}

// How far ahead the area begins and ends.
fn extent(area: Area, from: Point, heading: Heading) -> (Int, Int) {
  a = from.distance_to(Point { x: area.west, y: area.north }, heading)
  b = from.distance_to(Point { x: area.east, y: area.south }, heading)
  (min(a, b), max(a, b))
}

fn is_in_the_way(area: Area, from: Point, heading: Heading, radius: Int) -> Bool {
  (left, right) = extent(area, from, heading.right())
  extent(area, from, heading).0 >= 0 and left < radius and right > -radius
}

// A mirror lets a beam out by its other open side, if it has one. A splitter's coating runs as the
// bolting plan says.
fn ways_out(part: Part, solid: Solid, heading: Heading) -> List<Heading> {
  back = heading.opposite()
  match part.kind {
    :mirror(_) | :stage(_) => [solid.open_sides.first_where(side => side != back) else back]
    :splitter if part.facing is :east | :west => [heading, off_rising_coating(heading)]
    :splitter => [heading, off_rising_coating(heading).opposite()]
    else => [heading]
  }
}

// It runs from southwest to northeast.
table off_rising_coating(heading: Heading) -> Heading {
  :east  => :north
  :north => :east
  :west  => :south
  :south => :west
}

// Walks to the surface, which goes through the center and is square to the change of heading.
fn turning_point(from: Point, heading: Heading, center: Point, leaving: Heading) -> Point {
  if leaving == heading {
    return from.moved(heading, from.distance_to(center, heading))
  }

  height = center.distance_to(from, leaving) - center.distance_to(from, heading)
  from.moved(heading, if leaving == heading.opposite() { height / 2 } else { height })
}
