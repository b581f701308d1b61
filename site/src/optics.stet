// What a beam can meet, and what happens when it does. Beams run along the rows and the columns,
// though a stage can shift one sideways, off the line of the holes.
import ./bench { Bench }
import ./grid { Heading, Point, offset, pitch, table_depth, table_width }
import ./lengths { is_mounted }
import ./parts { Block, Opening, Part, Stage }

// Every mount is 24 mm wide, which leaves a millimetre between neighbors.
pub const mount_half_width = 12_000
pub const cube_side = 20_000

pub type Role =
  | laser
  | flat_mirror
  | angled_mirror
  | splitter
  | glass(Block)
  | iris(opening: Opening)
  | detector
  | dump

// One optic in its mount. Most parts have one, but a stage may carry two.
pub data Optic { part: Text, role: Role, center: Point, facing: Heading }

pub fn optics_on(bench: Bench) -> List<Optic> {
  claim every optic in result { optic.is_on_table() and is_mounted(optic, bench) }

  // No part is left out, and nor is either mirror of a pair.
  claim every name, part in bench.parts {
    (any optic in result { optic.part == name })
      and if part.kind is :stage(stage) and stage.load == :pair {
        (any optic in result { optic.part == name and optic.facing == part.facing })
          and (any optic in result { optic.part == name and optic.facing != part.facing })
      }
  }

  claim identical(result, bench.parts.keys().flat_map(name => optics_named(bench, name)))

  var optics = List<Optic>()
  for name, part in bench.parts { optics.append(optics_of(name, part)) }

  optics
}

pub spec fn optics_named(bench: Bench, name: Text) -> List<Optic> {
  part = bench.parts.get(name) else return []
  optics_of(name, part)
}

pub fn optics_of(name: Str, part: Part) -> List<Optic> {
  role: Role = match part.kind {
    :laser => :laser
    :mirror(false) => :flat_mirror
    :mirror(true) => :angled_mirror
    :splitter => :splitter
    :glass(block) => :glass(block)
    :iris(opening) => :iris(opening)
    :detector => :detector
    :dump => :dump
    :stage(stage) => return carried_by(name, part, stage)
  }

  [Optic { part: name, role, center: part.hole.center(), facing: part.facing }]
}

fn carried_by(name: Str, part: Part, stage: Stage) -> List<Optic> {
  facing = part.facing
  center = part.hole.center().moved(facing, stage.travel.length / 2 - stage.position)
  turns_left = Optic { part: name, role: :angled_mirror, center, facing }
  turns_right = Optic { ..turns_left, facing: facing.left() }
  match stage.load {
    :flat => [Optic { ..turns_left, role: :flat_mirror }]
    :left => [turns_left]
    :right => [turns_right]
    :pair => [
      Optic { ..turns_left, center: center.moved(facing.left(), pitch) },
      Optic { ..turns_right, center: center.moved(facing.right(), pitch) },
    ]
  }
}

// Whether all of its mount is over the table.
pub spec fn Optic.is_on_table(self) -> Bool {
  @reach(:west) <= @center.x <= table_width - @reach(:east)
    and @reach(:north) <= @center.y <= table_depth - @reach(:south)
}

// Whether the point is in or on what stands at the beam's height, or within `margin` of that.
pub spec fn Optic.covers(self, point: Point, margin: Size) -> Bool {
  (front, back) = match @role {
    :laser => (12_000, 87_000)
    :glass(block) if block.thickness > 24_000 =>
      ((block.thickness + 1) / 2, (block.thickness + 1) / 2)
    else => (12_000, 12_000)
  }

  -back - margin <= offset(@center, point, @facing) <= front + margin
    and -12_000 - margin <= offset(@center, point, @facing.right()) <= 12_000 + margin
}

// Whether every point across a beam's width, where it has got to, is in or on the mount.
pub spec fn Optic.catches_all(self, at: Point, heading: Heading, radius: Size) -> Bool {
  every point: Point {
    if offset(at, point, heading) == 0 and offset(at, point, heading.right()).abs() <= radius {
      @covers(point, 0)
    }
  }
}

// From its center to the side of its mount, in this direction. A laser's center is over its nose
// hole, and its body goes back past its rear screw, three holes behind.
pub fn Optic.reach(self, heading: Heading) -> Int {
  if @role is :laser and heading == @facing.opposite() { return 3 * pitch + mount_half_width }
  if @role is :glass(block) and @is_in_line(heading) {
    return max(mount_half_width, (block.thickness + 1) / 2)
  }

  mount_half_width
}

fn Optic.is_in_line(self, heading: Heading) -> Bool {
  heading == @facing or heading == @facing.opposite()
}

// A beam's middle, where it's going, and half of its width.
pub data Ray { from: Point, heading: Heading, radius: Size }

// Whether some of the beam's light sets out from `start`, and is headed for `later`.
spec fn Ray.runs_between(self, start: Point, later: Point) -> Bool {
  across = @heading.right()
  offset(@from, start, @heading) == 0
    and -@radius < offset(@from, start, across) < @radius
    and offset(start, later, across) == 0
    and offset(start, later, @heading) >= 0
}

// How far the middle of the beam passes from the middle of the optic.
pub fn Optic.miss(self, ray: Ray) -> Int {
  @center.distance_to(ray.from, ray.heading.right()).abs()
}

// How far the beam goes before any of it reaches the mount.
pub fn Optic.distance_along(self, ray: Ray) -> Int? {
  // No part of the beam's width gets from outside the mount to inside it any sooner.
  claim every start: Point {
    every later: Point {
      if ray.runs_between(start, later) and not @covers(start, 0) and @covers(later, 0) {
        result is some(gap) and gap <= offset(start, later, ray.heading)
      }
    }
  }

  distance = ray.from.distance_to(@center, ray.heading) - @reach(ray.heading.opposite())
  goes_past = @is_passed_on(ray.heading.left(), ray) or @is_passed_on(ray.heading.right(), ray)
  if distance < 0 or goes_past { return none }
  distance
}

// Whether all of the beam is beyond this side of the mount. Its edge may just touch.
fn Optic.is_passed_on(self, side: Heading, ray: Ray) -> Bool {
  @center.distance_to(ray.from, side) >= @reach(side) + ray.radius
}

// Whether any of the beam is beyond this side of the mount.
fn Optic.is_overhung_on(self, side: Heading, ray: Ray) -> Bool {
  @center.distance_to(ray.from, side) + ray.radius > @reach(side)
}

// The nearest mount that any of the beam would touch, and how far off it is.
pub fn first_in_the_way(ray: Ray, optics: [Optic]) -> (Optic, Int)? {
  proved require ray.from.is_on_table() and every optic in optics { optic.is_on_table() }
  claim if result is some((optic, gap)) { optics.has(optic) and optic.distance_along(ray) == gap }

  // A beam never skips a mount on its way to a further one, or to the edge.
  claim every other in optics {
    if other.distance_along(ray) is some(distance) { result is some((_, gap)) and gap <= distance }
  }

  var nearest: (Optic, Int)? = none
  for optic in optics {
    distance = optic.distance_along(ray) else continue
    if nearest is some((_, gap)) and gap <= distance { continue }
    nearest = (optic, distance)
  }

  nearest
}

// Half the width of the clear opening, as a beam sees it. A 20 mm mirror looks narrower at 45°.
pub table Role.aperture(self) -> Int {
  :flat_mirror or :glass(_) => 10_000
  :angled_mirror            => 7071
  :splitter                 => 9000
  :iris(opening)            => opening / 2
  :detector                 => 5000
  :laser or :dump           => 0
}

pub type Outcome =
  | reflected(Heading)
  | split(Heading)
  | slowed(Block)
  | passed
  | detected
  | clipped
  | blocked

// What happens to a beam that has reached the mount. One that's clipped at all goes no further,
// since what's left of it is no use for a measurement.
pub fn Optic.meet(self, ray: Ray) -> Outcome {
  proved require @is_on_table() and ray.from.is_on_table()
  claim result is :clipped | :blocked or @miss(ray) + ray.radius <= @role.aperture()
  claim if result is :detected { @role is :detector and ray.heading == @facing.opposite() }

  // No beam bounces off anything but a mirror, or with any of it beyond that mirror's 20 mm.
  claim if result is :reflected(_) {
    @role is :flat_mirror | :angled_mirror and @miss(ray) + ray.radius <= 10_000
  }

  outcome = @outcome_if_clear(ray.heading) else {
    spills = @is_overhung_on(ray.heading.left(), ray) or @is_overhung_on(ray.heading.right(), ray)
    return if spills { :clipped } else { :blocked }
  }

  if @miss(ray) + ray.radius > @role.aperture() { :clipped } else { outcome }
}

// It's none if the beam comes at a side that has no opening.
fn Optic.outcome_if_clear(self, heading: Heading) -> Outcome? {
  is_head_on = heading == @facing.opposite()
  match @role {
    :flat_mirror if is_head_on => :reflected(@facing)
    :angled_mirror if is_head_on or heading == @facing.left() => :reflected(@deflect(heading))
    :splitter => :split(@deflect(heading))
    :glass(block) if @is_in_line(heading) => :slowed(block)
    :iris(_) if @is_in_line(heading) => :passed
    :detector if is_head_on => :detected
    else => none
  }
}

fn Optic.deflect(self, heading: Heading) -> Heading {
  if @is_in_line(heading) { heading.left() } else { heading.right() }
}

// How far the beam goes to the surface that sends it this way. On a surface at 45°, a beam that's
// off center lands early or late by as much as it's off.
pub fn Optic.distance_to_surface(self, ray: Ray, leaving: Heading) -> Int {
  proved require @is_on_table() and ray.from.is_on_table()

  to_center = ray.from.distance_to(@center, ray.heading)
  if leaving == ray.heading.opposite() { return to_center }
  to_center + @center.distance_to(ray.from, leaving)
}
