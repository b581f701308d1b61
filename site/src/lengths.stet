// A path's length, worked out from the holes that its parts stand over and not from its legs. This
// is for claims, and is never run.
import ./beam { Beam, Branch, Leg, Visit }
import ./bench { Bench }
import ./course { start_of }
import ./grid { Heading, Point }
import ./light { Light, Material }
import ./optics { Optic }
import ./parts { Part }

// How far the point is from the table's northwest corner, measured in this direction.
pub spec fn along(point: Point, heading: Heading) -> Int {
  match heading {
    :east => point.x
    :south => point.y
    :west => -point.x
    :north => -point.y
  }
}

// How much of a move one way is a move in the other.
pub spec fn share_along(distance: Int, moved: Heading, heading: Heading) -> Int {
  if heading == moved { distance } else if heading == moved.opposite() { -distance } else { 0 }
}

// The same for the middle of a part, or of what a stage carries.
pub spec fn seat(part: Part, heading: Heading) -> Int {
  slide = if part.kind is :stage(stage) { stage.travel.length / 2 - stage.position } else { 0 }
  share_along(25_000 * part.hole.column + 12_500, :east, heading)
    + share_along(25_000 * part.hole.row + 12_500, :south, heading)
    + share_along(slide, part.facing, heading)
}

// The optic is the one that its part has, or one of the two, and stands where it should.
pub spec fn is_mounted(optic: Optic, bench: Bench) -> Bool {
  part = bench.parts.get(optic.part) else return false
  (front, left) = (part.facing, part.facing.left())
  to_left = along(optic.center, left) - seat(part, left)
  is_centered = to_left == 0 and optic.facing == front
  along(optic.center, front) == seat(part, front) and match part.kind {
    :laser => is_centered and optic.role == :laser
    :mirror(false) => is_centered and optic.role == :flat_mirror
    :mirror(true) => is_centered and optic.role == :angled_mirror
    :splitter => is_centered and optic.role == :splitter
    :glass(block) => is_centered and optic.role == :glass(block)
    :iris(opening) => is_centered and optic.role == :iris(opening)
    :detector => is_centered and optic.role == :detector
    :dump => is_centered and optic.role == :dump
    :stage(stage) => match stage.load {
      :flat => is_centered and optic.role == :flat_mirror
      :left => is_centered and optic.role == :angled_mirror
      :right => to_left == 0 and optic.facing == left and optic.role == :angled_mirror
      :pair => optic.role == :angled_mirror
        and ((to_left == 25_000 and optic.facing == front)
          or (to_left == -25_000 and optic.facing == left))
    }
  }
}

// A path is as long as its end is far along its last heading, less the same for its start, plus
// this for each optic. It doesn't depend on where the beam lands, since a flat surface adds on one
// side what it takes off on the other. Each mirror of a pair stands a hole out from the middle.
pub spec fn detour(bench: Bench, visit: Visit) -> Int {
  part = bench.parts.get(visit.part) else return 0
  outreach = if part.kind is :stage(stage) and stage.load == :pair { 25_000 } else { 0 }
  seat(part, visit.arriving) - seat(part, visit.leaving) + outreach
}

pub spec fn glass_crossed(bench: Bench, visit: Visit, material: Material) -> Int {
  part = bench.parts.get(visit.part) else return 0
  match part.kind {
    :glass(block) if block.material == material => block.thickness
    :splitter if material == :bk7 => 20_000
    else => 0
  }
}

pub spec fn length_of(legs: [Leg]) -> Int { legs.sum(leg => leg.length) }

pub spec fn length_in(legs: [Leg], material: Material) -> Int {
  legs.sum(leg => if leg.glass == material { leg.length } else { 0 })
}

// All of it counts at the index of the surroundings, and each kind of glass adds to that.
pub spec fn optical_length_of(legs: [Leg], light: Light) -> Int {
  opaque

  length_of(legs) * light.surrounding_index()
    + length_in(legs, :bk7) * light.slowing_in(:bk7)
    + length_in(legs, :silica) * light.slowing_in(:silica)
    + length_in(legs, :sf11) * light.slowing_in(:sf11)
    + length_in(legs, :fluorite) * light.slowing_in(:fluorite)
}

pub spec fn detours(bench: Bench, route: [Visit]) -> Int { route.sum(it => detour(bench, it)) }

pub spec fn glass_on(bench: Bench, route: [Visit], material: Material) -> Int {
  route.sum(it => glass_crossed(bench, it, material))
}

// The beam's legs add up to what its route calls for, both in all and in each kind of glass.
pub spec fn has_true_lengths(beam: Beam, bench: Bench) -> Bool {
  (from, heading) = start_of(beam)
  length_of(beam.legs)
      == along(beam.at, beam.heading) - along(from, heading) + detours(bench, beam.route)
    and every material: Material {
      length_in(beam.legs, material) == glass_on(bench, beam.route, material)
    }
}

// A branch that's detected ends at the detector's face, which is over its hole.
pub spec fn ends_over_its_hole(branch: Branch, bench: Bench) -> Bool {
  :detected(name) = branch.ending else return true
  bench.parts.get(name) is some(part)
    and part.kind == :detector
    and branch.beam.heading == part.facing.opposite()
    and along(branch.beam.at, branch.beam.heading) == seat(part, branch.beam.heading)
}

pub spec fn starts_at(beam: Beam, laser: Part) -> Bool {
  (from, heading) = start_of(beam)
  heading == laser.facing and from.x == seat(laser, :east) and from.y == seat(laser, :south)
}

// A detected branch's optical length, from its route and its detector alone. It leaves out where
// the laser stands, which is the same for every branch.
pub spec fn optical_reach(bench: Bench, branch: Branch, light: Light) -> Int {
  opaque

  :detected(name) = branch.ending else return 0
  detector = bench.parts.get(name) else return 0
  route = branch.beam.route
  (seat(detector, detector.facing.opposite()) + detours(bench, route)) * light.surrounding_index()
    + glass_on(bench, route, :bk7) * light.slowing_in(:bk7)
    + glass_on(bench, route, :silica) * light.slowing_in(:silica)
    + glass_on(bench, route, :sf11) * light.slowing_in(:sf11)
    + glass_on(bench, route, :fluorite) * light.slowing_in(:fluorite)
}

pub proof fn optical_length_is_reach(bench: Bench, branch: Branch, laser: Part, light: Light) {
  require branch.ending is :detected(_) and ends_over_its_hole(branch, bench)
  require starts_at(branch.beam, laser) and has_true_lengths(branch.beam, bench)

  claim optical_length_of(branch.beam.legs, light)
    == optical_reach(bench, branch, light) - seat(laser, laser.facing) * light.surrounding_index()

  (legs, route) = (branch.beam.legs, branch.beam.route)
  :detected(name) = branch.ending else return
  detector = bench.parts.get(name) else return
  prove length_of(legs)
    == seat(detector, detector.facing.opposite())
      + detours(bench, route)
      - seat(laser, laser.facing)
}
