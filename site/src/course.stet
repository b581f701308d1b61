// What has to be true of the course that a beam takes. These are for the tracer's claims, and are
// never run.
import ./beam { Beam, Branch, Leg, Visit }
import ./grid { Heading, Point, offset }
import ./optics { Optic, Ray, first_in_the_way }

// Where the beam set out from, and which way.
pub spec fn start_of(beam: Beam) -> (Point, Heading) {
  if beam.legs.size == 0 {
    (beam.at, beam.heading)
  } else {
    (beam.legs[0].from, beam.legs[0].heading)
  }
}

// Each leg begins where the one before it ended, none runs backward, and none leaves the table.
pub spec fn is_one_line(beam: Beam) -> Bool {
  beam.at.is_on_table() and every i, leg in beam.legs {
    leg.length >= 0
      and leg.from.is_on_table()
      and leads_to(leg, if i + 1 < beam.legs.size { beam.legs[i + 1].from } else { beam.at })
  }
}

spec fn leads_to(leg: Leg, end: Point) -> Bool {
  offset(leg.from, end, leg.heading) == leg.length
    and offset(leg.from, end, leg.heading.right()) == 0
}

// A flight is a leg outside glass. There's one to each optic on the route, and one to the end.
pub spec fn flights(beam: Beam) -> [Leg] { beam.legs.filter(leg => leg.glass is none) }

// The route lists each optic that the beam has met, in order, and no other. It says truly which are
// mirrors, and which way the beam went on.
pub spec fn is_true_route(beam: Beam, optics: [Optic], radius: Size) -> Bool {
  legs = flights(beam)
  legs.size >= beam.route.size and every i, visit in beam.route {
    is_true_visit(visit, legs[i], optics, radius)
      and visit.leaving == if i + 1 < legs.size { legs[i + 1].heading } else { beam.heading }
  }
}

// One more flight takes it to the first thing in its way, or to the edge if there's nothing.
pub spec fn is_true_end(branch: Branch, optics: [Optic], radius: Size) -> Bool {
  legs = flights(branch.beam)
  legs.size == branch.beam.route.size + 1
    and legs[legs.size - 1].heading == branch.beam.heading
    and match branch.ending {
      :escaped => first_met(legs[legs.size - 1], optics, radius) is none
      :detected(name) | :clipped(name) | :blocked(name) | :bounce_limit(name) =>
        first_met(legs[legs.size - 1], optics, radius) is some(optic) and optic.part == name
    }
}

spec fn first_met(flight: Leg, optics: [Optic], radius: Size) -> Optic? {
  ray = Ray { from: flight.from, heading: flight.heading, radius }
  if first_in_the_way(ray, optics) is some((optic, _)) { optic } else { none }
}

spec fn is_true_visit(visit: Visit, flight: Leg, optics: [Optic], radius: Size) -> Bool {
  first_met(flight, optics, radius) is some(optic)
    and visit.part == optic.part
    and visit.arriving == flight.heading
    and visit.is_mirror == (optic.role is :flat_mirror | :angled_mirror)
    and gets_past(optic, flight, visit.leaving, radius)
}

// The flight ends on the optic's surface, with all of the beam inside its opening, and the beam
// leaves straight on or by the law of reflection.
spec fn gets_past(optic: Optic, flight: Leg, leaving: Heading, radius: Size) -> Bool {
  (heading, facing) = (flight.heading, optic.facing)
  short_of_center = offset(flight.from, optic.center, heading) - flight.length
  far_edge = offset(flight.from, optic.center, heading.right()).abs() + radius
  goes_through = leaving == heading and (heading == facing or heading == facing.opposite())
  match optic.role {
    :flat_mirror => heading == facing.opposite()
      and leaving == facing
      and short_of_center == 0
      and far_edge <= 10_000
    :angled_mirror => reflects_at_45(facing, heading, leaving)
      and short_of_center == offset(flight.from, optic.center, leaving)
      and far_edge <= 7071
    :splitter => short_of_center == 10_000
      and far_edge <= 9000
      and (leaving == heading
        or reflects_at_45(facing, heading, leaving)
        or reflects_at_45(facing.opposite(), heading, leaving))
    :glass(block) => goes_through and short_of_center == block.thickness / 2 and far_edge <= 10_000
    :iris(opening) => goes_through and short_of_center == 0 and 2 * far_edge <= opening
    :laser | :detector | :dump => false
  }
}

// The surface looks halfway between `facing` and its right. Light from either side goes to the
// other.
pub spec fn reflects_at_45(facing: Heading, arriving: Heading, leaving: Heading) -> Bool {
  (arriving.opposite(), leaving) == (facing, facing.right())
    or (arriving.opposite(), leaving) == (facing.right(), facing)
}
