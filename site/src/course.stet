// What has to be true of the course that a beam takes. These are for the tracer's claims, and are
// never run.
import ./beam { Beam, Leg }
import ./grid { Heading, Point, offset }

// Where the beam set out from, and which way.
pub spec fn start_of(beam: Beam) -> (Point, Heading) {
  if beam.legs.size == 0 {
    (beam.at, beam.heading)
  } else {
    (beam.legs[0].from, beam.legs[0].heading)
  }
}

// Each leg begins where the one before it ended, none runs backward, and none leaves the table.
pub spec fn is_one_line(beam: Beam) -> Bool {
  beam.at.is_on_table() and every i, leg in beam.legs {
    leg.length >= 0
      and leg.from.is_on_table()
      and leads_to(leg, if i + 1 < beam.legs.size { beam.legs[i + 1].from } else { beam.at })
  }
}

spec fn leads_to(leg: Leg, end: Point) -> Bool {
  offset(leg.from, end, leg.heading) == leg.length
    and offset(leg.from, end, leg.heading.right()) == 0
}
