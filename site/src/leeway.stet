// How far the stage can slide before a beam could lose an optic. A range may have 100,000 readings,
// which is too many to trace. But while a beam keeps its route, it drifts in step with the stage,
// so each margin that it has is a straight line in the reading.
import ./beam { Beam }
import ./bench { Bench }
import ./grid { Heading, Point }
import ./optics { Optic, Ray, first_in_the_way, optics_on }
import ./tracing { step }

// Each step moves what this stage carries by a micrometre, that way.
data Slide { stage: Text, toward: Heading }

// A drift is how far something moves at each step.
const still = Point { x: 0, y: 0 }

fn Slide.drift_of(self, optic: Optic) -> Point {
  if optic.part == @stage { still.moved(@toward, 1) } else { still }
}

// For this many steps up or down the readings, and `most` at most, every beam gets past each optic
// that it does now, and to the same detector.
pub fn leeway(bench: Bench, radius: Size, is_upward: Bool, most: Size) -> Size {
  mounted = bench.stage() else return most
  facing = mounted.part.facing
  slide = Slide { stage: mounted.name, toward: if is_upward { facing.opposite() } else { facing } }
  optics = optics_on(bench)
  laser = optics.first_where(optic => optic.role is :laser) else return most
  leeway_from(Beam { at: laser.center, heading: laser.facing }, still, optics, radius, slide, most)
}

fn leeway_from(
  beam: Beam,
  drift: Point,
  optics: [Optic],
  radius: Size,
  slide: Slide,
  most: Size,
) -> Size {
  ray = Ray { from: beam.at, heading: beam.heading, radius }
  (met, _) = first_in_the_way(ray, optics) else return most
  onward: List<Beam> = match step(beam, optics, radius) {
    :ends(branch) => if branch.is_detected() { [] } else { return most }
    :goes_on(only) => [only]
    :forks(through, turned) => [through, turned]
  }

  var steps = keeps_meeting(met, ray, drift, optics, slide, most)
  for next in onward {
    next_drift = drift_after(met, slide.drift_of(met), drift, beam.heading, next.heading)
    steps = leeway_from(next, next_drift, optics, radius, slide, steps)
  }

  steps
}

// Room to spare, in micrometres, and what each step adds to it.
data Margin { now: Int, change: Int }

// For how many steps it's at least 0. It's −1 if it's already less.
fn Margin.lasts(self, most: Size) -> Int {
  if @now < 0 { -1 } else if @change >= 0 { most } else { min(most, @now / -@change) }
}

// For how many steps the beam stays inside this optic's opening, with nothing else in its way.
fn keeps_meeting(
  met: Optic,
  ray: Ray,
  drift: Point,
  optics: [Optic],
  slide: Slide,
  most: Size,
) -> Size {
  own = slide.drift_of(met)
  ahead = gap_to(met, own, ray, drift)
  var steps = ahead.lasts(most)
  for side in [ray.heading.left(), ray.heading.right()] {
    spare = met.role.aperture() - ray.radius - met.center.distance_to(ray.from, side)
    steps = min(steps, Margin { now: spare, change: drift.distance_to(own, side) }.lasts(most))
  }

  for other in optics {
    if other == met { continue }
    steps = min(steps, stays_out_of_the_way(other, slide.drift_of(other), ray, drift, ahead, most))
  }

  max(steps, 0)
}

// It has to stay to one side of the beam, or behind it, or further off than what's `ahead`.
fn stays_out_of_the_way(
  optic: Optic,
  own: Point,
  ray: Ray,
  drift: Point,
  ahead: Margin,
  most: Size,
) -> Int {
  gap = gap_to(optic, own, ray, drift)
  behind = Margin { now: -gap.now - 1, change: -gap.change }
  beyond = Margin { now: gap.now - ahead.now - 1, change: gap.change - ahead.change }
  left = clearance(optic, own, ray, drift, ray.heading.left())
  right = clearance(optic, own, ray, drift, ray.heading.right())
  max(max(behind.lasts(most), beyond.lasts(most)), max(left.lasts(most), right.lasts(most)))
}

// From the beam's start to the near face of the mount.
fn gap_to(optic: Optic, own: Point, ray: Ray, drift: Point) -> Margin {
  Margin {
    now: ray.from.distance_to(optic.center, ray.heading) - optic.reach(ray.heading.opposite()),
    change: drift.distance_to(own, ray.heading),
  }
}

// From this side of the mount out to the beam's edge.
fn clearance(optic: Optic, own: Point, ray: Ray, drift: Point, side: Heading) -> Margin {
  Margin {
    now: optic.center.distance_to(ray.from, side) - optic.reach(side) - ray.radius,
    change: own.distance_to(drift, side),
  }
}

// How the point drifts where a beam leaves an optic, whose drift is `own`. A surface at 45° turns
// the beam's sideways drift with it, and a beam that leaves a cube does so at its face.
fn drift_after(
  optic: Optic,
  own: Point,
  drift: Point,
  heading: Heading,
  leaving: Heading,
) -> Point {
  level = drift.moved(heading, drift.distance_to(own, heading))
  if leaving == heading or leaving == heading.opposite() { return level }
  off_center = own.distance_to(drift, leaving)
  turned = own.moved(heading, off_center)
  if optic.role is :splitter { turned } else { turned.moved(leaving, off_center) }
}
