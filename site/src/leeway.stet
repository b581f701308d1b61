// How far the stage can slide before a beam could lose an optic, or leave the table at a new place.
// A range may have 100,000 readings, which is too many to trace. But while a beam keeps its route,
// it drifts in step with the stage, so each margin that it has is a straight line in the reading.
import ./beam { Beam, Branch }
import ./bench { Bench }
import ./course { is_one_line }
import ./exits { exit_of }
import ./grid { Heading, Point, offset, pitch, table_width }
import ./lengths { is_mounted }
import ./optics { Optic, Ray, first_in_the_way, optics_on }
import ./plan { Plan }
import ./promises/of_leeway {
  adds_no_exit, has_no_other_exit, is_kept_by, keeps_every_optic, loses_no_optic,
}
import ./tracing {
  followed, is_over_the_table, max_bounces, next_step, step, step_keeps_one_line, trace_bench,
}

part proofs/leeway

// Each step moves what this stage carries by a micrometre, that way.
data Slide { stage: Text, toward: Heading }

// A drift is how far something moves at each step.
const still = Point { x: 0, y: 0 }

fn Slide.drift_of(self, optic: Optic) -> Point {
  if optic.part == @stage { still.moved(@toward, 1) } else { still }
}

// A reading on the way to `goal`. Up to there, every beam gets past each optic that it does at
// `from`, and to the same detector. With `keeps_ends`, one that's stopped also stays so, and one
// that escapes keeps its row or column.
pub fn end_of_leeway(plan: Plan, from: Int, goal: Int, keeps_ends: Bool = false) -> Int {
  claim min(from, goal) <= result <= max(from, goal)
  claim every reading in min(from, result)..=max(from, result) {
    reading == from or loses_no_optic(plan, from, reading)
  }

  claim every reading in min(from, result)..=max(from, result) {
    reading == from or not keeps_ends or adds_no_exit(plan, from, reading)
  }

  (bench, radius) = (plan.bench, plan.light.radius())
  mounted = bench.stage() else panic("it has a stage")
  start = bench.slid_to(from) else panic("that's within the travel")
  toward = if from < goal { mounted.part.facing.opposite() } else { mounted.part.facing }
  slide = Slide { stage: copy mounted.name, toward }
  optics = optics_on(start)
  laser = optics.first_where(optic => optic.role is :laser) else return goal
  beam = Beam { at: laser.center, heading: laser.facing }
  steps = leeway_from(beam, still, optics, radius, slide, keeps_ends, (goal - from).abs())
  end = if from < goal { from + steps } else { from - steps }
  prove every reading in min(from, end)..=max(from, end) {
    reading == from
      or (loses_no_optic(plan, from, reading)
        and (not keeps_ends or adds_no_exit(plan, from, reading)))
  } by {
    if reading != from and bench.slid_to(reading) is some(slid) {
      room_keeps_the_trace(start, slid, radius, slide, keeps_ends, (reading - from).abs())
    }
  }

  end
}

// For how many steps, up to `most`, this beam and its branches keep the optics that are ahead.
fn leeway_from(
  beam: Beam,
  drift: Point,
  optics: [Optic],
  radius: Size,
  slide: Slide,
  keeps_ends: Bool,
  most: Size,
) -> Size {
  proved require is_one_line(beam) and every optic in optics { optic.is_on_table() }
  claim result <= most
  claim every steps in 1..=result {
    has_room(beam, drift, optics, radius, slide, keeps_ends, steps)
  }

  proof step_keeps_one_line(beam, optics, radius)
  ray = Ray { from: beam.at, heading: beam.heading, radius }
  (met, _) = first_in_the_way(ray, optics) else {
    return if keeps_ends { keeps_escaping(ray, drift, optics, slide, most) } else { most }
  }

  next = step(beam, optics, radius)
  if next is :ends(branch) and not branch.is_detected() {
    if not keeps_ends { return most }
    if not fits(met, ray) { return keeps_missing(met, ray, drift, optics, slide, most) }
  }

  own = slide.drift_of(met)
  here = keeps_meeting(met, ray, drift, optics, slide, most)
  match next {
    :ends(_) => here
    :goes_on(onward) => {
      onward_drift = drift_after(met, own, drift, beam.heading, onward.heading)
      leeway_from(onward, onward_drift, optics, radius, slide, keeps_ends, here)
    }
    :forks(a, b) => {
      a_drift = drift_after(met, own, drift, beam.heading, a.heading)
      b_drift = drift_after(met, own, drift, beam.heading, b.heading)
      by_a = leeway_from(a, a_drift, optics, radius, slide, keeps_ends, here)
      leeway_from(b, b_drift, optics, radius, slide, keeps_ends, by_a)
    }
  }
}

fn fits(optic: Optic, ray: Ray) -> Bool { optic.miss(ray) + ray.radius <= optic.role.aperture() }

// Room to spare, in micrometres, and what each step adds to it.
data Margin { now: Int, change: Int }

// For how many steps it's at least 0. It's −1 if it's already less.
fn Margin.lasts(self, most: Size) -> Int {
  claim result <= most
  claim every steps in 0..=result { @now + steps * @change >= 0 }

  if @now < 0 { -1 } else if @change >= 0 { most } else { min(most, @now / -@change) }
}

// It's at least 0 just when this one isn't.
fn Margin.shortfall(self) -> Margin { Margin { now: -@now - 1, change: -@change } }

// For how many steps the beam stays inside this optic's opening, with nothing else in its way.
fn keeps_meeting(
  met: Optic,
  ray: Ray,
  drift: Point,
  optics: [Optic],
  slide: Slide,
  most: Size,
) -> Size {
  claim result <= most
  claim every steps in 1..=result { still_meets(met, ray, drift, optics, slide, steps) }

  own = slide.drift_of(met)
  ahead = gap_to(met, own, ray, drift)
  left = room_in_opening(met, own, ray, drift, ray.heading.left())
  right = room_in_opening(met, own, ray, drift, ray.heading.right())
  in_opening = min(ahead.lasts(most), min(left.lasts(most), right.lasts(most)))
  var least = in_opening
  for i, other in optics {
    invariant least <= in_opening
    invariant every steps in 1..=least {
      every done in optics[..i] {
        done == met
          or is_out_of_the_way(
            done,
            slide.drift_of(done),
            ray,
            drift,
            steps,
            ahead.now + steps * ahead.change,
          )
      }
    }

    if other == met { continue }
    least = min(least, stays_out_of_the_way(other, slide.drift_of(other), ray, drift, ahead, most))
  }

  max(least, 0)
}

// For how many steps the beam runs into this mount, and fits no opening that it could reach as
// soon.
fn keeps_missing(
  met: Optic,
  ray: Ray,
  drift: Point,
  optics: [Optic],
  slide: Slide,
  most: Size,
) -> Size {
  claim result <= most
  claim every steps in 1..=result { still_misses(met, ray, drift, optics, slide, steps) }

  (left, right) = (ray.heading.left(), ray.heading.right())
  ahead = gap_to(met, slide.drift_of(met), ray, drift)
  on_left = clearance(met, slide.drift_of(met), ray, drift, left).shortfall().lasts(most)
  on_right = clearance(met, slide.drift_of(met), ray, drift, right).shortfall().lasts(most)
  touching = min(ahead.lasts(most), min(on_left, on_right))
  var least = touching
  for i, optic in optics {
    invariant least <= touching
    invariant every steps in 1..=least {
      every done in optics[..i] {
        is_out_of_the_way(
          done,
          slide.drift_of(done),
          ray,
          drift,
          steps,
          ahead.now + steps * ahead.change,
        ) or not fits_opening(done, slide.drift_of(done), ray, drift, steps)
      }
    }

    own = slide.drift_of(optic)
    off_left = room_in_opening(optic, own, ray, drift, left).shortfall().lasts(most)
    off_right = room_in_opening(optic, own, ray, drift, right).shortfall().lasts(most)
    out_of_the_way = stays_out_of_the_way(optic, own, ray, drift, ahead, most)
    least = min(least, max(out_of_the_way, max(off_left, off_right)))
  }

  max(least, 0)
}

// For how many steps the beam has nothing in its way, and stays nearest the same line of holes.
fn keeps_escaping(ray: Ray, drift: Point, optics: [Optic], slide: Slide, most: Size) -> Size {
  claim result <= most
  claim every steps in 1..=result { still_escapes(ray, drift, optics, slide, steps) }

  (across, change) = if ray.heading is :east | :west {
    (ray.from.y, drift.y)
  } else {
    (ray.from.x, drift.x)
  }

  into_line = across.floor_mod(pitch)
  in_line = min(
    Margin { now: into_line, change }.lasts(most),
    Margin { now: into_line - pitch, change }.shortfall().lasts(most),
  )

  far_edge = Margin { now: table_width, change: 0 }
  var least = in_line
  for optic in optics {
    least =
      min(least, stays_out_of_the_way(optic, slide.drift_of(optic), ray, drift, far_edge, most))
  }

  max(least, 0)
}

// It has to stay to one side of the beam, or behind it, or further off than what's `ahead`.
fn stays_out_of_the_way(
  optic: Optic,
  own: Point,
  ray: Ray,
  drift: Point,
  ahead: Margin,
  most: Size,
) -> Int {
  claim every steps in 1..=result {
    is_out_of_the_way(optic, own, ray, drift, steps, ahead.now + steps * ahead.change)
  }

  left = clearance(optic, own, ray, drift, ray.heading.left()).lasts(most)
  if left == most { return most }
  right = clearance(optic, own, ray, drift, ray.heading.right()).lasts(most)
  if right == most { return most }
  gap = gap_to(optic, own, ray, drift)
  behind = gap.shortfall()
  beyond = Margin { now: gap.now - ahead.now - 1, change: gap.change - ahead.change }
  max(max(left, right), max(behind.lasts(most), beyond.lasts(most)))
}

// From the beam's start to the near face of the mount.
fn gap_to(optic: Optic, own: Point, ray: Ray, drift: Point) -> Margin {
  Margin {
    now: ray.from.distance_to(optic.center, ray.heading) - optic.reach(ray.heading.opposite()),
    change: drift.distance_to(own, ray.heading),
  }
}

// From the beam's edge out to this side of the opening.
fn room_in_opening(optic: Optic, own: Point, ray: Ray, drift: Point, side: Heading) -> Margin {
  Margin {
    now: optic.role.aperture() - ray.radius - optic.center.distance_to(ray.from, side),
    change: drift.distance_to(own, side),
  }
}

// From this side of the mount out to the beam's edge.
fn clearance(optic: Optic, own: Point, ray: Ray, drift: Point, side: Heading) -> Margin {
  Margin {
    now: optic.center.distance_to(ray.from, side) - optic.reach(side) - ray.radius,
    change: own.distance_to(drift, side),
  }
}

// How the point drifts where a beam leaves an optic, whose drift is `own`. A surface at 45° turns
// the beam's sideways drift with it, and a beam that leaves a cube does so at its face.
fn drift_after(
  optic: Optic,
  own: Point,
  drift: Point,
  heading: Heading,
  leaving: Heading,
) -> Point {
  level = drift.moved(heading, drift.distance_to(own, heading))
  if leaving == heading or leaving == heading.opposite() { return level }
  off_center = own.distance_to(drift, leaving)
  turned = own.moved(heading, off_center)
  if optic.role is :splitter { turned } else { turned.moved(leaving, off_center) }
}
