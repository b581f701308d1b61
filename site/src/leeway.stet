// How far the stage can slide before a beam could lose an optic, or leave the table at a new place.
// A range may have 100,000 readings, which is too many to trace. But while a beam keeps its route,
// it drifts in step with the stage, so each margin that it has is a straight line in the reading.
import ./beam { Beam, Branch }
import ./bench { Bench }
import ./course { is_one_line }
import ./exits { exit_of }
import ./grid { Heading, Point, offset, pitch, table_width }
import ./lengths { is_mounted }
import ./optics { Optic, Ray, first_in_the_way, optics_on }
import ./plan { Plan }
import ./promises/of_leeway {
  adds_no_exit, has_no_other_exit, is_kept_by, keeps_every_optic, loses_no_optic,
}
import ./tracing {
  followed, is_over_the_table, max_bounces, next_step, step, step_keeps_one_line, trace_bench,
}

part proofs/leeway

// Each step moves what this stage carries by a micrometre, that way.
data Slide { stage: Text, toward: Heading }

// A drift is how far something moves at each step.
const still = Point { x: 0, y: 0 }

fn Slide.drift_of(self, optic: Optic) -> Point {
  if optic.part == @stage { still.moved(@toward, 1) } else { still }
}

// A reading on the way to `goal`. Up to there, every beam gets past each optic that it does at
// `from`, and to the same detector.
pub fn end_of_optic_leeway(plan: Plan, from: Int, goal: Int) -> Int {
  claim min(from, goal) <= result <= max(from, goal)
  claim every reading in min(from, result)..=max(from, result) {
    reading == from or loses_no_optic(plan, from, reading)
  }

  (start, slide) = start_of_slide(plan.bench, from, goal)
  radius = plan.light.radius()
  steps = leeway_of_laser(optics_on(start), radius, slide, (goal - from).abs()).steps
  end = if from < goal { from + steps } else { from - steps }
  prove every reading in min(from, end)..=max(from, end) {
    reading == from or loses_no_optic(plan, from, reading)
  } by {
    if reading != from and plan.bench.slid_to(reading) is some(slid) {
      room_keeps_the_trace(start, slid, radius, slide, (reading - from).abs())
    }
  }

  end
}

// The same, and also no beam leaves the table at a new place. One that's stopped stays so, and one
// that escapes keeps its row or column.
pub fn end_of_exit_leeway(plan: Plan, from: Int, goal: Int) -> Int {
  claim min(from, goal) <= result <= max(from, goal)
  claim every reading in min(from, result)..=max(from, result) {
    reading == from or (loses_no_optic(plan, from, reading) and adds_no_exit(plan, from, reading))
  }

  (start, slide) = start_of_slide(plan.bench, from, goal)
  (optics, radius) = (optics_on(start), plan.light.radius())
  leeway = leeway_of_laser(optics, radius, slide, (goal - from).abs())
  steps = keeps_loose_ends(leeway.loose_ends, optics, slide, leeway.steps)
  end = if from < goal { from + steps } else { from - steps }
  prove every reading in min(from, end)..=max(from, end) {
    reading == from or (loses_no_optic(plan, from, reading) and adds_no_exit(plan, from, reading))
  } by {
    if reading != from and plan.bench.slid_to(reading) is some(slid) {
      room_keeps_the_trace(start, slid, radius, slide, (reading - from).abs())
    }
  }

  end
}

// The bench with its stage at `from`, and the way that its load goes from there.
fn start_of_slide(bench: Bench, from: Int, goal: Int) -> (Bench, Slide) {
  mounted = bench.stage() else panic("it has a stage")
  start = bench.slid_to(from) else panic("that's within the travel")
  toward = if from < goal { mounted.backward() } else { mounted.part.facing }
  (start, Slide { stage: copy mounted.name, toward })
}

// The last leg of a branch that reaches no detector. `met` is the mount that it ends at, if any.
data LooseEnd { ray: Ray, drift: Point, met: Optic? }

// For how many steps some branches keep their optics. Their loose ends may change sooner.
data Leeway { steps: Size, loose_ends: List<LooseEnd> = [] }

fn leeway_of_laser(optics: [Optic], radius: Size, slide: Slide, most: Size) -> Leeway {
  proved require every optic in optics { optic.is_on_table() }
  claim result.steps <= most
  claim every steps in 1..=result.steps { every_optic_has_room(optics, radius, slide, steps) }
  claim every steps: Int {
    if all_end_alike(result.loose_ends, optics, slide, steps) {
      every_end_has_room(optics, radius, slide, steps)
    }
  }

  laser = optics.first_where(optic => optic.role is :laser) else return Leeway { steps: most }
  leeway_from(Beam { at: laser.center, heading: laser.facing }, still, optics, radius, slide, most)
}

// That of this beam and its branches, up to `most` steps.
fn leeway_from(
  beam: Beam,
  drift: Point,
  optics: [Optic],
  radius: Size,
  slide: Slide,
  most: Size,
) -> Leeway {
  proved require is_one_line(beam) and every optic in optics { optic.is_on_table() }
  claim result.steps <= most
  claim every steps in 1..=result.steps { has_room(beam, drift, optics, radius, slide, steps) }
  claim every steps: Int {
    if all_end_alike(result.loose_ends, optics, slide, steps) {
      ends_have_room(beam, drift, optics, radius, slide, steps)
    }
  }

  proof step_keeps_one_line(beam, optics, radius)
  ray = Ray { from: beam.at, heading: beam.heading, radius }
  (met, _) = first_in_the_way(ray, optics)
    else return Leeway { steps: most, loose_ends: [LooseEnd { ray, drift, met: none }] }

  next = step(beam, optics, radius)
  if next is :ends(branch) and not branch.is_detected() {
    return Leeway { steps: most, loose_ends: [LooseEnd { ray, drift, met }] }
  }

  own = slide.drift_of(met)
  here = keeps_meeting(met, ray, drift, optics, slide, most)
  match next {
    :ends(_) => Leeway { steps: here }
    :goes_on(onward) => {
      onward_drift = drift_after(met, own, drift, beam.heading, onward.heading)
      leeway_from(onward, onward_drift, optics, radius, slide, here)
    }
    :forks(a, b) => {
      a_drift = drift_after(met, own, drift, beam.heading, a.heading)
      b_drift = drift_after(met, own, drift, beam.heading, b.heading)
      by_a = leeway_from(a, a_drift, optics, radius, slide, here)
      by_b = leeway_from(b, b_drift, optics, radius, slide, by_a.steps)
      Leeway { steps: by_b.steps, loose_ends: by_a.loose_ends + by_b.loose_ends }
    }
  }
}

// For how many steps, up to `most`, each of these still escapes by its line, or is still stopped.
fn keeps_loose_ends(ends: [LooseEnd], optics: [Optic], slide: Slide, most: Size) -> Size {
  claim result <= most
  claim every steps in 1..=result { all_end_alike(ends, optics, slide, steps) }

  var least = most
  for i, end in ends {
    invariant least <= most
    invariant every steps in 1..=least { all_end_alike(ends[..i], optics, slide, steps) }

    least = match end.met {
      none => keeps_escaping(end.ray, end.drift, optics, slide, least)

      // A beam that fits an opening, and still ends there, is at the bounce limit.
      some(met) if fits(met, end.ray) =>
        keeps_meeting(met, end.ray, end.drift, optics, slide, least)
      some(met) => keeps_missing(met, end.ray, end.drift, optics, slide, least)
    }
  }

  least
}

fn fits(optic: Optic, ray: Ray) -> Bool { optic.miss(ray) + ray.radius <= optic.role.aperture() }

// Room to spare, in micrometres, and what each step adds to it.
data Margin { now: Int, change: Int }

// For how many steps it's at least 0. It's −1 if it's already less.
fn Margin.lasts(self, most: Size) -> Int {
  claim result <= most
  claim every steps in 0..=result { @now + steps * @change >= 0 }

  if @now < 0 { -1 } else if @change >= 0 { most } else { min(most, @now / -@change) }
}

// It's at least 0 just when this one isn't.
fn Margin.shortfall(self) -> Margin { Margin { now: -@now - 1, change: -@change } }

// For how many steps the beam stays inside this optic's opening, with nothing else in its way.
fn keeps_meeting(
  met: Optic,
  ray: Ray,
  drift: Point,
  optics: [Optic],
  slide: Slide,
  most: Size,
) -> Size {
  claim result <= most
  claim every steps in 1..=result { still_meets(met, ray, drift, optics, slide, steps) }

  own = slide.drift_of(met)
  ahead = gap_to(met, own, ray, drift)
  left = room_in_opening(met, own, ray, drift, ray.heading.left())
  right = room_in_opening(met, own, ray, drift, ray.heading.right())
  in_opening = min(ahead.lasts(most), min(left.lasts(most), right.lasts(most)))
  var least = in_opening
  for i, other in optics {
    invariant least <= in_opening
    invariant every steps in 1..=least {
      every done in optics[..i] {
        done == met
          or is_out_of_the_way(
            done,
            slide.drift_of(done),
            ray,
            drift,
            steps,
            ahead.now + steps * ahead.change,
          )
      }
    }

    if other == met { continue }
    least = min(least, stays_out_of_the_way(other, slide.drift_of(other), ray, drift, ahead, most))
  }

  max(least, 0)
}

// For how many steps the beam runs into this mount, and fits no opening that it could reach as
// soon.
fn keeps_missing(
  met: Optic,
  ray: Ray,
  drift: Point,
  optics: [Optic],
  slide: Slide,
  most: Size,
) -> Size {
  claim result <= most
  claim every steps in 1..=result { still_misses(met, ray, drift, optics, slide, steps) }

  (left, right) = (ray.heading.left(), ray.heading.right())
  ahead = gap_to(met, slide.drift_of(met), ray, drift)
  on_left = clearance(met, slide.drift_of(met), ray, drift, left).shortfall().lasts(most)
  on_right = clearance(met, slide.drift_of(met), ray, drift, right).shortfall().lasts(most)
  touching = min(ahead.lasts(most), min(on_left, on_right))
  var least = touching
  for i, optic in optics {
    invariant least <= touching
    invariant every steps in 1..=least {
      every done in optics[..i] {
        is_out_of_the_way(
          done,
          slide.drift_of(done),
          ray,
          drift,
          steps,
          ahead.now + steps * ahead.change,
        ) or not fits_opening(done, slide.drift_of(done), ray, drift, steps)
      }
    }

    own = slide.drift_of(optic)
    off_left = room_in_opening(optic, own, ray, drift, left).shortfall().lasts(most)
    off_right = room_in_opening(optic, own, ray, drift, right).shortfall().lasts(most)
    out_of_the_way = stays_out_of_the_way(optic, own, ray, drift, ahead, most)
    least = min(least, max(out_of_the_way, max(off_left, off_right)))
  }

  max(least, 0)
}

// For how many steps the beam has nothing in its way, and stays nearest the same line of holes.
fn keeps_escaping(ray: Ray, drift: Point, optics: [Optic], slide: Slide, most: Size) -> Size {
  claim result <= most
  claim every steps in 1..=result { still_escapes(ray, drift, optics, slide, steps) }

  (across, change) = if ray.heading is :east | :west {
    (ray.from.y, drift.y)
  } else {
    (ray.from.x, drift.x)
  }

  into_line = across.floor_mod(pitch)
  in_line = min(
    Margin { now: into_line, change }.lasts(most),
    Margin { now: into_line - pitch, change }.shortfall().lasts(most),
  )

  far_edge = Margin { now: table_width, change: 0 }
  var least = in_line
  for optic in optics {
    least =
      min(least, stays_out_of_the_way(optic, slide.drift_of(optic), ray, drift, far_edge, most))
  }

  max(least, 0)
}

// It has to stay to one side of the beam, or behind it, or further off than what's `ahead`.
fn stays_out_of_the_way(
  optic: Optic,
  own: Point,
  ray: Ray,
  drift: Point,
  ahead: Margin,
  most: Size,
) -> Int {
  claim every steps in 1..=result {
    is_out_of_the_way(optic, own, ray, drift, steps, ahead.now + steps * ahead.change)
  }

  left = clearance(optic, own, ray, drift, ray.heading.left()).lasts(most)
  if left == most { return most }
  right = clearance(optic, own, ray, drift, ray.heading.right()).lasts(most)
  if right == most { return most }
  gap = gap_to(optic, own, ray, drift)
  behind = gap.shortfall()
  beyond = Margin { now: gap.now - ahead.now - 1, change: gap.change - ahead.change }
  max(max(left, right), max(behind.lasts(most), beyond.lasts(most)))
}

// From the beam's start to the near face of the mount.
fn gap_to(optic: Optic, own: Point, ray: Ray, drift: Point) -> Margin {
  Margin {
    now: ray.from.distance_to(optic.center, ray.heading) - optic.reach(ray.heading.opposite()),
    change: drift.distance_to(own, ray.heading),
  }
}

// From the beam's edge out to this side of the opening.
fn room_in_opening(optic: Optic, own: Point, ray: Ray, drift: Point, side: Heading) -> Margin {
  Margin {
    now: optic.role.aperture() - ray.radius - optic.center.distance_to(ray.from, side),
    change: drift.distance_to(own, side),
  }
}

// From this side of the mount out to the beam's edge.
fn clearance(optic: Optic, own: Point, ray: Ray, drift: Point, side: Heading) -> Margin {
  Margin {
    now: optic.center.distance_to(ray.from, side) - optic.reach(side) - ray.radius,
    change: own.distance_to(drift, side),
  }
}

// How the point drifts where a beam leaves an optic, whose drift is `own`. A surface at 45° turns
// the beam's sideways drift with it, and a beam that leaves a cube does so at its face.
fn drift_after(
  optic: Optic,
  own: Point,
  drift: Point,
  heading: Heading,
  leaving: Heading,
) -> Point {
  level = drift.moved(heading, drift.distance_to(own, heading))
  if leaving == heading or leaving == heading.opposite() { return level }
  off_center = own.distance_to(drift, leaving)
  turned = own.moved(heading, off_center)
  if optic.role is :splitter { turned } else { turned.moved(leaving, off_center) }
}
