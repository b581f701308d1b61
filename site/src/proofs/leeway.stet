// Lemmas for the leeway's claims. They follow a beam beside the one that takes its place once the
// stage has moved, and show that the second gets past each optic that the first does. If its loose
// ends have room too, it only leaves the table where the first does.
part of leeway

spec fn has_drifted(from: Point, to: Point, drift: Point, steps: Int) -> Bool {
  to.x == from.x + steps * drift.x and to.y == from.y + steps * drift.y
}

spec fn is_moved(optic: Optic, moved: Optic, slide: Slide, steps: Int) -> Bool {
  (moved.part, moved.role, moved.facing) == (optic.part, optic.role, optic.facing)
    and has_drifted(optic.center, moved.center, slide.drift_of(optic), steps)
}

spec fn are_moved(here: [Optic], there: [Optic], slide: Slide, steps: Int) -> Bool {
  (every optic in here {
    any moved in there { is_moved(optic, moved, slide, steps) }
  })
    and (every moved in there {
      any optic in here { is_moved(optic, moved, slide, steps) }
    })
}

spec fn is_beside(beam: Beam, other: Beam, drift: Point, steps: Int) -> Bool {
  (other.heading, other.share, other.route) == (beam.heading, beam.share, beam.route)
    and has_drifted(beam.at, other.at, drift, steps)
}

// After these steps, how far the beam will start from the optic's middle, in this direction.
spec fn apart(
  optic: Optic,
  own: Point,
  ray: Ray,
  drift: Point,
  steps: Int,
  toward: Heading,
) -> Int {
  offset(optic.center, ray.from, toward) + steps * offset(own, drift, toward)
}

spec fn later_gap(optic: Optic, own: Point, ray: Ray, drift: Point, steps: Int) -> Int {
  back = ray.heading.opposite()
  apart(optic, own, ray, drift, steps, back) - optic.reach(back)
}

spec fn is_out_of_the_way(
  optic: Optic,
  own: Point,
  ray: Ray,
  drift: Point,
  steps: Int,
  ahead: Int,
) -> Bool {
  (left, right) = (ray.heading.left(), ray.heading.right())
  later_gap(optic, own, ray, drift, steps) < 0
    or later_gap(optic, own, ray, drift, steps) > ahead
    or apart(optic, own, ray, drift, steps, left) >= optic.reach(left) + ray.radius
    or apart(optic, own, ray, drift, steps, right) >= optic.reach(right) + ray.radius
}

spec fn fits_opening(optic: Optic, own: Point, ray: Ray, drift: Point, steps: Int) -> Bool {
  apart(optic, own, ray, drift, steps, ray.heading.left()) + ray.radius <= optic.role.aperture()
    and apart(optic, own, ray, drift, steps, ray.heading.right()) + ray.radius
      <= optic.role.aperture()
}

spec fn still_meets(
  met: Optic,
  ray: Ray,
  drift: Point,
  optics: [Optic],
  slide: Slide,
  steps: Int,
) -> Bool {
  own = slide.drift_of(met)
  ahead = later_gap(met, own, ray, drift, steps)
  ahead >= 0 and fits_opening(met, own, ray, drift, steps) and every other in optics {
    other == met or is_out_of_the_way(other, slide.drift_of(other), ray, drift, steps, ahead)
  }
}

spec fn still_misses(
  met: Optic,
  ray: Ray,
  drift: Point,
  optics: [Optic],
  slide: Slide,
  steps: Int,
) -> Bool {
  ahead = later_gap(met, slide.drift_of(met), ray, drift, steps)
  not is_out_of_the_way(met, slide.drift_of(met), ray, drift, steps, ahead)
    and every optic in optics {
      is_out_of_the_way(optic, slide.drift_of(optic), ray, drift, steps, ahead)
        or not fits_opening(optic, slide.drift_of(optic), ray, drift, steps)
    }
}

spec fn still_escapes(ray: Ray, drift: Point, optics: [Optic], slide: Slide, steps: Int) -> Bool {
  (across, change) = if ray.heading is :east | :west {
    (ray.from.y, drift.y)
  } else {
    (ray.from.x, drift.x)
  }

  0 <= across.floor_mod(pitch) + steps * change < pitch and every optic in optics {
    is_out_of_the_way(optic, slide.drift_of(optic), ray, drift, steps, table_width)
  }
}

spec fn ends_alike(end: LooseEnd, optics: [Optic], slide: Slide, steps: Int) -> Bool {
  met = end.met else return still_escapes(end.ray, end.drift, optics, slide, steps)
  if fits(met, end.ray) {
    still_meets(met, end.ray, end.drift, optics, slide, steps)
  } else {
    still_misses(met, end.ray, end.drift, optics, slide, steps)
  }
}

spec fn all_end_alike(ends: [LooseEnd], optics: [Optic], slide: Slide, steps: Int) -> Bool {
  every end in ends { ends_alike(end, optics, slide, steps) }
}

// The margins hold at each optic that this beam, or a branch of it, gets past or is detected by.
spec fn has_room(
  beam: Beam,
  drift: Point,
  optics: [Optic],
  radius: Size,
  slide: Slide,
  steps: Int,
) -> Bool {
  decreases max(0, max_bounces - beam.route.size)

  if not is_over_the_table(beam, optics) { return true }
  ray = Ray { from: beam.at, heading: beam.heading, radius }
  (met, _) = first_in_the_way(ray, optics) else return true
  own = slide.drift_of(met)
  meets = still_meets(met, ray, drift, optics, slide, steps)
  next = next_step(beam, optics, radius) else return true
  match next {
    :ends(branch) => meets or not branch.is_detected()
    :goes_on(only) => meets
      and drift_after(met, own, drift, beam.heading, only.heading) returns _
      and has_room(
        only,
        drift_after(met, own, drift, beam.heading, only.heading),
        optics,
        radius,
        slide,
        steps,
      )
    :forks(a, b) => meets
      and drift_after(met, own, drift, beam.heading, a.heading) returns _
      and has_room(
        a,
        drift_after(met, own, drift, beam.heading, a.heading),
        optics,
        radius,
        slide,
        steps,
      )
      and drift_after(met, own, drift, beam.heading, b.heading) returns _
      and has_room(
        b,
        drift_after(met, own, drift, beam.heading, b.heading),
        optics,
        radius,
        slide,
        steps,
      )
  }
}

// The margins hold where each of its other branches ends.
spec fn ends_have_room(
  beam: Beam,
  drift: Point,
  optics: [Optic],
  radius: Size,
  slide: Slide,
  steps: Int,
) -> Bool {
  decreases max(0, max_bounces - beam.route.size)

  if not is_over_the_table(beam, optics) { return true }
  ray = Ray { from: beam.at, heading: beam.heading, radius }
  (met, _) = first_in_the_way(ray, optics)
    else return ends_alike(LooseEnd { ray, drift, met: none }, optics, slide, steps)

  own = slide.drift_of(met)
  next = next_step(beam, optics, radius) else return true
  match next {
    :ends(branch) =>
      branch.is_detected() or ends_alike(LooseEnd { ray, drift, met }, optics, slide, steps)
    :goes_on(only) => if drift_after(met, own, drift, beam.heading, only.heading) returns later {
      ends_have_room(only, later, optics, radius, slide, steps)
    }
    :forks(a, b) => if drift_after(met, own, drift, beam.heading, a.heading) returns a_drift
        and drift_after(met, own, drift, beam.heading, b.heading) returns b_drift {
      ends_have_room(a, a_drift, optics, radius, slide, steps)
        and ends_have_room(b, b_drift, optics, radius, slide, steps)
    }
  }
}

proof fn is_as_far_apart(
  optic: Optic,
  moved: Optic,
  ray: Ray,
  other: Ray,
  drift: Point,
  slide: Slide,
  steps: Int,
) {
  require is_moved(optic, moved, slide, steps) and has_drifted(ray.from, other.from, drift, steps)

  claim every toward: Heading {
    offset(moved.center, other.from, toward)
      == apart(optic, slide.drift_of(optic), ray, drift, steps, toward)
  }
}

proof fn meets_the_same_optic(
  met: Optic,
  ray: Ray,
  other: Ray,
  drift: Point,
  here: [Optic],
  there: [Optic],
  slide: Slide,
  steps: Int,
) {
  require other.from.is_on_table() and every optic in there { optic.is_on_table() }
  require here.has(met) and are_moved(here, there, slide, steps)
  require (other.heading, other.radius) == (ray.heading, ray.radius)
    and has_drifted(ray.from, other.from, drift, steps)
  require still_meets(met, ray, drift, here, slide, steps)

  claim first_in_the_way(other, there) is some((moved, _))
    and is_moved(met, moved, slide, steps)
    and moved.miss(other) + other.radius <= moved.role.aperture()

  same = there.first_where(it => is_moved(met, it, slide, steps)) else return
  is_as_far_apart(met, same, ray, other, drift, slide, steps)
  prove same.miss(other) + other.radius <= same.role.aperture()
  ahead = later_gap(met, slide.drift_of(met), ray, drift, steps)
  prove same.distance_along(other) is some(distance) and distance == ahead
  (found, gap) = first_in_the_way(other, there) else return
  prove gap <= ahead
  was = here.first_where(it => is_moved(it, found, slide, steps)) else return
  is_as_far_apart(was, found, ray, other, drift, slide, steps)
  prove not is_out_of_the_way(was, slide.drift_of(was), ray, drift, steps, ahead)
  prove was == met
}

spec fn goes_on_beside(
  beam: Beam,
  next: Beam,
  other: Beam,
  met: Optic,
  drift: Point,
  slide: Slide,
  steps: Int,
) -> Bool {
  if drift_after(met, slide.drift_of(met), drift, beam.heading, next.heading) returns later {
    is_beside(next, other, later, steps)
  }
}

proof fn steps_alike(
  beam: Beam,
  other: Beam,
  met: Optic,
  moved: Optic,
  drift: Point,
  here: [Optic],
  there: [Optic],
  radius: Size,
  slide: Slide,
  steps: Int,
) {
  spec ray = Ray { from: beam.at, heading: beam.heading, radius }
  spec other_ray = Ray { from: other.at, heading: other.heading, radius }

  require is_over_the_table(beam, here) and is_over_the_table(other, there)
  require is_beside(beam, other, drift, steps) and is_moved(met, moved, slide, steps)
  require first_in_the_way(ray, here) is some((first, _)) and first == met
  require first_in_the_way(other_ray, there) is some((first, _)) and first == moved
  require moved.miss(other_ray) + radius <= moved.role.aperture()

  claim if step(beam, here, radius) returns next and step(other, there, radius) returns beside {
    match next {
      :ends(branch) => if branch.is_detected() or fits(met, ray) {
        beside is :ends(it) and it.ending == branch.ending
      }
      :goes_on(only) =>
        beside is :goes_on(it) and goes_on_beside(beam, only, it, met, drift, slide, steps)
      :forks(a, b) => beside is :forks(c, d)
        and goes_on_beside(beam, a, c, met, drift, slide, steps)
        and goes_on_beside(beam, b, d, met, drift, slide, steps)
    }
  }
}

proof fn step_adds_to_the_route(beam: Beam, optics: [Optic], radius: Size) {
  require is_over_the_table(beam, optics)

  claim if step(beam, optics, radius) returns next {
    match next {
      :ends(branch) => branch.beam.route == beam.route
      :goes_on(only) => beam.route.is_prefix_of(only.route)
      :forks(a, _) => beam.route.is_prefix_of(a.route)
    }
  }
}

proof fn some_branch_goes_on(beam: Beam, optics: [Optic], radius: Size) {
  claim if followed(beam, optics, radius) is some(branches) {
    branches.size > 0 and beam.route.is_prefix_of(branches[0].beam.route)
  }

  decreases max(0, max_bounces - beam.route.size)

  if not is_over_the_table(beam, optics) { return }
  step_adds_to_the_route(beam, optics, radius)
  if step(beam, optics, radius) returns next {
    match next {
      :ends(_) => {}
      :goes_on(first) | :forks(first, _) => some_branch_goes_on(first, optics, radius)
    }
  }
}

proof fn keeps_both_halves(a: [Branch], b: [Branch], c: [Branch], d: [Branch]) {
  require keeps_every_optic(a, c) and keeps_every_optic(b, d)

  claim keeps_every_optic(a + b, c + d)
}

proof fn room_keeps_every_optic(
  beam: Beam,
  other: Beam,
  drift: Point,
  here: [Optic],
  there: [Optic],
  radius: Size,
  slide: Slide,
  steps: Int,
) {
  require is_beside(beam, other, drift, steps) and are_moved(here, there, slide, steps)
  require has_room(beam, drift, here, radius, slide, steps)

  claim if followed(beam, here, radius) is some(before)
      and followed(other, there, radius) is some(after) {
    keeps_every_optic(before, after)
  }

  decreases max(0, max_bounces - beam.route.size)

  before = followed(beam, here, radius) else return
  after = followed(other, there, radius) else return
  prove is_over_the_table(beam, here) and is_over_the_table(other, there)
  if step(beam, here, radius) returns next and step(other, there, radius) returns beside {
    step_adds_to_the_route(beam, here, radius)
    step_adds_to_the_route(other, there, radius)
    if next is :ends(branch) and not branch.is_detected() {
      some_branch_goes_on(other, there, radius)
      prove before == [branch] and is_kept_by(branch, after[0])
      return
    }

    ray = Ray { from: beam.at, heading: beam.heading, radius }
    other_ray = Ray { from: other.at, heading: other.heading, radius }
    (met, _) = first_in_the_way(ray, here) else return
    meets_the_same_optic(met, ray, other_ray, drift, here, there, slide, steps)
    (moved, _) = first_in_the_way(other_ray, there) else return
    steps_alike(beam, other, met, moved, drift, here, there, radius, slide, steps)
    own = slide.drift_of(met)
    if next is :ends(branch) and beside is :ends(it) {
      prove before == [branch] and after == [it] and is_kept_by(branch, after[0])
    }

    if next is :goes_on(only)
        and beside is :goes_on(it)
        and drift_after(met, own, drift, beam.heading, only.heading) returns later {
      room_keeps_every_optic(only, it, later, here, there, radius, slide, steps)
    }

    if next is :forks(a, b)
        and beside is :forks(c, d)
        and drift_after(met, own, drift, beam.heading, a.heading) returns a_drift
        and drift_after(met, own, drift, beam.heading, b.heading) returns b_drift {
      room_keeps_every_optic(a, c, a_drift, here, there, radius, slide, steps)
      room_keeps_every_optic(b, d, b_drift, here, there, radius, slide, steps)
      from_a = followed(a, here, radius) else return
      from_b = followed(b, here, radius) else return
      from_c = followed(c, there, radius) else return
      from_d = followed(d, there, radius) else return
      keeps_both_halves(from_a, from_b, from_c, from_d)
    }
  }
}

proof fn escapes_alike(
  beam: Beam,
  other: Beam,
  drift: Point,
  here: [Optic],
  there: [Optic],
  radius: Size,
  slide: Slide,
  steps: Int,
) {
  spec ray = Ray { from: beam.at, heading: beam.heading, radius }

  require is_over_the_table(beam, here) and is_over_the_table(other, there)
  require is_beside(beam, other, drift, steps) and are_moved(here, there, slide, steps)
  require first_in_the_way(ray, here) is none and still_escapes(ray, drift, here, slide, steps)

  claim if step(beam, here, radius) returns next and step(other, there, radius) returns beside {
    next is :ends(branch) and beside is :ends(it) and exit_of(it) == exit_of(branch)
  }

  other_ray = Ray { from: other.at, heading: other.heading, radius }
  if first_in_the_way(other_ray, there) is some((found, _)) {
    was = here.first_where(it => is_moved(it, found, slide, steps)) else return
    is_as_far_apart(was, found, ray, other_ray, drift, slide, steps)
    prove not is_out_of_the_way(was, slide.drift_of(was), ray, drift, steps, table_width)
  }
}

proof fn is_still_stopped(
  met: Optic,
  ray: Ray,
  other: Ray,
  drift: Point,
  here: [Optic],
  there: [Optic],
  slide: Slide,
  steps: Int,
) {
  require other.from.is_on_table() and every optic in there { optic.is_on_table() }
  require here.has(met) and are_moved(here, there, slide, steps)
  require (other.heading, other.radius) == (ray.heading, ray.radius)
    and has_drifted(ray.from, other.from, drift, steps)
  require still_misses(met, ray, drift, here, slide, steps)

  claim first_in_the_way(other, there) is some((found, _)) and not fits(found, other)

  same = there.first_where(it => is_moved(met, it, slide, steps)) else return
  is_as_far_apart(met, same, ray, other, drift, slide, steps)
  ahead = later_gap(met, slide.drift_of(met), ray, drift, steps)
  prove same.distance_along(other) is some(distance) and distance == ahead
  (found, gap) = first_in_the_way(other, there) else return
  prove gap <= ahead
  was = here.first_where(it => is_moved(it, found, slide, steps)) else return
  is_as_far_apart(was, found, ray, other, drift, slide, steps)
  prove not is_out_of_the_way(was, slide.drift_of(was), ray, drift, steps, ahead)
  prove not fits_opening(was, slide.drift_of(was), ray, drift, steps)
}

proof fn neither_half_adds_an_exit(a: [Branch], b: [Branch], c: [Branch], d: [Branch]) {
  require has_no_other_exit(a, c) and has_no_other_exit(b, d)

  claim has_no_other_exit(a + b, c + d)
}

proof fn room_adds_no_exit(
  beam: Beam,
  other: Beam,
  drift: Point,
  here: [Optic],
  there: [Optic],
  radius: Size,
  slide: Slide,
  steps: Int,
) {
  require is_beside(beam, other, drift, steps) and are_moved(here, there, slide, steps)
  require has_room(beam, drift, here, radius, slide, steps)
  require ends_have_room(beam, drift, here, radius, slide, steps)

  claim if followed(beam, here, radius) is some(before)
      and followed(other, there, radius) is some(after) {
    has_no_other_exit(before, after)
  }

  decreases max(0, max_bounces - beam.route.size)

  before = followed(beam, here, radius) else return
  after = followed(other, there, radius) else return
  prove is_over_the_table(beam, here) and is_over_the_table(other, there)
  if step(beam, here, radius) returns next and step(other, there, radius) returns beside {
    ray = Ray { from: beam.at, heading: beam.heading, radius }
    other_ray = Ray { from: other.at, heading: other.heading, radius }
    (met, _) = first_in_the_way(ray, here) else {
      escapes_alike(beam, other, drift, here, there, radius, slide, steps)
      prove next is :ends(branch) and beside is :ends(it) and before == [branch] and after == [it]
      return
    }

    if not fits(met, ray) {
      is_still_stopped(met, ray, other_ray, drift, here, there, slide, steps)
      prove beside is :ends(it) and it.ending != :escaped and after == [it]
      return
    }

    meets_the_same_optic(met, ray, other_ray, drift, here, there, slide, steps)
    (moved, _) = first_in_the_way(other_ray, there) else return
    steps_alike(beam, other, met, moved, drift, here, there, radius, slide, steps)
    own = slide.drift_of(met)
    if next is :ends(_) {
      prove beside is :ends(it) and it.ending != :escaped and after == [it]
    }

    if next is :goes_on(only)
        and beside is :goes_on(it)
        and drift_after(met, own, drift, beam.heading, only.heading) returns later {
      room_adds_no_exit(only, it, later, here, there, radius, slide, steps)
    }

    if next is :forks(a, b)
        and beside is :forks(c, d)
        and drift_after(met, own, drift, beam.heading, a.heading) returns a_drift
        and drift_after(met, own, drift, beam.heading, b.heading) returns b_drift {
      room_adds_no_exit(a, c, a_drift, here, there, radius, slide, steps)
      room_adds_no_exit(b, d, b_drift, here, there, radius, slide, steps)
      from_a = followed(a, here, radius) else return
      from_b = followed(b, here, radius) else return
      from_c = followed(c, there, radius) else return
      from_d = followed(d, there, radius) else return
      neither_half_adds_an_exit(from_a, from_b, from_c, from_d)
    }
  }
}

// Only the stage's reading differs, by as much as takes its load these steps that way.
spec fn load_has_moved(bench: Bench, slid: Bench, slide: Slide, steps: Int) -> Bool {
  bench.parts.get(slide.stage) is some(was)
    and was.kind is :stage(stage)
    and slid.parts.get(slide.stage) is some(now)
    and now.kind is :stage(moved)
    and (now.hole, now.facing, moved.load, moved.travel)
      == (was.hole, was.facing, stage.load, stage.travel)
    and ((slide.toward == was.facing and moved.position == stage.position - steps)
      or (slide.toward == was.facing.opposite() and moved.position == stage.position + steps))
    and every other: Text {
      other == slide.stage or slid.parts.get(other) == bench.parts.get(other)
    }
}

spec fn is_pair(bench: Bench, name: Text) -> Bool {
  bench.parts.get(name) is some(part) and part.kind is :stage(stage) and stage.load == :pair
}

proof fn mount_moves(
  bench: Bench,
  slid: Bench,
  slide: Slide,
  steps: Int,
  optic: Optic,
  moved: Optic,
) {
  require load_has_moved(bench, slid, slide, steps)
    and is_mounted(optic, bench)
    and is_mounted(moved, slid)
  require moved.part == optic.part
    and (moved.facing == optic.facing or not is_pair(bench, optic.part))

  claim is_moved(optic, moved, slide, steps)
}

proof fn optic_moves(
  bench: Bench,
  slid: Bench,
  slide: Slide,
  steps: Int,
  optic: Optic,
  there: [Optic],
) {
  require load_has_moved(bench, slid, slide, steps) and is_mounted(optic, bench)
  require optics_on(slid) returns _ and optics_on(slid) == there

  claim any moved in there { is_moved(optic, moved, slide, steps) }

  part = slid.parts.get(optic.part) else return
  same = there.first_where(
    it => it.part == optic.part
      and (not is_pair(bench, optic.part)
        or (it.facing == part.facing) == (optic.facing == part.facing))
  ) else return
  mount_moves(bench, slid, slide, steps, optic, same)
}

proof fn optics_move(bench: Bench, slid: Bench, slide: Slide, steps: Int) {
  require load_has_moved(bench, slid, slide, steps)

  claim if optics_on(bench) returns here and optics_on(slid) returns there {
    are_moved(here, there, slide, steps)
  }

  if optics_on(bench) returns here and optics_on(slid) returns there {
    prove every optic in here {
      any moved in there { is_moved(optic, moved, slide, steps) }
    } by {
      optic_moves(bench, slid, slide, steps, optic, there)
    }

    prove every moved in there {
      any optic in here { is_moved(optic, moved, slide, steps) }
    } by {
      optic_moves(slid, bench, slide, -steps, moved, here)
    }
  }
}

spec fn every_optic_has_room(optics: [Optic], radius: Size, slide: Slide, steps: Int) -> Bool {
  laser = optics.first_where(it => it.role is :laser) else return true
  has_room(Beam { at: laser.center, heading: laser.facing }, still, optics, radius, slide, steps)
}

spec fn every_end_has_room(optics: [Optic], radius: Size, slide: Slide, steps: Int) -> Bool {
  laser = optics.first_where(it => it.role is :laser) else return true
  ends_have_room(
    Beam { at: laser.center, heading: laser.facing },
    still,
    optics,
    radius,
    slide,
    steps,
  )
}

proof fn room_keeps_the_trace(bench: Bench, slid: Bench, radius: Size, slide: Slide, steps: Int) {
  require load_has_moved(bench, slid, slide, steps)
  require optics_on(bench) returns _
  require every_optic_has_room(optics_on(bench), radius, slide, steps)

  claim if trace_bench(bench, radius) returns before and trace_bench(slid, radius) returns after {
    keeps_every_optic(before, after)
  }

  claim if trace_bench(bench, radius) returns before
      and trace_bench(slid, radius) returns after
      and every_end_has_room(optics_on(bench), radius, slide, steps) {
    has_no_other_exit(before, after)
  }

  optics_move(bench, slid, slide, steps)
  if optics_on(bench) returns here and optics_on(slid) returns there {
    laser = here.first_where(it => it.role is :laser) else return
    same = there.first_where(it => it.role is :laser) else return
    prove same.part == laser.part
    mount_moves(bench, slid, slide, steps, laser, same)
    beam = Beam { at: laser.center, heading: laser.facing }
    other = Beam { at: same.center, heading: same.facing }
    room_keeps_every_optic(beam, other, still, here, there, radius, slide, steps)
    if ends_have_room(beam, still, here, radius, slide, steps) {
      room_adds_no_exit(beam, other, still, here, there, radius, slide, steps)
    }
  }
}
