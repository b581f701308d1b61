// Lemmas for the solver's claims. They show that while both paths keep their routes, the error is a
// straight line in the stage's position.
part of solver

// What the route gains for each micrometre that the reading rises.
spec fn stage_gain(route: [Visit], mounted: MountedStage) -> Int {
  exact_gain(route, mounted.name, mounted.backward())
}

proof fn gain_is_small(route: [Visit], mounted: MountedStage) {
  claim stage_gain(route, mounted).abs() <= 2 * route.count(visit => visit.part == mounted.name)

  if route.size > 0 { gain_is_small(route[..route.size - 1], mounted) }
}

// Only the stage has changed, and only by this much in its reading.
spec fn reading_has_risen(bench: Bench, slid: Bench, mounted: MountedStage, by: Int) -> Bool {
  bench.parts.get(mounted.name) == mounted.part
    and mounted.part.kind == :stage(mounted.stage)
    and slid.parts.get(mounted.name) is some(part)
    and part.kind is :stage(stage)
    and (part.hole, part.facing) == (mounted.part.hole, mounted.part.facing)
    and (stage.load, stage.travel) == (mounted.stage.load, mounted.stage.travel)
    and stage.position == mounted.stage.position + by
    and every other: Text {
      other == mounted.name or slid.parts.get(other) == bench.parts.get(other)
    }
}

proof fn visit_slides(bench: Bench, slid: Bench, mounted: MountedStage, by: Int, visit: Visit) {
  require reading_has_risen(bench, slid, mounted, by)

  claim detour(slid, visit)
    == detour(bench, visit) + by * gain_at(visit, mounted.name, mounted.backward())
  claim every material: Material {
    glass_crossed(slid, visit, material) == glass_crossed(bench, visit, material)
  }
}

proof fn route_slides(bench: Bench, slid: Bench, mounted: MountedStage, by: Int, route: [Visit]) {
  require reading_has_risen(bench, slid, mounted, by)

  claim detours(slid, route) == detours(bench, route) + by * stage_gain(route, mounted)
  claim every material: Material {
    glass_on(slid, route, material) == glass_on(bench, route, material)
  }

  visit = route.last() else return
  route_slides(bench, slid, mounted, by, route[..route.size - 1])
  visit_slides(bench, slid, mounted, by, visit)
}

proof fn reach_slides(
  bench: Bench,
  slid: Bench,
  mounted: MountedStage,
  by: Int,
  was: Branch,
  now: Branch,
  light: Light,
) {
  require reading_has_risen(bench, slid, mounted, by) and ends_over_its_hole(now, slid)
  require now.ending is :detected(_)
    and now.ending == was.ending
    and now.beam.route == was.beam.route

  claim optical_reach(slid, now, light)
    == optical_reach(bench, was, light)
      + by * stage_gain(was.beam.route, mounted) * light.surrounding_index()

  route_slides(bench, slid, mounted, by, was.beam.route)
}

// What the error would be at the present reading, by the paths that `kept` has.
spec fn base_error(plan: Plan, kept: [Branch]) -> Int {
  opaque

  pair = plan.pair else return 0
  a = detected_branch(kept, pair.a) else return 0
  b = detected_branch(kept, pair.b) else return 0
  optical_reach(plan.bench, b, plan.light)
    - optical_reach(plan.bench, a, plan.light)
    - plan.target.picometres()
}

proof fn error_is_on_a_line(
  plan: Plan,
  kept: [Branch],
  mounted: MountedStage,
  rate: Int,
  position: Int,
) {
  require plan.bench.stage() == mounted and rate_of_change(plan, kept, mounted) == rate

  claim if error_by_same_paths(plan, kept, position) is some(error) {
    error == base_error(plan, kept) + (position - mounted.stage.position) * rate
  }

  pair = plan.pair else return
  slid = plan.bench.slid_to(position) else return
  there = plan.branches_at(position) else return
  if not has_same_paths(plan, kept, there) { return }
  by = position - mounted.stage.position
  a_was = detected_branch(kept, pair.a) else return
  b_was = detected_branch(kept, pair.b) else return
  a = detected_branch(there, pair.a) else return
  b = detected_branch(there, pair.b) else return
  difference_follows_from_the_holes(slid, plan.light, pair)
  reach_slides(plan.bench, slid, mounted, by, a_was, a, plan.light)
  reach_slides(plan.bench, slid, mounted, by, b_was, b, plan.light)
  air = plan.light.surrounding_index()
  (gain_a, gain_b) = (stage_gain(a_was.beam.route, mounted), stage_gain(b_was.beam.route, mounted))
  prove rate == (gain_b - gain_a) * air
  error = plan.error_of(there) else return
  prove error
    == optical_reach(slid, b, plan.light)
      - optical_reach(slid, a, plan.light)
      - plan.target.picometres()
  prove by * rate == by * gain_b * air - by * gain_a * air
  prove error == base_error(plan, kept) + by * rate
}

proof fn rate_is_small(
  plan: Plan,
  kept: [Branch],
  there: [Branch],
  mounted: MountedStage,
  rate: Int,
) {
  require plan.bench.stage() == mounted and rate_of_change(plan, kept, mounted) == rate
  require has_same_paths(plan, kept, there)

  claim rate.abs() <= 2 * bounces_off_stage(plan, there) * plan.light.surrounding_index()
  claim rate == 0 or rate.abs() >= 1_000_000

  pair = plan.pair else return
  a = detected_branch(kept, pair.a) else return
  b = detected_branch(kept, pair.b) else return

  // Each bounce off the stage, in either path, changes the difference by twice the slide at most.
  gain_is_small(a.beam.route, mounted)
  gain_is_small(b.beam.route, mounted)
  net = stage_gain(b.beam.route, mounted) - stage_gain(a.beam.route, mounted)
  prove rate == net * plan.light.surrounding_index()
  prove net.abs() <= 2 * bounces_off_stage(plan, there)
}

// On a line that's within half a step of zero at `ideal`, the error grows with the distance from
// it.
proof fn further_is_worse(at_ideal: Int, rate: Int, step: Int, near: Int, far: Int) {
  require step > 0 and 2 * at_ideal.abs() <= rate.abs() * step
  require (near == 0 and (far == 0 or far.abs() >= step))
    or step <= near <= far
    or far <= near <= -step

  claim (at_ideal + near * rate).abs() <= (at_ideal + far * rate).abs()
}

proof fn only_one_is_within_half(at_ideal: Int, rate: Int, step: Int, by: Int) {
  require 2 * at_ideal.abs() <= rate.abs() * step and by.abs() >= step

  claim 2 * (at_ideal + by * rate).abs() >= rate.abs() * step
}

proof fn marks_are_apart(division: Division, a: Int, b: Int) {
  require division.has_mark(a) and division.has_mark(b)

  claim a == b or (a - b).abs() >= division.micrometres
}

// It's a mark, and no more than half a division from where the line through `here` is on target.
spec fn is_ideal(division: Division, rate: Int, here: Trial, ideal: Int) -> Bool {
  division.has_mark(ideal)
    and 2 * (here.error + (ideal - here.position) * rate).abs() <= rate.abs() * division.micrometres
}

// Every reading that keeps the paths is on the line through this trial.
proof fn errors_line_up(
  plan: Plan,
  kept: [Branch],
  mounted: MountedStage,
  rate: Int,
  trial: Trial,
  other: Int,
) {
  require plan.bench.stage() == mounted and rate_of_change(plan, kept, mounted) == rate
  require try_position(plan, kept, trial.position) == trial

  claim if error_by_same_paths(plan, kept, other) is some(error) {
    error == trial.error + (other - trial.position) * rate
  }

  error_is_on_a_line(plan, kept, mounted, rate, trial.position)
  error_is_on_a_line(plan, kept, mounted, rate, other)
}

proof fn no_rate_means_no_effect(plan: Plan, fullest: Int, kept: [Branch], mounted: MountedStage) {
  require plan.bench.stage() == mounted and rate_of_change(plan, kept, mounted) == 0
  require is_fullest(plan, fullest, kept)

  claim if plan.error_of(plan.branches()) is some(now) {
    every other: Int {
      if error_by_same_paths(plan, plan.branches(), other) is some(error) { error == now }
    }
  }

  as_drawn = plan.branches()
  now = plan.error_of(as_drawn) else return
  pair = plan.pair else return
  prove plan.branches_at(mounted.stage.position) == as_drawn
  prove error_by_same_paths(plan, kept, mounted.stage.position) == now
  error_is_on_a_line(plan, kept, mounted, 0, mounted.stage.position)
  prove every other: Int {
    if error_by_same_paths(plan, as_drawn, other) is some(error) { error == now }
  } by {
    error_is_on_a_line(plan, kept, mounted, 0, other)
  }
}

proof fn rate_is_true(plan: Plan, kept: [Branch], mounted: MountedStage, rate: Int, best: Trial) {
  require plan.bench.stage() == mounted and rate_of_change(plan, kept, mounted) == rate
  require try_position(plan, kept, best.position) == best

  claim if plan.branches_at(best.position) is some(there) {
    rate.abs() <= 2 * bounces_off_stage(plan, there) * plan.light.surrounding_index()
      and every other: Int {
        if error_by_same_paths(plan, there, other) is some(error) {
          error == best.error + (other - best.position) * rate
        }
      }
  }

  there = plan.branches_at(best.position) else return
  rate_is_small(plan, kept, there, mounted, rate)
  prove every other: Int {
    if error_by_same_paths(plan, there, other) is some(error) {
      error == best.error + (other - best.position) * rate
    }
  } by {
    if error_by_same_paths(plan, there, other) is some(error) {
      prove error_by_same_paths(plan, kept, other) == error
      errors_line_up(plan, kept, mounted, rate, best, other)
    }
  }
}

spec fn is_within_half(division: Division, rate: Int, trial: Trial) -> Bool {
  2 * trial.error.abs() <= rate.abs() * division.micrometres
}

proof fn reachable_is_best(
  plan: Plan,
  kept: [Branch],
  mounted: MountedStage,
  rate: Int,
  here: Trial,
  ideal: Int,
  best: Trial,
) {
  require plan.bench.stage() == mounted and rate_of_change(plan, kept, mounted) == rate
  require try_position(plan, kept, here.position) == here
    and try_position(plan, kept, best.position) == best
  require is_ideal(mounted.stage.division, rate, here, ideal)

  claim if best.position == ideal {
    is_within_half(mounted.stage.division, rate, best)
  } else {
    2 * best.error.abs() >= rate.abs() * mounted.stage.division.micrometres
  }

  claim if is_within_half(mounted.stage.division, rate, best)
      and plan.branches_at(best.position) is some(there) {
    is_within_a_division_per_bounce(plan, there, best.error)
  }

  claim if (is_within_half(mounted.stage.division, rate, best)
        or best.position == ideal.clamp(0, mounted.stage.travel.length))
      and plan.branches_at(best.position) is some(there) {
    every other: Int {
      if error_by_same_paths(plan, there, other) is some(error) { best.error.abs() <= error.abs() }
    }
  }

  there = plan.branches_at(best.position) else return
  at_ideal = here.error + (ideal - here.position) * rate
  errors_line_up(plan, kept, mounted, rate, here, best.position)
  prove best.error == at_ideal + (best.position - ideal) * rate
  rate_is_true(plan, kept, mounted, rate, best)
  division = mounted.stage.division
  marks_are_apart(division, best.position, ideal)
  if best.position != ideal {
    only_one_is_within_half(at_ideal, rate, division.micrometres, best.position - ideal)
  }

  is_near = is_within_half(division, rate, best)
  if not is_near and best.position != ideal.clamp(0, mounted.stage.travel.length) { return }
  prove every other: Int {
    if error_by_same_paths(plan, there, other) is some(error) { best.error.abs() <= error.abs() }
  } by {
    if error_by_same_paths(plan, there, other) is some(error) {
      marks_are_apart(division, other, best.position)
      if is_near {
        further_is_worse(best.error, rate, division.micrometres, 0, other - best.position)
      } else {
        further_is_worse(at_ideal, rate, division.micrometres, best.position - ideal, other - ideal)
      }
    }
  }
}

proof fn a_slide_gets_nearer(
  plan: Plan,
  kept: [Branch],
  mounted: MountedStage,
  rate: Int,
  here: Trial,
  best: Trial,
) {
  require plan.bench.stage() == mounted and rate_of_change(plan, kept, mounted) == rate
  require try_position(plan, kept, here.position) == here
    and try_position(plan, kept, best.position) == best
  require here.position == mounted.stage.position or not is_intact(plan, kept, plan.branches())
  require best.position == here.position or not is_within_half(mounted.stage.division, rate, here)

  claim if is_within_half(mounted.stage.division, rate, best)
      and plan.branches_at(best.position) is some(there)
      and is_intact(plan, there, plan.branches())
      and plan.error_of(plan.branches()) is some(now) {
    best.position == mounted.stage.position or best.error.abs() < now.abs()
  }

  there = plan.branches_at(best.position) else return
  intact_twice(plan, kept, there, plan.branches())
}

proof fn a_trial_keeps_what_is_lit(plan: Plan, fullest: Int, kept: [Branch], trial: Trial) {
  require try_position(plan, kept, trial.position) == trial
  require is_fullest(plan, fullest, kept)

  claim plan.branches_at(trial.position) is some(there)
    and is_intact(plan, plan.branches(), there)
    and leaves_no_mirror_dark(plan, there)

  there = plan.branches_at(trial.position) else return
  keeps_what_is_lit(plan, fullest, kept, there)
  prove every other: Int {
    if is_lined_up(plan.bench, other) { lights_no_more(plan, there, other) }
  } by {
    if is_lined_up(plan.bench, other) { still_lights_no_more(plan, kept, there, other) }
  }
}

proof fn a_hit_is_ideal(
  plan: Plan,
  fullest: Int,
  kept: [Branch],
  mounted: MountedStage,
  rate: Int,
  here: Trial,
  ideal: Int,
  hit: Int,
) {
  require plan.bench.stage() == mounted
    and rate_of_change(plan, kept, mounted) == rate
    and rate != 0
  require try_position(plan, kept, here.position) == here
  require is_ideal(mounted.stage.division, rate, here, ideal)
  require hits_the_target(plan, hit)
  require is_fullest(plan, fullest, kept)

  claim hit == ideal and is_allowed(plan, kept, hit)

  there = plan.branches_at(hit) else return
  prove has_same_paths(plan, kept, there)
  errors_line_up(plan, kept, mounted, rate, here, hit)

  // Each mark changes the error by a division at least, so only one of them can be this near.
  rate_is_small(plan, kept, there, mounted, rate)
  marks_are_apart(mounted.stage.division, hit, ideal)
  step = mounted.stage.division.micrometres
  at_ideal = here.error + (ideal - here.position) * rate
  error = plan.error_of(there) else return
  prove error == at_ideal + (hit - ideal) * rate
  prove 2 * error.abs() < rate.abs() * step
  if hit != ideal { only_one_is_within_half(at_ideal, rate, step, hit - ideal) }
}
