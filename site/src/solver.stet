// Finds the mark on the stage at which path B is longer than path A by the target.
import ./beam { Branch, Visit }
import ./bench { Bench, MountedStage }
import ./gain { exact_gain, gain, gain_at }
import ./intact {
  error_if_intact, fullest_keeps_both_paths, fullest_reading, intact_twice, is_fullest,
  keeps_its_own_mirrors, keeps_what_is_lit, still_lights_no_more,
}
import ./lengths { detour, detours, ends_over_its_hole, glass_crossed, glass_on, optical_reach }
import ./light { Light, Material }
import ./marks { Division }
import ./on_target { is_on_target }
import ./optics { mount_half_width }
import ./parts { Part, Stage }
import ./plan { Plan, detected_branch, difference_follows_from_the_holes }
import ./promises/of_solver {
  bounces_off_stage, error_by_same_paths, has_same_paths, hits_the_target, is_lined_up,
  is_within_a_division_per_bounce, leaves_no_mirror_dark, lights_no_more,
}
import ./promises/terms {
  division_of, is_allowed, is_intact, is_on_a_mark, is_within_travel, keeps_both_paths,
  keeps_every_mirror,
}
import ./tracing { trace_bench }

part proofs/solver

pub type Obstacle = no_stage | no_pair | no_effect

// on_target.stet says when a proposal is on target. Otherwise it's the nearest that the stage can
// get, and this says why.
pub type Verdict = on_target | out_of_travel | loses_beam

// `error` is the difference there less the target, and `rate` is what each micrometre of travel
// adds to the difference. Both are in picometres. `ideal` is the mark that the stage would go to if
// it could.
pub data Proposal { position: Int, error: Int, verdict: Verdict, ideal: Int, rate: Int }

// The exact answer, to the nearest micrometre. A half goes toward the proposal, so that sliding
// there doesn't change it.
pub fn Proposal.exact_reading(self) -> Int {
  require @rate != 0
  claim 2 * (@error + (result - @position) * @rate).abs() <= @rate.abs()
  claim result == @position or @rate.abs() < 2 * @error.abs()

  @position - steps_past_target(@error, @rate)
}

pub type Solution = proposed(Proposal) | unsolvable(Obstacle)

pub fn solve(plan: Plan) -> Solution {
  claim if result is :proposed(it) { is_within_travel(plan.bench, it.position) }
  claim if result is :proposed(it) { is_on_a_mark(plan.bench, it.position) }
  claim if result is :proposed(it) {
    plan.bench.slid_to(it.position) is some(slid)
      and keeps_every_mirror(plan.branches(), trace_bench(slid, plan.light.radius()))
  }

  // Wherever the stage has been left, a beam that it has taken off a mirror is brought back.
  claim if result is :proposed(it) and plan.branches_at(it.position) is some(there) {
    leaves_no_mirror_dark(plan, there)
  }

  // Nobody is told that a position is closer to the target than a fresh trace would show.
  claim if result is :proposed(it) and plan.bench.slid_to(it.position) is some(slid) {
    plan.pair is some(pair)
      and pair.difference(trace_bench(slid, plan.light.radius()), plan.light) is some(difference)
      and it.error == difference - plan.target.picometres()
  }

  // Paths A and B go by the same routes to the same detectors.
  claim if result is :proposed(it) {
    plan.pair is some(pair)
      and plan.branches_at(it.position) is some(there)
      and keeps_both_paths(pair, plan.branches(), there)
  }

  // The rate is true, so the exact answer is error / rate before the proposal.
  claim if result is :proposed(it) and plan.branches_at(it.position) is some(there) {
    it.rate != 0 and every other: Int {
      if error_by_same_paths(plan, there, other) is some(error) {
        error == it.error + (other - it.position) * it.rate
      }
    }
  }

  // It's on target just if it's no more than half a division from that. At 1 µm, an exact half may
  // not be called so.
  claim if result is :proposed(it) {
    step = division_of(plan.bench)
    beyond_half = 2 * it.error.abs() - it.rate.abs() * step
    if it.verdict == :on_target {
      beyond_half <= 0
    } else {
      beyond_half > 0 or (step, beyond_half) == (1, 0)
    }
  }

  // A slide changes the difference by twice as much at most, for each bounce off the stage.
  claim if result is :proposed(it) and plan.error_of(plan.branches()) is not none {
    it.rate.abs() <= 2 * bounces_off_stage(plan, plan.branches()) * plan.light.surrounding_index()
  }

  // On target, B − A is out by a division at most for each bounce that the paths make off the
  // stage.
  claim if result is :proposed(it) and it.verdict == :on_target {
    plan.branches_at(it.position) is some(there)
      and is_within_a_division_per_bounce(plan, there, it.error)
  }

  // Nobody is asked to slide to the target from a reading that's as near, and lights as much.
  claim if result is :proposed(it)
      and it.verdict == :on_target
      and plan.branches_at(it.position) is some(there)
      and is_intact(plan, there, plan.branches())
      and plan.error_of(plan.branches()) is some(now) {
    plan.bench.stage()?.stage.position == it.position or it.error.abs() < now.abs()
  }

  // Unless it says that the beam would be lost, no mark is nearer the target by the same paths.
  claim if result is :proposed(it)
      and it.verdict != :loses_beam
      and plan.branches_at(it.position) is some(there) {
    every other: Int {
      if error_by_same_paths(plan, there, other) is some(error) { it.error.abs() <= error.abs() }
    }
  }

  // It only gives up for want of a stage, of two lit paths, or of any reading that would matter.
  claim (result == :unsolvable(:no_stage)) == (plan.bench.stage() is none)
  claim if result == :unsolvable(:no_pair) { plan.error_of(plan.branches()) is none }
  claim if result == :unsolvable(:no_pair) {
    every other: Int {
      if is_lined_up(plan.bench, other) { not is_allowed(plan, plan.branches(), other) }
    }
  }

  claim if result == :unsolvable(:no_effect) and plan.error_of(plan.branches()) is some(now) {
    every other: Int {
      if error_by_same_paths(plan, plan.branches(), other) is some(error) { error == now }
    }
  }

  // If some mark's error is less than half a division, and it loses nothing, that's the answer.
  claim if result is :proposed(it) {
    every other: Int {
      if hits_the_target(plan, other) { it.verdict == :on_target and it.position == other }
    }
  }

  mounted = plan.bench.stage() else return :unsolvable(:no_stage)
  stage = mounted.stage
  (fullest, kept) = fullest_reading(plan, stage)
  here = starting_point(plan, stage, fullest, kept) else return :unsolvable(:no_pair)
  proof fullest_keeps_both_paths(plan, fullest, kept)
  rate = rate_of_change(plan, kept, mounted) else return :unsolvable(:no_pair)
  if rate == 0 {
    proof no_rate_means_no_effect(plan, fullest, kept, mounted)
    return :unsolvable(:no_effect)
  }

  // So long as both paths meet the same optics, the difference is a straight line in the position.
  step = stage.division.micrometres
  ideal = here.position - steps_past_target(here.error, rate * step) * step
  reachable = ideal.clamp(0, stage.travel.length)
  clearings = clearing_positions(mounted.part, stage, kept, plan.light.radius())
  best = nearest(plan, kept, here, clearings, reachable, stage.division)
  Trial { position, error } = best
  proof a_trial_keeps_what_is_lit(plan, fullest, kept, best)
  proof rate_is_true(plan, kept, mounted, rate, best)
  proof a_slide_gets_nearer(plan, kept, mounted, rate, here, best)
  proof reachable_is_best(plan, kept, mounted, rate, here, ideal, best)
  prove every other: Int {
    if hits_the_target(plan, other) {
      other == ideal and other == reachable and is_allowed(plan, kept, other)
    }
  } by {
    a_hit_is_ideal(plan, fullest, kept, mounted, rate, here, ideal, other)
  }

  is_solvers_choice = position == ideal
  verdict: Verdict = if is_on_target(error, rate, stage.division, is_solvers_choice) {
    :on_target
  } else if position == reachable {
    :out_of_travel
  } else {
    :loses_beam
  }

  :proposed(Proposal { position, error, verdict, ideal, rate })
}

// A half goes toward zero, so a stage that's at one of two equally good readings stays there.
fn steps_past_target(error: Int, rate: Int) -> Int {
  require rate != 0
  claim 2 * (error - result * rate).abs() <= rate.abs()
  claim result == 0 or rate.abs() < 2 * error.abs()

  size = (error.abs() + (rate.abs() - 1) / 2) / rate.abs()
  if (error < 0) == (rate < 0) { size } else { -size }
}

data Trial { position: Int, error: Int }

// The stage's own reading, if that keeps all that's lit at the fullest one.
fn starting_point(plan: Plan, stage: Stage, fullest: Int, kept: [Branch]) -> Trial? {
  proved require plan.bench.stage()?.stage == stage and is_fullest(plan, fullest, kept)
  claim if result is some(here) {
    try_position(plan, kept, here.position) == here
      and (here.position == stage.position or not is_intact(plan, kept, plan.branches()))
  }

  claim if result is none {
    plan.error_of(plan.branches()) is none and plan.error_of(kept) is none
  }

  proof keeps_its_own_mirrors(kept)
  try_position(plan, kept, stage.position) else try try_position(plan, kept, fullest)
}

// Traces the bench with its stage there. It's none if the stage can't or mustn't go there.
fn try_position(plan: Plan, kept: [Branch], position: Int) -> Trial? {
  Trial { position, error: try error_if_intact(plan, kept, try plan.branches_at(position)) }
}

// What each micrometre of travel adds to the difference. Taking it from the routes means that the
// beam needs no room to move.
fn rate_of_change(plan: Plan, kept: [Branch], mounted: MountedStage) -> Int? {
  pair = try plan.pair
  a = try detected_branch(kept, pair.a)
  b = try detected_branch(kept, pair.b)
  (name, back) = (mounted.name, mounted.backward())
  (gain(b.beam.route, name, back) - gain(a.beam.route, name, back)) * plan.light.surrounding_index()
}

// A beam that runs across the stage is cut off while the load slides through it, and may be clear
// again beyond. These are the last marks on each side at which the load would leave such a beam
// clear.
fn clearing_positions(part: Part, stage: Stage, kept: [Branch], radius: Size) -> Set<Int> {
  center = part.hole.center()
  var positions = Set<Int>()
  for branch in kept {
    for leg in branch.beam.legs {
      to_axis = leg.from.distance_to(center, leg.heading)
      is_across = leg.heading == part.facing.left() or leg.heading == part.facing.right()
      if not is_across or not (0 < to_axis < leg.length) { continue }
      line = leg.from.nearest_hole().center()
      in_the_beam = stage.travel.length / 2 - center.distance_to(line, part.facing)

      // If the stage walks that beam the other way, the two part sooner. At four times the speed,
      // the beam would be off its optics before it had cleared the mount.
      for speed in 1..=3 {
        half_gap = (mount_half_width + radius).ceil_div(speed)
        positions.add(stage.division.round_down(in_the_beam - half_gap))
        positions.add(stage.division.round_up(in_the_beam + half_gap))
      }
    }
  }

  positions
}

// The positions that keep the beam come in stretches. This approaches the goal along the stretch
// that it starts in, and then along any that begins as near.
fn nearest(
  plan: Plan,
  kept: [Branch],
  from: Trial,
  clearings: Set<Int>,
  goal: Int,
  division: Division,
) -> Trial {
  proved require try_position(plan, kept, from.position) == from
  claim try_position(plan, kept, result.position) == result
  claim if is_allowed(plan, kept, goal) { result.position == goal }

  var best = approach(plan, kept, from, goal, division)
  for position in clearings {
    if (position - goal).abs() > (best.position - goal).abs() { continue }
    clear = try_position(plan, kept, position) else continue
    trial = approach(plan, kept, clear, goal, division)
    if trial.error.abs() < best.error.abs() { best = trial }
  }

  best
}

// Goes to `goal`, or else finds by halving a mark on the way where the beam is just kept.
fn approach(plan: Plan, kept: [Branch], from: Trial, goal: Int, division: Division) -> Trial {
  proved require try_position(plan, kept, from.position) == from
  claim try_position(plan, kept, result.position) == result
  claim if is_allowed(plan, kept, goal) { result.position == goal }

  if try_position(plan, kept, goal) is some(there) { return there }
  var reached = from, lost = goal
  while (lost - reached.position).abs() > division.micrometres {
    middle = division.round_down((reached.position + lost) / 2)
    if try_position(plan, kept, middle) is some(trial) { reached = trial } else { lost = middle }
  }

  reached
}
