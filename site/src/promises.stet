// What the solver promises, in terms of fresh traces. These are for its claims, and are never run.
import ./beam { Branch, Visit }
import ./bench { Bench }
import ./exits { Exit, exit_of }
import ./parts { Part }
import ./paths { LightPath }
import ./plan { Pair, Plan, detected_branch }
import ./search { Readings }
import ./solver { Proposal, Rebolting }
import ./tracing { trace_bench }

pub spec fn is_within_travel(bench: Bench, position: Int) -> Bool {
  bench.stage() is some(mounted) and 0 <= position <= mounted.stage.travel.length
}

// The micrometres from one mark to the next.
pub spec fn division_of(bench: Bench) -> Int { bench.stage()?.stage.division.micrometres else 1 }

pub spec fn is_on_a_mark(bench: Bench, position: Int) -> Bool { position % division_of(bench) == 0 }

// Each time that any branch bounced off a mirror, one still does, having come there the same way.
pub spec fn keeps_every_mirror(before: [Branch], after: [Branch]) -> Bool {
  every branch in before {
    every at, visit in branch.beam.route {
      if visit.is_mirror {
        any other in after { begins_alike(branch.beam.route, other.beam.route, at) }
      }
    }
  }
}

pub spec fn begins_alike(a: [Visit], b: [Visit], last: Int) -> Bool {
  last < a.size and last < b.size and every at in 0..=last { a[at] == b[at] }
}

pub spec fn loses_no_optic(plan: Plan, from: Int, to: Int) -> Bool {
  if plan.branches_at(from) is some(before) and plan.branches_at(to) is some(after) {
    keeps_every_optic(before, after)
  }
}

// Each branch gets as far as it did by the same route, and to its detector if it had one.
pub spec fn keeps_every_optic(before: [Branch], after: [Branch]) -> Bool {
  every branch in before {
    any other in after { is_kept_by(branch, other) }
  }
}

pub spec fn is_kept_by(branch: Branch, other: Branch) -> Bool {
  if branch.is_detected() {
    other.beam.route == branch.beam.route and other.ending == branch.ending
  } else {
    branch.beam.route.is_prefix_of(other.beam.route)
  }
}

pub spec fn adds_no_exit(plan: Plan, from: Int, to: Int) -> Bool {
  if plan.branches_at(from) is some(before) and plan.branches_at(to) is some(after) {
    has_no_other_exit(before, after)
  }
}

pub spec fn has_no_other_exit(before: [Branch], after: [Branch]) -> Bool {
  every branch in after {
    branch.ending != :escaped or any other in before { exit_of(other) == exit_of(branch) }
  }
}

// The reading is within the travel, and a beam leaves the table at this place there.
pub spec fn leaves_by(plan: Plan, reading: Int, exit: Exit) -> Bool {
  plan.branches_at(reading) is some(there) and any branch in there { exit_of(branch) == exit }
}

// No beam leaves the table anywhere else, at any of these readings that's within the travel.
pub spec fn has_every_exit(plan: Plan, from: Int, to: Int, exits: Set<Exit>) -> Bool {
  every reading in from..=to {
    if plan.branches_at(reading) is some(there) {
      every branch in there {
        if exit_of(branch) is some(exit) { exits.has(exit) }
      }
    }
  }
}

pub spec fn keeps_both_paths(pair: Pair, before: [Branch], after: [Branch]) -> Bool {
  keeps_path(pair.a, before, after) and keeps_path(pair.b, before, after)
}

// It reaches a detector. If it did before, that's the same one, by the same route.
spec fn keeps_path(path: LightPath, before: [Branch], after: [Branch]) -> Bool {
  detected_branch(after, path) is some(now)
    and if detected_branch(before, path) is some(was) {
      now.ending == was.ending and now.beam.route == was.beam.route
    }
}

// Both paths are lit before and after, and go the same way.
pub spec fn has_same_paths(plan: Plan, before: [Branch], after: [Branch]) -> Bool {
  plan.pair is some(pair)
    and detected_branch(before, pair.a) is not none
    and detected_branch(before, pair.b) is not none
    and keeps_both_paths(pair, before, after)
}

// Both paths are lit after, and nothing that was lit before has been lost.
pub spec fn is_intact(plan: Plan, before: [Branch], after: [Branch]) -> Bool {
  plan.pair is some(pair)
    and keeps_both_paths(pair, before, after)
    and keeps_every_mirror(before, after)
}

// What the stage carries is over a hole at this reading, so that every beam runs over holes. Or
// it's halfway between two, and so as far as it can be from the beams that cross there.
pub spec fn is_lined_up(bench: Bench, position: Int) -> Bool {
  bench.stage() is some(mounted) and (position - mounted.stage.travel.length / 2) % 12_500 == 0
}

// No reading that's lined up keeps all that these branches have, and lights another mirror too.
pub spec fn leaves_no_mirror_dark(plan: Plan, branches: [Branch]) -> Bool {
  every other: Int {
    if is_lined_up(plan.bench, other) { lights_no_more(plan, branches, other) }
  }
}

pub spec fn lights_no_more(plan: Plan, branches: [Branch], position: Int) -> Bool {
  opaque

  there = plan.branches_at(position) else return true
  if is_intact(plan, branches, there) { keeps_every_mirror(there, branches) } else { true }
}

// It's out by a division at most for each bounce that the two paths make off the stage.
pub spec fn is_on_target(plan: Plan, branches: [Branch], error: Int) -> Bool {
  error.abs()
    <= bounces_off_stage(plan, branches) * plan.light.surrounding_index() * division_of(plan.bench)
}

pub spec fn bounces_off_stage(plan: Plan, branches: [Branch]) -> Int {
  name = plan.bench.stage()?.name else return 0
  pair = plan.pair else return 0
  a = detected_branch(branches, pair.a) else return 0
  b = detected_branch(branches, pair.b) else return 0
  a.beam.route.count(visit => visit.part == name) + b.beam.route.count(visit => visit.part == name)
}

// It keeps both paths and every mirror that's lit now. It also keeps the mirrors of each reading
// that's lined up and does the same.
pub spec fn hits_the_target(plan: Plan, position: Int) -> Bool {
  plan.error_of(plan.branches()) is not none
    and plan.branches_at(position) is some(there)
    and is_intact(plan, plan.branches(), there)
    and plan.error_of(there) is some(error)
    and error.abs() < 500_000 * division_of(plan.bench)
    and every other: Int {
      if is_lined_up(plan.bench, other)
          and plan.branches_at(other) is some(lit)
          and is_intact(plan, plan.branches(), lit) {
        keeps_every_mirror(lit, there)
      }
    }
}

// The stage may go there, and the paths and mirrors of `before` are kept.
pub spec fn is_allowed(plan: Plan, before: [Branch], position: Int) -> Bool {
  plan.branches_at(position) is some(there)
    and is_intact(plan, before, there)
    and plan.error_of(there) is not none
}

// The error at that reading, if both paths go there as they do in `branches`.
pub spec fn error_by_same_paths(plan: Plan, branches: [Branch], position: Int) -> Int? {
  there = try plan.branches_at(position)
  if has_same_paths(plan, branches, there) { plan.error_of(there) } else { none }
}

// The reading is within the travel. A and B go there as they do in `lit`, by the same routes to the
// same detectors, and every mirror of `lit` is kept.
pub spec fn is_clear(plan: Plan, lit: [Branch], reading: Int) -> Bool {
  is_within_travel(plan.bench, reading)
    and plan.pair is some(pair)
    and if plan.branches_at(reading) is some(there) {
      keeps_every_mirror(lit, there)
        and has_its_route(pair.a, lit, there)
        and has_its_route(pair.b, lit, there)
    }
}

// One of these readings is out of travel, or loses a path or a mirror of `lit`.
pub spec fn is_cut_off(plan: Plan, lit: [Branch], from: Int, to: Int) -> Bool {
  any reading in from..=to { not is_allowed(plan, lit, reading) }
}

// All of it is clear. Where it ends short of the range, the way to the next mark isn't.
pub spec fn is_the_clear_part(
  plan: Plan,
  lit: [Branch],
  range: Readings,
  clear: Readings,
  step: Int,
) -> Bool {
  (every reading in clear.from..=clear.to { is_clear(plan, lit, reading) })
    and (clear.from == range.from or is_cut_off(plan, lit, clear.from - step, clear.from - 1))
    and (clear.to == range.to or is_cut_off(plan, lit, clear.to + 1, clear.to + step))
}

// The slide from the exact answer to either end makes up the figure, and a step less wouldn't.
pub spec fn just_makes_up(figure: Int, range: Readings, proposal: Proposal, step: Int) -> Bool {
  (exact, rate) = (proposal.exact_reading(), proposal.rate.abs())
  0 <= (exact - range.from) * rate - figure < step * rate
    and 0 <= (range.to - exact) * rate - figure < step * rate
}

pub spec fn lights_both_paths(plan: Plan, branches: [Branch]) -> Bool {
  plan.pair is some(pair)
    and detected_branch(branches, pair.a) is not none
    and detected_branch(branches, pair.b) is not none
}

spec fn has_its_route(path: LightPath, lit: [Branch], there: [Branch]) -> Bool {
  detected_branch(lit, path) is some(was) and any now in there {
    now.beam.route == was.beam.route and now.ending == was.ending
  }
}

// It moves only the stage, keeps the routes and mirrors that are lit now, and is on target.
pub spec fn is_sound_advice(plan: Plan, advice: Rebolting) -> Bool {
  there = trace_bench(advice.bench, plan.light.radius())
  moves_only_the_stage(plan.bench, advice)
    and is_intact(plan, plan.branches(), there)
    and plan.error_of(there) is some(error)
    and is_on_target(plan, there, error)
}

// The stage goes along its own line by the holes that the advice names, and gets a new reading.
pub spec fn moves_only_the_stage(bench: Bench, advice: Rebolting) -> Bool {
  was = bench.stage() else return false
  now = advice.bench.parts.get(was.name) else return false
  :stage(stage) = now.kind else return false
  advice.holes >= 0
    and (advice.toward == was.part.facing or advice.toward == was.part.facing.opposite())
    and now
      == Part { ..was.part, kind: now.kind, hole: was.part.hole.moved(advice.toward, advice.holes) }
    and (stage.load, stage.travel, stage.division)
      == (was.stage.load, was.stage.travel, was.stage.division)
    and every other: Text {
      other == was.name or advice.bench.parts.get(other) == bench.parts.get(other)
    }
}
