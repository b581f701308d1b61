// What the solver promises of a proposal.
import ../beam { Branch }
import ../bench { Bench }
import ../plan { Plan, detected_branch }
import ./terms { division_of, is_intact, keeps_both_paths, keeps_every_mirror }

// Both paths are lit in each of these traces, and go the same way.
pub spec fn has_same_paths(plan: Plan, kept: [Branch], there: [Branch]) -> Bool {
  plan.pair is some(pair)
    and detected_branch(kept, pair.a) is not none
    and detected_branch(kept, pair.b) is not none
    and keeps_both_paths(pair, kept, there)
}

// The error at that reading, if both paths go there as they do in `kept`.
pub spec fn error_by_same_paths(plan: Plan, kept: [Branch], position: Int) -> Int? {
  there = try plan.branches_at(position)
  if has_same_paths(plan, kept, there) { plan.error_of(there) } else { none }
}

// What the stage carries is over a hole at this reading, so that every beam runs over holes. Or
// it's halfway between two, and so as far as it can be from the beams that cross there.
pub spec fn is_lined_up(bench: Bench, position: Int) -> Bool {
  bench.stage() is some(mounted) and (position - mounted.stage.travel.length / 2) % 12_500 == 0
}

// No reading that's lined up keeps all that `kept` has, and lights another mirror too.
pub spec fn leaves_no_mirror_dark(plan: Plan, kept: [Branch]) -> Bool {
  every other: Int {
    if is_lined_up(plan.bench, other) { lights_no_more(plan, kept, other) }
  }
}

pub spec fn lights_no_more(plan: Plan, kept: [Branch], position: Int) -> Bool {
  opaque

  there = plan.branches_at(position) else return true
  if is_intact(plan, kept, there) { keeps_every_mirror(there, kept) } else { true }
}

// B − A is out by a division at most for each bounce that the two paths make off the stage. That
// follows from being on target, but is looser, since bounces in the two paths may cancel. Unlike
// the verdict, it doesn't rest on the solver's own rate.
pub spec fn is_within_a_division_per_bounce(plan: Plan, branches: [Branch], error: Int) -> Bool {
  error.abs()
    <= bounces_off_stage(plan, branches) * plan.light.surrounding_index() * division_of(plan.bench)
}

pub spec fn bounces_off_stage(plan: Plan, branches: [Branch]) -> Int {
  name = plan.bench.stage()?.name else return 0
  pair = plan.pair else return 0
  a = detected_branch(branches, pair.a) else return 0
  b = detected_branch(branches, pair.b) else return 0
  a.beam.route.count(visit => visit.part == name) + b.beam.route.count(visit => visit.part == name)
}

// Whether an error, which is in picometres, is less than half of so many micrometres.
pub spec fn is_under_half_of(micrometres: Int, error: Int) -> Bool {
  2 * error.abs() < 1_000_000 * micrometres
}

// B − A is out by less than half a division there. It keeps both paths and every mirror that's lit
// now, and also the mirrors of each reading that's lined up and does the same.
pub spec fn hits_the_target(plan: Plan, position: Int) -> Bool {
  plan.error_of(plan.branches()) is not none
    and plan.branches_at(position) is some(there)
    and is_intact(plan, plan.branches(), there)
    and plan.error_of(there) is some(error)
    and is_under_half_of(division_of(plan.bench), error)
    and every other: Int {
      if is_lined_up(plan.bench, other)
          and plan.branches_at(other) is some(lined_up)
          and is_intact(plan, plan.branches(), lined_up) {
        keeps_every_mirror(lined_up, there)
      }
    }
}
