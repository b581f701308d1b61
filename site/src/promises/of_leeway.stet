// What the leeway promises of the readings that it skips.
import ../beam { Branch }
import ../exits { exit_of }
import ../plan { Plan }

pub spec fn loses_no_optic(plan: Plan, from: Int, to: Int) -> Bool {
  if plan.branches_at(from) is some(before) and plan.branches_at(to) is some(after) {
    keeps_every_optic(before, after)
  }
}

// Each branch gets as far as it did by the same route, and to its detector if it had one.
pub spec fn keeps_every_optic(before: [Branch], after: [Branch]) -> Bool {
  every branch in before {
    any other in after { is_kept_by(branch, other) }
  }
}

pub spec fn is_kept_by(branch: Branch, other: Branch) -> Bool {
  if branch.is_detected() {
    other.beam.route == branch.beam.route and other.ending == branch.ending
  } else {
    branch.beam.route.is_prefix_of(other.beam.route)
  }
}

pub spec fn adds_no_exit(plan: Plan, from: Int, to: Int) -> Bool {
  if plan.branches_at(from) is some(before) and plan.branches_at(to) is some(after) {
    has_no_other_exit(before, after)
  }
}

pub spec fn has_no_other_exit(before: [Branch], after: [Branch]) -> Bool {
  every branch in after {
    branch.ending != :escaped or any other in before { exit_of(other) == exit_of(branch) }
  }
}
