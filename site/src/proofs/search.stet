// Lemmas for the search range's claims.
part of search

proof fn exact_reading_is_near(proposal: Proposal, step: Int) {
  require proposal.rate != 0
    and step >= 1
    and 2 * proposal.error.abs() <= proposal.rate.abs() * step

  claim (proposal.exact_reading() - proposal.position).abs() < step
}

proof fn first_marks_that_reach(division: Division, spread: Int, rate: Int, total: Int) {
  require 0 <= spread * rate - total < rate

  claim every end: Int {
    if spread <= end < spread + division.micrometres {
      0 <= end * rate - total < division.micrometres * rate
    }
  }
}

proof fn is_clear_where_it_was_lit(plan: Plan, kept: [Branch], reading: Int) {
  require plan.branches_at(reading) is some(there) and there == kept
  require lights_both_paths(plan, kept)

  claim is_clear(plan, kept, reading)
}

proof fn what_is_intact_is_clear(plan: Plan, kept: [Branch], there: [Branch], reading: Int) {
  require plan.branches_at(reading) is some(traced) and traced == there
  require lights_both_paths(plan, kept) and is_intact(plan, kept, there)

  claim is_clear(plan, kept, reading)
}

proof fn mirrors_are_optics(kept: [Branch], near: [Branch], far: [Branch]) {
  require keeps_every_mirror(kept, near) and keeps_every_optic(near, far)

  claim keeps_every_mirror(kept, far)
}

proof fn stays_clear(plan: Plan, kept: [Branch], near: Int, far: Int) {
  require is_clear(plan, kept, near) and is_within_travel(plan.bench, far)
  require plan.branches_at(near) is not none and loses_no_optic(plan, near, far)

  claim is_clear(plan, kept, far)

  here = plan.branches_at(near) else return
  there = plan.branches_at(far) else return
  mirrors_are_optics(kept, here, there)
}
