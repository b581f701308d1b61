// Lemmas about the branches to keep, which the solver and the advice to rebolt use too.
part of intact

// These are the branches now, or at a lined-up reading that loses nothing. They leave nothing dark.
pub spec fn is_fullest(plan: Plan, reading: Int, kept: [Branch]) -> Bool {
  opaque

  plan.branches_at(reading) is some(there)
    and identical(there[..], kept)
    and leaves_no_mirror_dark(plan, kept)
    and (reading == plan.bench.stage()?.stage.position
      or (is_lined_up(plan.bench, reading) and is_intact(plan, plan.branches(), kept)))
}

// If both paths are lit now, they are at the fullest reading too.
pub proof fn fullest_keeps_both_paths(plan: Plan, fullest: Int, kept: [Branch]) {
  require is_fullest(plan, fullest, kept)

  claim if plan.error_of(plan.branches()) is not none { lights_both_paths(plan, kept) }
}

pub proof fn keeps_its_own_mirrors(branches: [Branch]) {
  claim keeps_every_mirror(branches, branches)
}

pub proof fn intact_twice(plan: Plan, first: [Branch], second: [Branch], third: [Branch]) {
  claim if is_intact(plan, first, second) and is_intact(plan, second, third) {
    is_intact(plan, first, third)
  }
}

pub proof fn still_lights_no_more(plan: Plan, kept: [Branch], fuller: [Branch], other: Int) {
  require is_intact(plan, kept, fuller) and lights_no_more(plan, kept, other)

  claim lights_no_more(plan, fuller, other)
}

pub proof fn keeps_what_is_lit(plan: Plan, fullest: Int, kept: [Branch], there: [Branch]) {
  require is_fullest(plan, fullest, kept) and is_intact(plan, kept, there)

  claim is_intact(plan, plan.branches(), there)

  intact_twice(plan, plan.branches(), kept, there)
}
