// The terms that the promises in this folder share. A promise says what a module's claims mean, by
// fresh traces, and is never run.
import ../beam { Branch, Visit }
import ../bench { Bench }
import ../paths { LightPath }
import ../plan { Pair, Plan, detected_branch }

pub spec fn is_within_travel(bench: Bench, position: Int) -> Bool {
  bench.stage() is some(mounted) and 0 <= position <= mounted.stage.travel.length
}

// The micrometres from one mark to the next.
pub spec fn division_of(bench: Bench) -> Int { bench.stage()?.stage.division.micrometres else 1 }

pub spec fn is_on_a_mark(bench: Bench, position: Int) -> Bool { position % division_of(bench) == 0 }

pub spec fn lights_both_paths(plan: Plan, branches: [Branch]) -> Bool {
  plan.pair is some(pair)
    and detected_branch(branches, pair.a) is not none
    and detected_branch(branches, pair.b) is not none
}

// Each time that any branch bounced off a mirror, one still does, having come there the same way.
pub spec fn keeps_every_mirror(before: [Branch], after: [Branch]) -> Bool {
  every branch in before {
    every at, visit in branch.beam.route {
      if visit.is_mirror {
        any other in after { begins_alike(branch.beam.route, other.beam.route, at) }
      }
    }
  }
}

pub spec fn begins_alike(a: [Visit], b: [Visit], last: Int) -> Bool {
  last < a.size and last < b.size and every at in 0..=last { a[at] == b[at] }
}

pub spec fn keeps_both_paths(pair: Pair, before: [Branch], after: [Branch]) -> Bool {
  keeps_path(pair.a, before, after) and keeps_path(pair.b, before, after)
}

// It reaches a detector. If it did before, that's the same one, by the same route.
spec fn keeps_path(path: LightPath, before: [Branch], after: [Branch]) -> Bool {
  detected_branch(after, path) is some(now)
    and if detected_branch(before, path) is some(was) {
      now.ending == was.ending and now.beam.route == was.beam.route
    }
}

// Both paths are lit after, and nothing that was lit before has been lost.
pub spec fn is_intact(plan: Plan, before: [Branch], after: [Branch]) -> Bool {
  plan.pair is some(pair)
    and keeps_both_paths(pair, before, after)
    and keeps_every_mirror(before, after)
}

// The stage may go there, and the paths and mirrors of `before` are kept.
pub spec fn is_allowed(plan: Plan, before: [Branch], position: Int) -> Bool {
  plan.branches_at(position) is some(there)
    and is_intact(plan, before, there)
    and plan.error_of(there) is not none
}
