// The terms that the promises in this folder share. A promise says what a module's claims mean, by
// fresh traces, and is never run. `kept` and `there` are as in intact.stet.
import ../beam { Branch, Visit }
import ../bench { Bench }
import ../paths { LightPath }
import ../plan { Pair, Plan, detected_branch }

pub spec fn is_within_travel(bench: Bench, position: Int) -> Bool {
  bench.stage() is some(mounted) and 0 <= position <= mounted.stage.travel.length
}

// The micrometres from one mark to the next.
pub spec fn division_of(bench: Bench) -> Int { bench.stage()?.stage.division.micrometres else 1 }

pub spec fn is_on_a_mark(bench: Bench, position: Int) -> Bool { position % division_of(bench) == 0 }

pub spec fn lights_both_paths(plan: Plan, branches: [Branch]) -> Bool {
  plan.pair is some(pair)
    and detected_branch(branches, pair.a) is not none
    and detected_branch(branches, pair.b) is not none
}

// For each bounce off a mirror in `kept`, some branch there makes it too, having come the same way.
pub spec fn keeps_every_mirror(kept: [Branch], there: [Branch]) -> Bool {
  every branch in kept {
    every at, visit in branch.beam.route {
      if visit.is_mirror {
        any other in there { begins_alike(branch.beam.route, other.beam.route, at) }
      }
    }
  }
}

pub spec fn begins_alike(a: [Visit], b: [Visit], last: Int) -> Bool {
  last < a.size and last < b.size and every at in 0..=last { a[at] == b[at] }
}

pub spec fn keeps_both_paths(pair: Pair, kept: [Branch], there: [Branch]) -> Bool {
  keeps_path(pair.a, kept, there) and keeps_path(pair.b, kept, there)
}

// It reaches a detector. If it does in `kept`, that's the same one, by the same route.
spec fn keeps_path(path: LightPath, kept: [Branch], there: [Branch]) -> Bool {
  detected_branch(there, path) is some(now)
    and if detected_branch(kept, path) is some(was) {
      now.ending == was.ending and now.beam.route == was.beam.route
    }
}

// Both paths are lit there, and nothing that's lit in `kept` has been lost.
pub spec fn is_intact(plan: Plan, kept: [Branch], there: [Branch]) -> Bool {
  plan.pair is some(pair)
    and keeps_both_paths(pair, kept, there)
    and keeps_every_mirror(kept, there)
}

// The stage may go to this reading, and the trace there is intact.
pub spec fn is_allowed(plan: Plan, kept: [Branch], position: Int) -> Bool {
  plan.branches_at(position) is some(there)
    and is_intact(plan, kept, there)
    and plan.error_of(there) is not none
}
