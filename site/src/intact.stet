// What has to stay lit when the stage moves. The solver, the search and the advice to rebolt each
// take one trace as their standard, and call its branches `kept`. Another trace, `there`, is intact
// if both paths reach a detector in it, and it has lost no path or mirror that's lit in `kept`.
import ./beam { Branch, Visit }
import ./grid { pitch }
import ./parts { Stage }
import ./paths { LightPath }
import ./plan { Plan, detected_branch }
import ./promises/of_solver { is_lined_up, leaves_no_mirror_dark, lights_no_more }
import ./promises/terms {
  begins_alike, is_allowed, is_intact, keeps_every_mirror, lights_both_paths,
}

part proofs/intact

// B − A there less the target, or none if that trace isn't intact.
pub fn error_if_intact(plan: Plan, kept: [Branch], there: [Branch]) -> Int? {
  claim result == if is_intact(plan, kept, there) { plan.error_of(there) } else { none }
  claim (result is not none) == is_intact(plan, kept, there)

  pair = try plan.pair
  if not still_reaches_its_detector(kept, there, pair.a)
      or not still_reaches_its_detector(kept, there, pair.b) {
    return none
  }

  if not kept.all(branch => still_meets_its_mirrors(branch.beam.route, there)) { return none }
  plan.error_of(there)
}

// A path that was lost may come back by any route.
fn still_reaches_its_detector(kept: [Branch], there: [Branch], path: LightPath) -> Bool {
  now = detected_branch(there, path) else return false
  was = detected_branch(kept, path) else return true
  was.ending == now.ending and was.beam.route == now.beam.route
}

fn still_meets_its_mirrors(route: [Visit], there: [Branch]) -> Bool {
  claim result == every at, visit in route {
    if visit.is_mirror {
      any other in there { begins_alike(route, other.beam.route, at) }
    }
  }

  last = route.find_last_where(visit => visit.is_mirror) else return true
  there.any(other => last < other.beam.route.size and other.beam.route[..=last] == route[..=last])
}

// The stage may already have taken a beam off a mirror, or lost a path. So this tries the readings
// that are lined up with the holes, and moves on to each that loses nothing. It gives the last,
// with its branches, whose paths and mirrors are the ones to keep.
pub fn fullest_reading(plan: Plan, stage: Stage) -> (Int, List<Branch>) {
  proved require plan.bench.stage()?.stage == stage
  claim is_fullest(plan, result.0, result.1)
  claim plan.error_of(result.1) is not none or every other: Int {
    if is_lined_up(plan.bench, other) { not is_allowed(plan, plan.branches(), other) }
  }

  var fullest = stage.position, kept = plan.branches()
  readings = lined_up_readings(stage)
  for i, position in readings {
    invariant plan.branches_at(fullest) == kept
    invariant fullest == stage.position
      or (is_lined_up(plan.bench, fullest) and is_intact(plan, plan.branches(), kept))
    invariant every other in readings[..i] { lights_no_more(plan, kept, other) }
    invariant plan.error_of(kept) is not none
      or (fullest == stage.position
        and every other in readings[..i] { not is_allowed(plan, plan.branches(), other) })

    there = plan.branches_at(position) else continue
    if error_if_intact(plan, kept, there) is none {
      prove lights_no_more(plan, kept, position)
      continue
    }

    proof intact_twice(plan, plan.branches(), kept, there)
    proof keeps_its_own_mirrors(there)
    prove lights_no_more(plan, there, position)
    prove every other in readings[..i] { lights_no_more(plan, there, other) } by {
      still_lights_no_more(plan, kept, there, other)
    }

    (fullest, kept) = (position, there)
  }

  (fullest, kept)
}

// The holes come first, from mid-travel outward, and then the places halfway between them. Some may
// be beyond the travel.
fn lined_up_readings(stage: Stage) -> List<Int> {
  claim every other in 0..=stage.travel.length {
    if (other - stage.travel.length / 2) % 12_500 == 0 { result.has(other) }
  }

  [0, -2, 2, -4, 4, -1, 1, -3, 3].map(halves => stage.travel.length / 2 + halves * (pitch / 2))
}
