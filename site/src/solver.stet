// Finds the stage position at which path B is longer than path A by the target.
import ./beam { Branch, Visit }
import ./bench { Bench }
import ./grid { Heading, pitch }
import ./parts { Part, Stage }
import ./plan { Pair, Plan, detected_branch }
import ./tracing { trace_bench }
import ./units { divide_to_nearest }

pub type Obstacle = no_stage | no_pair | no_effect

// Unless it's on target, a proposal is the nearest that the stage can get, and this says why.
pub type Verdict = on_target | out_of_travel | loses_beam

// `error` is the difference there less the target, and `rate` is what each micrometre of travel
// adds to the difference. Both are in picometres. `ideal` is where the stage would go if it could.
pub data Proposal { position: Int, error: Int, verdict: Verdict, ideal: Int, rate: Int }

pub type Solution = proposed(Proposal) | unsolvable(Obstacle)

pub fn solve(plan: Plan) -> Solution {
  claim if result is :proposed(it) { is_within_travel(plan.bench, it.position) }
  claim if result is :proposed(it) {
    plan.bench.slid_to(it.position) is some(slid)
      and keeps_every_mirror(plan.branches(), trace_bench(slid, plan.light.radius()))
  }

  // Nobody is told that a position is closer to the target than a fresh trace would show.
  claim if result is :proposed(it) and plan.bench.slid_to(it.position) is some(slid) {
    plan.pair is some(pair)
      and pair.difference(trace_bench(slid, plan.light.radius()), plan.light) is some(difference)
      and it.error == difference - plan.target.picometres()
  }

  stage = plan.bench.stage()?.stage else return :unsolvable(:no_stage)
  (before, here) = starting_point(plan, stage) else return :unsolvable(:no_pair)
  rate = measure_rate(plan, before, here)
  if rate == 0 { return :unsolvable(:no_effect) }

  // So long as both paths meet the same optics, the difference is a straight line in the position.
  ideal = here.position - divide_to_nearest(here.error, rate)
  reachable = ideal.clamp(0, stage.travel.length)
  Trial { position, error } = approach(plan, before, here, reachable)
  verdict: Verdict = if position == ideal {
    :on_target
  } else if position == reachable {
    :out_of_travel
  } else {
    :loses_beam
  }

  :proposed(Proposal { position, error, verdict, ideal, rate })
}

spec fn is_within_travel(bench: Bench, position: Int) -> Bool {
  bench.stage() is some(mounted) and 0 <= position <= mounted.stage.travel.length
}

// Each time that any branch bounced off a mirror, one still does, having come there the same way.
spec fn keeps_every_mirror(before: [Branch], after: [Branch]) -> Bool {
  every branch in before {
    every at, visit in branch.beam.route {
      if visit.is_mirror {
        any other in after { begins_alike(branch.beam.route, other.beam.route, at) }
      }
    }
  }
}

spec fn begins_alike(a: [Visit], b: [Visit], last: Int) -> Bool {
  last < a.size and last < b.size and every at in 0..=last { a[at] == b[at] }
}

data Trial { position: Int, error: Int }

// Gives the branches whose mirrors have to be kept, and a position that keeps them. The stage may
// already have walked a beam off a mirror, so if it can, this also keeps those that are lit at
// mid-travel, where every beam runs over the holes.
fn starting_point(plan: Plan, stage: Stage) -> (List<Branch>, Trial)? {
  claim if result is some((kept, here)) {
    try_position(plan, kept, here.position) == here
      and every branch in plan.branches() { kept.has(branch) }
  }

  middle = stage.travel.length / 2
  both = plan.branches() + trace_bench(try plan.bench.slid_to(middle), plan.light.radius())
  if try_position(plan, both, stage.position) is some(here) { return (both, here) }
  if try_position(plan, both, middle) is some(here) { return (both, here) }
  (plan.branches(), try try_position(plan, plan.branches(), stage.position))
}

// Traces the bench with its stage there. It's none if the stage can't or mustn't go there.
fn try_position(plan: Plan, before: [Branch], position: Int) -> Trial? {
  slid = try plan.bench.slid_to(position)
  Trial { position, error: try error_if_intact(plan, before, slid) }
}

fn error_if_intact(plan: Plan, before: [Branch], changed: Bench) -> Int? {
  claim if result is not none {
    keeps_every_mirror(before, trace_bench(changed, plan.light.radius()))
  }

  pair = try plan.pair
  after = trace_bench(changed, plan.light.radius())
  if not is_same_path(before, after, pair.a) or not is_same_path(before, after, pair.b) {
    return none
  }

  if not before.all(branch => still_meets_its_mirrors(branch.beam.route, after)) { return none }
  (try pair.difference(after, plan.light)) - plan.target.picometres()
}

fn is_same_path(before: [Branch], after: [Branch], forks: Str) -> Bool {
  was = detected_branch(before, forks) else return false
  now = detected_branch(after, forks) else return false
  was.ending == now.ending and was.beam.route == now.beam.route
}

fn still_meets_its_mirrors(route: [Visit], after: [Branch]) -> Bool {
  last = route.find_last_where(visit => visit.is_mirror) else return true
  after.any(other => last < other.beam.route.size and other.beam.route[..=last] == route[..=last])
}

// One micrometre either way is enough, since lengths are exact.
fn measure_rate(plan: Plan, before: [Branch], here: Trial) -> Int {
  if try_position(plan, before, here.position + 1) is some(next) { return next.error - here.error }
  if try_position(plan, before, here.position - 1) is some(next) { return here.error - next.error }
  0
}

// Goes to `goal`, or else finds by halving the last position on the way that keeps the beam.
fn approach(plan: Plan, before: [Branch], from: Trial, goal: Int) -> Trial {
  proved require try_position(plan, before, from.position) == from
  claim try_position(plan, before, result.position) == result

  if try_position(plan, before, goal) is some(there) { return there }
  var kept = from, lost = goal
  while (lost - kept.position).abs() > 1 {
    middle = (kept.position + lost) / 2
    if try_position(plan, before, middle) is some(trial) { kept = trial } else { lost = middle }
  }

  kept
}

// The bench with its stage bolted some holes further along, and set on target there.
pub data Rebolting { holes: Int, toward: Heading, bench: Bench }

// For a target that's out of travel, this looks for the holes that bring it nearest to mid-travel.
pub fn suggest_rebolting(plan: Plan, proposal: Proposal) -> Rebolting? {
  claim if result is some(it) {
    keeps_every_mirror(plan.branches(), trace_bench(it.bench, plan.light.radius()))
  }

  mounted = try plan.bench.stage()
  backward = mounted.part.facing.opposite()
  centered = divide_to_nearest(proposal.ideal - mounted.stage.travel.length / 2, pitch)
  for extra in [0, -1, 1, -2, 2] {
    holes = centered + extra
    var moved = plan
    part = Part { ..mounted.part, hole: mounted.part.hole.moved(backward, holes) }
    moved.bench.put(mounted.name, part) catch _ { continue }
    :proposed(there) = solve(moved) else continue
    bench = moved.bench.slid_to(there.position) else continue
    if there.verdict == :on_target and error_if_intact(plan, plan.branches(), bench) is not none {
      toward = if holes < 0 { backward.opposite() } else { backward }
      return Rebolting { holes: holes.abs(), toward, bench }
    }
  }

  none
}
