// Judges the solver's answers with the plain tracer, and none of the solver's own checks.
import ../../beam { Visit }
import ../../parts { Part, Stage }
import ../../paths { LightPath }
import ../../plan { Plan }
import ../../rebolting { rebolting_to_reach }
import ../../solver { Proposal, solve }
import ./plain_tracer { PlainBranch, plain_trace }

fn traced_at(plan: Plan, position: Int) -> List<PlainBranch>? {
  plain_trace(try plan.bench.slid_to(position), plan.light.diameter)
}

fn path(branches: [PlainBranch], chosen: LightPath) -> PlainBranch? {
  branches.first_where(it => it.ending is :detected(_) and follows(it.beam.route, chosen))
}

// Ticks off the path's passes and reflections, as the route makes them.
fn follows(route: [Visit], chosen: LightPath) -> Bool {
  :reflects_off(reflections) = chosen else return false
  var made = 0, passes = 0
  for visit in route.filter(it => not it.is_mirror) {
    next = reflections.get(made)
    is_due = next?.splitter == visit.part and next?.passes == passes
    if is_due != (visit.leaving != visit.arriving) { return false }
    if is_due {
      (made, passes) = (made + 1, 0)
    } else if next?.splitter == visit.part {
      passes += 1
    }
  }

  made == reflections.size
}

// Each bounce off a mirror, as the route that leads to it.
fn bounces(branches: [PlainBranch]) -> Set<List<Visit>> {
  var found = Set<List<Visit>>()
  for branch in branches {
    for i, visit in branch.beam.route {
      if visit.is_mirror { found.add(branch.beam.route[..=i]) }
    }
  }

  found
}

// How far the difference is from the target. It's none if a path or a bounce in `kept` is lost.
pub fn plain_error(plan: Plan, kept: [PlainBranch], after: [PlainBranch]) -> Int? {
  pair = try plan.pair
  var error = -plan.target.picometres()
  for (chosen, sign) in [(pair.a, -1), (pair.b, 1)] {
    (was, now) = (try path(kept, chosen), try path(after, chosen))
    if (was.beam.route, was.ending) != (now.beam.route, now.ending) { return none }
    error += sign * now.beam.optical_length(plan.light)
  }

  made = bounces(after)
  for bounce in bounces(kept) {
    if not made.has(bounce) { return none }
  }

  error
}

fn error_at(plan: Plan, kept: [PlainBranch], position: Int) -> Int? {
  plain_error(plan, kept, try traced_at(plan, position))
}

// Both paths are lit after, and every path and bounce of `before` is kept.
fn loses_nothing(plan: Plan, before: [PlainBranch], after: [PlainBranch]) -> Bool {
  plain_error(plan, before + after, after) is not none
}

// The solver may only give up if it has to, and no mark may be better than what it proposes.
// One is better if it lights another mirror and loses nothing, or lights the same and is nearer.
pub fn expect_best_answer(plan: Plan) -> Proposal? {
  stage = plan.bench.stage()?.stage else panic("it has a stage")
  lit = plain_trace(plan.bench, plan.light.diameter)
  var usable = Map<Int, List<PlainBranch>>()
  for position in List.filled_by(stage.travel.length / 500 + 1, i => 500 * i) + [stage.position] {
    there = traced_at(plan, position) else panic("that's within the travel")
    if loses_nothing(plan, lit, there) { usable[position] = there }
  }

  if solve(plan) == :unsolvable(:no_pair) {
    expect usable.is_empty()
    return none
  }

  :proposed(proposal) = solve(plan) else {
    expect solve(plan) == :unsolvable(:no_effect)
    first = usable.values().first() else panic("no reading lights both paths")
    expect Set.of(usable.values().filter_map(there => plain_error(plan, first, there))).size == 1
    return none
  }

  kept = traced_at(plan, proposal.position) else panic("a proposal is within the travel")
  expect loses_nothing(plan, lit, kept)
  var errors = Set<Int>()
  for position, there in usable {
    errors.add(plain_error(plan, kept, there) else continue)

    // It needn't seek out a mirror that's only lit by a beam that has been walked off the holes.
    if position % 12_500 == 0 { expect loses_nothing(plan, there, kept) }
  }

  expect error_at(plan, kept, proposal.position) == proposal.error
  step = stage.division.micrometres
  neighbors = [-step, step].filter_map(by => error_at(plan, kept, proposal.position + by))
  for error in neighbors { errors.add(error) }
  for error in errors { expect error.abs() >= proposal.error.abs() }

  is_at_an_end = proposal.position == 0 or proposal.position == stage.travel.length
  per_mark = proposal.rate.abs() * step

  // At 1 µm, a reading that's out by just half a step may be called either.
  misses =
    2 * proposal.error.abs() > per_mark or (step == 1 and 2 * proposal.error.abs() == per_mark)
  match proposal.verdict {
    :on_target => expect 2 * proposal.error.abs() <= per_mark
    :out_of_travel => expect is_at_an_end and misses
    :loses_beam => expect neighbors.size < 2 and misses
  }

  expect proposal.position % step == 0
  for error in neighbors { expect (error - proposal.error).abs() == per_mark }

  // Someone who slides there isn't asked to slide again.
  bench = plan.bench.slid_to(proposal.position) else panic("a proposal is within the travel")
  expect solve(Plan { ..plan, bench }) is :proposed(again) and again.position == proposal.position
  proposal
}

// Whether the stage would be on target with its base this many holes back, and lose nothing.
fn would_do(plan: Plan, proposal: Proposal, holes: Int) -> Bool {
  mounted = plan.bench.stage() else panic("it has a stage")
  kept = traced_at(plan, proposal.position) else panic("a proposal is within the travel")
  position = proposal.ideal - 25_000 * holes
  if not (0 <= position <= mounted.stage.travel.length) { return false }
  var bench = plan.bench
  hole = mounted.part.hole.moved(mounted.part.facing, -holes)
  part = Part { ..mounted.part, hole, kind: :stage(Stage { ..mounted.stage, position }) }
  bench.put(mounted.name, part) catch _ { return false }
  error = plain_error(plan, kept, plain_trace(bench, plan.light.diameter)) else return false
  2 * error.abs() <= proposal.rate.abs() * mounted.stage.division.micrometres
}

// If the stage can't reach the target from its holes, there's advice just if it could from others.
pub fn expect_advice_if_it_helps(plan: Plan, proposal: Proposal) {
  if proposal.verdict == :on_target { return }
  helps = List.filled_by(61, i => i - 30).any(holes => would_do(plan, proposal, holes))
  expect (rebolting_to_reach(plan, proposal) is not none) == helps
}

// Whether the stage can go to this micrometre, on a mark or not, and lose nothing of `kept`.
pub fn is_plainly_clear(plan: Plan, kept: [PlainBranch], reading: Int) -> Bool {
  bench = plan.bench.with_division(:um1).slid_to(reading) else return false
  plain_error(plan, kept, plain_trace(bench, plan.light.diameter)) is not none
}
