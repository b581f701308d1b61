// The readings to search on the real bench, and whether the stage can get to them all.
import ./beam { Branch }
import ./budget { error_budget }
import ./grid { pitch }
import ./leeway { leeway }
import ./plan { Plan }
import ./promises { is_sound_advice }
import ./solver { Proposal, Rebolting, Solution, error_if_intact, first_rebolting, solve }
import ./tracing { trace_bench }

// Both ends are included. They may be beyond the stage's travel.
pub data Readings { from: Int, to: Int }

// If it's cut by both, the travel cuts off one end and the beam the other.
pub type Coverage = covered | cut_by_travel | cut_by_beam | cut_by_both

// `clear` is the unbroken part of the range, around the proposal, that loses nothing.
pub data Search { range: Readings, clear: Readings, coverage: Coverage }

// It's none unless the solution is on target.
pub fn search_for(plan: Plan, solution: Solution) -> Search? {
  :proposed(proposal) = solution else return none
  if proposal.verdict != :on_target { return none }
  travel = try plan.bench.stage()?.stage.travel.length
  lit = try plan.branches_at(proposal.position)
  spread = (try error_budget(plan, lit)).total.ceil_div(proposal.rate.abs())
  range = Readings { from: proposal.position - spread, to: proposal.position + spread }
  reachable = Readings { from: max(range.from, 0), to: min(range.to, travel) }
  clear = Readings {
    from: last_clear(plan, lit, proposal.position, reachable.from),
    to: last_clear(plan, lit, proposal.position, reachable.to),
  }

  runs_out = range.from < clear.from == 0 or travel == clear.to < range.to
  coverage: Coverage = if clear == reachable {
    if runs_out { :cut_by_travel } else { :covered }
  } else {
    if runs_out { :cut_by_both } else { :cut_by_beam }
  }

  Search { range, clear, coverage }
}

// Goes toward `goal`, and stops short of the first reading that loses a path or a mirror of `lit`.
// It only traces those at which some beam may have lost an optic, which need not be one of them.
fn last_clear(plan: Plan, lit: [Branch], from: Int, goal: Int) -> Int {
  (is_upward, radius) = (from < goal, plan.light.radius())
  sign = if is_upward { 1 } else { -1 }
  var clear = from
  while clear != goal {
    next = clear + sign
    bench = plan.bench.slid_to(next) else panic("the goal is within the travel")
    if error_if_intact(plan, lit, trace_bench(bench, radius)) is none { break }
    clear = next + sign * leeway(bench, radius, is_upward, (goal - next).abs())
  }

  clear
}

// The holes that would cover the range: those nearest mid-travel, and then the fewest.
pub fn rebolting_to_cover(plan: Plan, proposal: Proposal, search: Search) -> Rebolting? {
  claim if result is some(it) {
    is_sound_advice(plan, it) and is_covered(Plan { ..plan, bench: it.bench })
  }

  // The load has to go through the same places from any holes, so they're no help with the beam.
  if search.coverage != :cut_by_travel { return none }
  travel = try plan.bench.stage()?.stage.travel.length
  most = travel / pitch
  var choices = List.filled_by(2 * most + 1, i => i - most)
  choices.retain(holes => search.range.to - travel <= holes * pitch <= search.range.from)
  choices.sort_by(holes => ((proposal.position - holes * pitch - travel / 2).abs(), holes.abs()))
  first_rebolting(plan, proposal, choices, bench => is_covered(Plan { ..plan, bench }))
}

fn is_covered(plan: Plan) -> Bool { search_for(plan, solve(plan))?.coverage == Coverage.covered }
