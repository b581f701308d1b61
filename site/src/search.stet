// The readings to search on the real bench, and whether the stage can get to them all.
import ./beam { Branch }
import ./budget { error_budget }
import ./intact { error_if_intact }
import ./leeway { end_of_optic_leeway }
import ./marks { Division }
import ./plan { Plan }
import ./promises/of_leeway { keeps_every_optic, loses_no_optic }
import ./promises/of_search { is_clear, is_cut_off, is_the_clear_part, just_makes_up }
import ./promises/terms {
  division_of, is_allowed, is_intact, is_on_a_mark, is_within_travel, keeps_every_mirror,
  lights_both_paths,
}
import ./solver { Proposal, Solution }

part proofs/search

// Both ends are marks, and are included. They may be beyond the stage's travel.
pub data Readings { from: Int, to: Int }

// If it's cut by both, the travel cuts off one end and the beam the other.
pub type Coverage = covered | cut_by_travel | cut_by_beam | cut_by_both

// `clear` is the unbroken part of the range, around the proposal, that loses nothing.
pub data Search { range: Readings, clear: Readings, coverage: Coverage }

// It's none unless the solution is on target.
pub fn search_for(plan: Plan, solution: Solution) -> Search? {
  // If it's called covered, no reading in the range is out of travel, or loses a path or a mirror.
  claim if result is some(it) and it.coverage == :covered {
    solution is :proposed(proposal)
      and plan.without_marks().branches_at(proposal.position) is some(kept)
      and every reading in it.range.from..=it.range.to {
        is_clear(plan.without_marks(), kept, reading)
      }
  }

  // The part that's called clear is, and it only ends early if the next mark is cut off.
  claim if result is some(it)
      and solution is :proposed(proposal)
      and plan.without_marks().branches_at(proposal.position) is some(kept) {
    it.range.from <= it.clear.from <= proposal.position <= it.clear.to <= it.range.to
      and is_the_clear_part(plan.without_marks(), kept, it.range, it.clear, division_of(plan.bench))
      and (it.coverage == :covered) == (it.clear == it.range)
  }

  claim if result is some(it) {
    every end in [it.range.from, it.range.to, it.clear.from, it.clear.to] {
      is_on_a_mark(plan.bench, end)
    }
  }

  // Each way, it ends at the first mark that makes up the ± figure at the proposal.
  claim if result is some(it)
      and solution is :proposed(proposal)
      and plan.without_marks().branches_at(proposal.position) is some(kept) {
    error_budget(plan, kept) is some(budget)
      and just_makes_up(budget.total, it.range, proposal, division_of(plan.bench))
  }

  :proposed(proposal) = solution else return none
  if proposal.verdict != :on_target { return none }
  stage = try plan.bench.stage()?.stage
  (travel, division) = (stage.travel.length, stage.division)
  unmarked = plan.without_marks()
  kept = try unmarked.branches_at(proposal.position)
  prove plan.without_marks().branches_at(proposal.position) is some(same) and identical(same, kept)
  range = range_around(proposal, (try error_budget(plan, kept)).total, division)
  reachable = Readings { from: max(range.from, 0), to: min(range.to, travel) }
  proof is_clear_where_it_was_lit(unmarked, kept, proposal.position)
  clear = Readings {
    from: last_clear_mark(unmarked, kept, proposal.position, reachable.from, division),
    to: last_clear_mark(unmarked, kept, proposal.position, reachable.to, division),
  }

  prove not is_allowed(unmarked, kept, -1) and not is_allowed(unmarked, kept, travel + 1)
  prove is_the_clear_part(unmarked, kept, range, clear, division.micrometres)
  prove is_the_clear_part(plan.without_marks(), kept, range, clear, division.micrometres)
  runs_out = range.from < clear.from == 0 or travel == clear.to < range.to
  coverage: Coverage = if clear == reachable {
    if runs_out { :cut_by_travel } else { :covered }
  } else {
    if runs_out { :cut_by_both } else { :cut_by_beam }
  }

  Search { range, clear, coverage }
}

fn range_around(proposal: Proposal, figure: Int, division: Division) -> Readings {
  require figure >= 0 and division.has_mark(proposal.position)
  require 2 * proposal.error.abs() <= proposal.rate.abs() * division.micrometres
  claim division.has_mark(result.from) and division.has_mark(result.to)
  claim result.from <= proposal.position <= result.to
  claim just_makes_up(figure, result, proposal, division.micrometres)

  spread = figure.ceil_div(proposal.rate.abs())
  exact = proposal.exact_reading()
  proof exact_reading_is_near(proposal, division.micrometres)
  proof first_marks_that_reach(division, spread, proposal.rate.abs(), figure)
  Readings { from: division.round_down(exact - spread), to: division.round_up(exact + spread) }
}

// The last mark toward `goal` that the stage gets to without losing anything on the way.
fn last_clear_mark(
  unmarked: Plan,
  kept: [Branch],
  from: Int,
  goal: Int,
  division: Division,
) -> Int {
  proved require division.has_mark(from) and division.has_mark(goal)
  proved require division_of(unmarked.bench) == 1
    and lights_both_paths(unmarked, kept)
    and is_clear(unmarked, kept, from)
    and is_within_travel(unmarked.bench, goal)
  claim division.has_mark(result) and min(from, goal) <= result <= max(from, goal)
  claim every reading in min(from, result)..=max(from, result) { is_clear(unmarked, kept, reading) }
  claim if result < goal {
    is_cut_off(unmarked, kept, result + 1, result + division.micrometres)
  }

  claim if result > goal {
    is_cut_off(unmarked, kept, result - division.micrometres, result - 1)
  }

  last = last_clear(unmarked, kept, from, goal)
  if from < goal { division.round_down(last) } else { division.round_up(last) }
}

// Goes toward `goal`, and stops short of the first reading that loses a path or a mirror of `kept`.
// It only traces those at which some beam may have lost an optic, which need not be one of them.
fn last_clear(plan: Plan, kept: [Branch], from: Int, goal: Int) -> Int {
  proved require division_of(plan.bench) == 1
    and lights_both_paths(plan, kept)
    and is_clear(plan, kept, from)
    and is_within_travel(plan.bench, goal)
  claim min(from, goal) <= result <= max(from, goal)
  claim every reading in min(from, result)..=max(from, result) { is_clear(plan, kept, reading) }
  claim result == goal
    or not is_allowed(plan, kept, if from < goal { result + 1 } else { result - 1 })

  var clear = from
  while clear != goal {
    invariant min(from, goal) <= clear <= max(from, goal)
    invariant every reading in min(from, clear)..=max(from, clear) { is_clear(plan, kept, reading) }

    next = if from < goal { clear + 1 } else { clear - 1 }
    there = plan.branches_at(next) else panic("the goal is within the travel")
    if error_if_intact(plan, kept, there) is none { break }
    clear = end_of_optic_leeway(plan, next, goal)
    proof what_is_intact_is_clear(plan, kept, there, next)
    prove every reading in min(next, clear)..=max(next, clear) {
      is_clear(plan, kept, reading)
    } by {
      if reading != next { stays_clear(plan, kept, next, reading) }
    }
  }

  clear
}
