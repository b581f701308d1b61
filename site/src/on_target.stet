// When a reading is on target, for the solver's verdict and for the bolting plan's warning.
import ./marks { Division }
import ./plan { Plan }
import ./solver { Solution }

// A mark is on target if it's no more than half a division from the exact answer. `error` is how
// far B − A is out there, and `rate` is what a micrometre of travel adds to that.
//
// At 1 µm it also has to be the solver's choice, which is the ideal mark, and only if the solver
// proposes it. That rules out two marks which would do at any other division. One ties with the
// ideal mark, and is proposed because that loses a beam. The other is where the stage stands, while
// the solver proposes somewhere else to light a dark mirror.
pub fn is_on_target(error: Int, rate: Int, division: Division, is_solvers_choice: Bool) -> Bool {
  is_within_half_a_division = 2 * error.abs() <= rate.abs() * division.micrometres
  is_within_half_a_division and (division != :um1 or is_solvers_choice)
}

// The same, of the stage's own mark, where B − A is out by this error.
pub fn is_on_target_as_drawn(plan: Plan, solution: Solution, error: Int) -> Bool {
  :proposed(proposal) = solution else return false
  stage = plan.bench.stage()?.stage else return false
  is_solvers_choice = proposal.verdict == :on_target and stage.position == proposal.position
  is_on_target(error, proposal.rate, stage.division, is_solvers_choice)
}

// A micrometre of travel adds 2 µm here, so an error of one division is half a division of travel.
test "a mark is on target up to half a division from the exact answer" {
  (division, sign) = (each(Division.all), each(-1, 1))
  half = sign * 1_000_000 * division.micrometres
  expect is_on_target(half, 2_000_000, division, true)
  expect not is_on_target(half + sign, 2_000_000, division, true)
}

test "only at 1 µm does it also have to be the solver's choice" {
  division = each(Division.all)
  expect is_on_target(0, 2_000_000, division, false) == (division != :um1)
}
