// The search range and the part of it that's clear, held against the plain tracer.
import ./examples { Example }
import ./grid { Heading }
import ./light { Diameter }
import ./marks { Division }
import ./parts { Part, Stage }
import ./rebolting { rebolting_to_reach }
import ./sketch { hole }
import ./solver { solve }
import ./tests/helpers/bench_growth { Growth }
import ./tests/helpers/plain_solver { is_plainly_clear }
import ./tests/helpers/plain_tracer { plain_trace }
import ./tests/helpers/sample_plans { aimed, crossed_delay_line, crowded_plan, grown_plan }
import ./tolerances { Tolerance, Tolerances }
import ./units { Target, Thousandths }

// The range, the part that's clear, and why.
fn summary(plan: Plan) -> Text {
  Search { range, clear, coverage } = search_for(plan, solve(plan)) else return "none"
  "{range.from} {range.to}, {clear.from} {clear.to}, {coverage.name}"
}

expect summary(Example.delay_line.plan()) == "55428 62476, 55428 62476, covered"
expect summary(aimed(:michelson, 328)) == "47400 51506, 47400 50000, cut_by_travel"
expect summary(aimed(:michelson, 230)) == "-1587 2519, 0 2519, cut_by_travel"
expect summary(aimed(:walk_off, 0)) == "20000 30000, 21500 28500, cut_by_beam"
expect summary(each(Example.walk_off, Example.cavity, Example.blank).plan()) == "none"
expect summary(aimed(:michelson, 400)) == "none"

test "a range that just reaches the end of the travel is covered" {
  plan = aimed(:michelson, 329.094)
  expect summary(Plan { ..plan, tolerances: Tolerances { placing: 0, glass: 0 } })
    == "50000 50000, 50000 50000, covered"
  expect summary(Plan { ..plan, tolerances: Tolerances { placing: 0, glass: 1 } })
    == "49999 50001, 49999 50000, cut_by_travel"
}

test "each end of the range goes out to a mark, and each end of the clear part goes in to one" {
  expect summary(aimed(:michelson, 230).with_division(:um100))
    == "-1600 2600, 0 2600, cut_by_travel"
  var plan = aimed(:walk_off, 0.001).with_division(:um100)
  plan.light.diameter = 2860
  expect summary(plan) == "20000 30100, 21500 28500, cut_by_beam"
}

// The beam slips off beyond 28.570 mm, and the range ends at 28.510 mm.
test "a range isn't covered if the mark that it goes out to loses the beam" {
  var plan = Plan { ..aimed(:walk_off, 3.5), tolerances: Tolerances { placing: 1, glass: 0 } }
  plan.light.diameter = 2860
  expect summary(plan.with_division(:um50)) == "28450 28550, 28450 28550, covered"
  expect summary(plan.with_division(:um100)) == "28400 28600, 28400 28500, cut_by_beam"
}

// The exact answer is 31.1735 mm.
test "sliding to the proposal doesn't change a range that's measured from half a micrometre" {
  var plan = Plan { ..aimed(:michelson, 312.347), tolerances: Tolerances { placing: 0, glass: 0 } }
  plan.bench.remove("GL1")
  plan.light.surroundings = :vacuum
  plan.bench = plan.bench.slid_to(each(0, 31_174, 50_000)) else panic("it has a stage")
  expect summary(plan.with_division(:um2)) == "31174 31174, 31174 31174, covered"
}

test "it goes by the routes at the proposal, while the stage has lost a path" {
  var plan = aimed(:walk_off, 0)
  plan.bench = plan.bench.slid_to(40_000) else panic("it has a stage")
  expect error_budget(plan, plan.branches()) is none
  expect summary(plan) == summary(aimed(:walk_off, 0))
}

expect summary(crossed_delay_line()) == "23928 93976, 23928 61500, cut_by_beam"

expect summary(Plan { ..crossed_delay_line(), target: Target { amount: 691.56 } })
  == "-5024 65024, 0 61500, cut_by_both"

test "a beam that only goes to a dump may be cut off" {
  var plan = crossed_delay_line()
  plan.bench.put("MR5", Part { kind: :dump, hole: hole("A23"), facing: :south, foot: :east })
  expect summary(plan) == "23928 93976, 23928 93976, covered"
}

// A splitter in the walked beam sends some of it through an iris, which clips it after 1 mm.
test "an optic that's lost on the way only matters if a mirror is behind it" {
  var plan = aimed(:walk_off, 0)
  plan.bench.put("BS2", Part { kind: :splitter, hole: hole("K19"), foot: :west })
  plan.bench.put("IR1", Part(:iris(5000), hole("K23"), :west))
  plan.target.amount = 10.5
  expect search_for(plan, solve(plan))?.clear == Readings { from: 21_500, to: 28_500 }
  plan.bench.put("MR3", Part(:mirror(true), hole("K26"), :west))
  expect search_for(plan, solve(plan))?.clear == Readings { from: 24_000, to: 26_000 }
}

// Judges it with the plain tracer, at every `stride` of the part that's clear and at both its ends.
fn expect_true_search(plan: Plan, stride: Int) {
  solution = solve(plan)
  found = search_for(plan, solution)
  expect (found is not none) == (solution is :proposed(it) and it.verdict == :on_target)
  (some(Search { range, clear, coverage }), :proposed(proposal)) = (found, solution) else return
  bench = plan.bench.slid_to(proposal.position) else panic("a proposal is within the travel")
  kept = plain_trace(bench, plan.light.diameter)
  expect range.from <= clear.from <= proposal.position <= clear.to <= range.to
  for reading in clear.from..clear.to by stride { expect is_plainly_clear(plan, kept, reading) }

  expect is_plainly_clear(plan, kept, clear.to)
  step = plan.bench.stage()?.stage.division.micrometres else panic("it has a stage")
  expect [range.from, range.to, clear.from, clear.to].all(it => it % step == 0)
  lost = [clear.from - step, clear.to + step].filter(it => range.from <= it <= range.to)
  expect lost.all(reading => not is_plainly_clear(plan, kept, reading))
  expect coverage == match lost.map(it => plan.bench.slid_to(it) is none) {
    [] => Coverage.covered
    [true] | [true, true] => Coverage.cut_by_travel
    [false] | [false, false] => Coverage.cut_by_beam
    else => Coverage.cut_by_both
  }
}

test "every micrometre that's called clear is, where a beam crosses the stage or is walked off" {
  set_time_limit(3m)
  expect_true_search(each(crossed_delay_line(), aimed(:walk_off, 0)), 1)
}

test "on any bench, the part that's clear is, and ends for the reason that's given" (
  stage: Stage,
  steps: [Growth; 6],
  diameter: Diameter,
  placing: Tolerance,
) {
  set_time_limit(2m)
  plan = grown_plan(stage, steps, diameter, placing)
  expect_true_search(plan, 250)

  // The page works it out with the stage at the proposal.
  :proposed(proposal) = solve(plan) else return
  bench = plan.bench.slid_to(proposal.position) else panic("a proposal is within the travel")
  expect search_for(Plan { ..plan, bench }, solve(plan)) == search_for(plan, solve(plan))
}

test "a division changes no trace or ± figure, and only moves the range out to its marks" (
  division: Division,
  tolerances: Tolerances,
  change: i16,
) {
  for (example, amount) in [(Example.delay_line, 730_000), (Example.michelson, 280_000)] {
    fine = Plan { ..aimed(example, Thousandths.units(amount + Int(change))), tolerances }
    plan = fine.with_division(division)
    expect plan.branches() == fine.branches()
    expect error_budget(plan, plan.branches()) == error_budget(fine, fine.branches())
    was = search_for(fine, solve(fine))?.range else panic("it's within the travel")
    now = search_for(plan, solve(plan))?.range else panic("it's within the travel")
    expect [now.from, now.to].all(it => it % division.micrometres == 0)
    expect [was.from - now.from, now.to - was.to].all(it => 0 <= it < division.micrometres)
  }
}

test "tolerances change no trace, proposal or advice" (
  example: Example,
  tolerances: Tolerances,
  own: Tolerance,
  millimetres: u8,
) {
  plan = aimed(example, Thousandths.units(Int(millimetres) * 4000))
  var loose = Plan { ..plan, tolerances }
  for name, part in plan.bench.parts { loose.bench.put(name, Part { ..part, placing: own }) }

  expect loose.branches() == plan.branches() and solve(loose) == solve(plan)
  :proposed(proposal) = solve(plan) else return
  expect advice(loose, proposal) == advice(plan, proposal)
}

fn advice(plan: Plan, proposal: Proposal) -> (Int, Heading, Stage?)? {
  rebolting_to_reach(plan, proposal).map(it => (it.holes, it.toward, it.bench.stage()?.stage))
}

test "it finds the range on a full table with a hundred branches or more" {
  set_time_limit(3m)
  plan = crowded_plan()
  expect plan.branches().size >= 100 and plan.bench.parts.size >= 180
  expect search_for(plan, solve(plan))?.coverage == Coverage.cut_by_beam
  expect_true_search(plan, 1000)
  expect_true_search(plan.with_division(:um100), 1000)
}
