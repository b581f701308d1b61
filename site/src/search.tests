// The search range and the part of it that's clear, held against the plain tracer.
import ./examples { Example }
import ./grid { Heading }
import ./light { Diameter }
import ./marks { Division }
import ./parts { Part, Stage, Travel }
import ./sketch { hole }
import ./solver { suggest_rebolting }
import ./tests/helpers/bench_growth { Growth }
import ./tests/helpers/plain_solver { plain_error }
import ./tests/helpers/plain_tracer { PlainBranch, plain_trace }
import ./tests/helpers/sample_plans {
  aimed, aimed_at_reading, crossed_delay_line, crowded_plan, grown_plan,
}
import ./tolerances { Tolerance, Tolerances }
import ./units { Target, Thousandths }

// The range, the part that's clear, and why.
fn summary(plan: Plan) -> Text {
  Search { range, clear, coverage } = search_for(plan, solve(plan)) else return "none"
  "{range.from} {range.to}, {clear.from} {clear.to}, {coverage.name}"
}

expect summary(Example.delay_line.plan()) == "55428 62476, 55428 62476, covered"
expect summary(aimed(:michelson, 328)) == "47400 51506, 47400 50000, cut_by_travel"
expect summary(aimed(:michelson, 230)) == "-1587 2519, 0 2519, cut_by_travel"
expect summary(aimed(:walk_off, 0)) == "20000 30000, 21500 28500, cut_by_beam"
expect summary(each(Example.walk_off, Example.cavity, Example.blank).plan()) == "none"
expect summary(aimed(:michelson, 400)) == "none"

test "a range that just reaches the end of the travel is covered" {
  plan = aimed(:michelson, 329.094)
  expect summary(Plan { ..plan, tolerances: Tolerances { placing: 0, glass: 0 } })
    == "50000 50000, 50000 50000, covered"
  expect summary(Plan { ..plan, tolerances: Tolerances { placing: 0, glass: 1 } })
    == "49999 50001, 49999 50000, cut_by_travel"
}

test "each end of the range goes out to a mark, and each end of the clear part goes in to one" {
  expect summary(aimed(:michelson, 230).with_division(:um100))
    == "-1600 2600, 0 2600, cut_by_travel"
  var plan = aimed(:walk_off, 0.001).with_division(:um100)
  plan.light.diameter = 2860
  expect summary(plan) == "20000 30100, 21500 28500, cut_by_beam"
}

// The beam slips off beyond 28.570 mm, and the range ends at 28.510 mm.
test "a range isn't covered if the mark that it goes out to loses the beam" {
  var plan = Plan { ..aimed(:walk_off, 3.5), tolerances: Tolerances { placing: 1, glass: 0 } }
  plan.light.diameter = 2860
  expect summary(plan.with_division(:um50)) == "28450 28550, 28450 28550, covered"
  expect summary(plan.with_division(:um100)) == "28400 28600, 28400 28500, cut_by_beam"
}

// The exact answer is 31.1735 mm.
test "sliding to the proposal doesn't change a range that's measured from half a micrometre" {
  var plan = Plan { ..aimed(:michelson, 312.347), tolerances: Tolerances { placing: 0, glass: 0 } }
  plan.bench.remove("GL1")
  plan.light.surroundings = :vacuum
  plan.bench = plan.bench.slid_to(each(0, 31_174, 50_000)) else panic("it has a stage")
  expect summary(plan.with_division(:um2)) == "31174 31174, 31174 31174, covered"
}

test "it goes by the routes at the proposal, while the stage has lost a path" {
  var plan = aimed(:walk_off, 0)
  plan.bench = plan.bench.slid_to(40_000) else panic("it has a stage")
  expect error_budget(plan, plan.branches()) is none
  expect summary(plan) == summary(aimed(:walk_off, 0))
}

expect summary(crossed_delay_line()) == "23928 93976, 23928 61500, cut_by_beam"

expect summary(Plan { ..crossed_delay_line(), target: Target { amount: 691.56 } })
  == "-5024 65024, 0 61500, cut_by_both"

test "a beam that only goes to a dump may be cut off" {
  var plan = crossed_delay_line()
  plan.bench.put("MR5", Part { kind: :dump, hole: hole("A23"), facing: :south, foot: :east })
  expect summary(plan) == "23928 93976, 23928 93976, covered"
}

// A splitter in the walked beam sends some of it through an iris, which clips it after 1 mm.
test "an optic that's lost on the way only matters if a mirror is behind it" {
  var plan = aimed(:walk_off, 0)
  plan.bench.put("BS2", Part { kind: :splitter, hole: hole("K19"), foot: :west })
  plan.bench.put("IR1", Part(:iris(5000), hole("K23"), :west))
  plan.target.amount = 10.5
  expect search_for(plan, solve(plan))?.clear == Readings { from: 21_500, to: 28_500 }
  plan.bench.put("MR3", Part(:mirror(true), hole("K26"), :west))
  expect search_for(plan, solve(plan))?.clear == Readings { from: 24_000, to: 26_000 }
}

fn is_plainly_clear(plan: Plan, lit: [PlainBranch], reading: Int) -> Bool {
  bench = plan.bench.with_division(:um1).slid_to(reading) else return false
  plain_error(plan, lit, plain_trace(bench, plan.light.diameter)) is not none
}

// Judges it with the plain tracer, at every `stride` of the part that's clear and at both its ends.
fn expect_true_search(plan: Plan, stride: Int) {
  solution = solve(plan)
  found = search_for(plan, solution)
  expect (found is not none) == (solution is :proposed(it) and it.verdict == :on_target)
  (some(Search { range, clear, coverage }), :proposed(proposal)) = (found, solution) else return
  bench = plan.bench.slid_to(proposal.position) else panic("a proposal is within the travel")
  lit = plain_trace(bench, plan.light.diameter)
  expect range.from <= clear.from <= proposal.position <= clear.to <= range.to
  for reading in clear.from..clear.to by stride { expect is_plainly_clear(plan, lit, reading) }

  expect is_plainly_clear(plan, lit, clear.to)
  step = plan.bench.stage()?.stage.division.micrometres else panic("it has a stage")
  expect [range.from, range.to, clear.from, clear.to].all(it => it % step == 0)
  lost = [clear.from - step, clear.to + step].filter(it => range.from <= it <= range.to)
  expect lost.all(reading => not is_plainly_clear(plan, lit, reading))
  expect coverage == match lost.map(it => plan.bench.slid_to(it) is none) {
    [] => Coverage.covered
    [true] | [true, true] => Coverage.cut_by_travel
    [false] | [false, false] => Coverage.cut_by_beam
    else => Coverage.cut_by_both
  }
}

test "every micrometre that's called clear is, where a beam crosses the stage or is walked off" {
  set_time_limit(3m)
  expect_true_search(each(crossed_delay_line(), aimed(:walk_off, 0)), 1)
}

test "on any bench, the part that's clear is, and ends for the reason that's given" (
  stage: Stage,
  steps: [Growth; 6],
  diameter: Diameter,
  placing: Tolerance,
) {
  set_time_limit(2m)
  plan = grown_plan(stage, steps, diameter, placing)
  expect_true_search(plan, 250)

  // The page works it out with the stage at the proposal.
  :proposed(proposal) = solve(plan) else return
  bench = plan.bench.slid_to(proposal.position) else panic("a proposal is within the travel")
  expect search_for(Plan { ..plan, bench }, solve(plan)) == search_for(plan, solve(plan))
}

test "a division changes no trace or ± figure, and only moves the range out to its marks" (
  division: Division,
  tolerances: Tolerances,
  change: i16,
) {
  for (example, amount) in [(Example.delay_line, 730_000), (Example.michelson, 280_000)] {
    fine = Plan { ..aimed(example, Thousandths.units(amount + Int(change))), tolerances }
    plan = fine.with_division(division)
    expect plan.branches() == fine.branches()
    expect error_budget(plan, plan.branches()) == error_budget(fine, fine.branches())
    was = search_for(fine, solve(fine))?.range else panic("it's within the travel")
    now = search_for(plan, solve(plan))?.range else panic("it's within the travel")
    expect [now.from, now.to].all(it => it % division.micrometres == 0)
    expect [was.from - now.from, now.to - was.to].all(it => 0 <= it < division.micrometres)
  }
}

test "tolerances change no trace, proposal or advice" (
  example: Example,
  tolerances: Tolerances,
  own: Tolerance,
  millimetres: u8,
) {
  plan = aimed(example, Thousandths.units(Int(millimetres) * 4000))
  var loose = Plan { ..plan, tolerances }
  for name, part in plan.bench.parts { loose.bench.put(name, Part { ..part, placing: own }) }

  expect loose.branches() == plan.branches() and solve(loose) == solve(plan)
  :proposed(proposal) = solve(plan) else return
  expect advice(loose, proposal) == advice(plan, proposal)
}

fn advice(plan: Plan, proposal: Proposal) -> (Int, Heading, Stage?)? {
  suggest_rebolting(plan, proposal).map(it => (it.holes, it.toward, it.bench.stage()?.stage))
}

// The holes, and the reading there.
fn offer(plan: Plan) -> (Int, Heading, Int)? {
  :proposed(proposal) = solve(plan) else return none
  move = try rebolting_to_cover(plan, proposal, try search_for(plan, solve(plan)))
  (move.holes, move.toward, try move.bench.stage()?.stage.position)
}

expect offer(aimed(:michelson, 328)) == (1, Heading.east, 24_453)
expect offer(aimed(:michelson, 230)) == (1, Heading.west, 25_466)
expect offer(each(Example.michelson.plan(), aimed(:walk_off, 0), crossed_delay_line())) is none

// The delay line, with a range of 14.024 mm each way.
fn loose_delay_line(reading: Int) -> Plan {
  aimed_at_reading(
    Plan { ..Example.delay_line.plan(), tolerances: Tolerances { placing: 2000 } },
    reading,
  )
}

test "it takes the holes that are nearest mid-travel, then the fewest, and then any that fit" {
  expect offer(loose_delay_line(87_501)) == (2, Heading.east, 37_501)
  expect offer(loose_delay_line(87_500)) == (1, Heading.east, 62_500)
  expect offer(loose_delay_line(12_500)) == (1, Heading.west, 37_500)
  var plan = loose_delay_line(99_000)
  plan.bench.put("BD2", Part(:dump, hole("D27"), :west))
  expect offer(plan) == (1, Heading.east, 74_000)
  plan.bench.put("BD2", Part(:dump, hole("D26"), :west))
  expect offer(plan) is none
}

// Tries every hole on the stage's line, and judges each with the plain tracer.
fn plain_offer(plan: Plan) -> (Int, Heading, Int)? {
  :proposed(proposal) = solve(plan) else return none
  search = try search_for(plan, solve(plan))
  if search.coverage == :covered { return none }
  mounted = try plan.bench.stage()
  (facing, travel) = (mounted.part.facing, mounted.stage.travel.length)
  lit = plain_trace(try plan.bench.slid_to(proposal.position), plan.light.diameter)
  var offers = List<(Int, Heading, Int)>()
  for holes in -30..=30 {
    var moved = plan
    part = Part { ..mounted.part, hole: mounted.part.hole.moved(facing, holes) }
    moved.bench.put(mounted.name, part) catch _ { continue }
    (from, to) = (search.range.from + holes * 25_000, search.range.to + holes * 25_000)
    readings = List.filled_by(51, i => from + (to - from) * i / 50)
    if not readings.all(reading => is_plainly_clear(moved, lit, reading)) { continue }
    toward = if holes > 0 { facing } else { facing.opposite() }
    offers.push((holes.abs(), toward, proposal.position + holes * 25_000))
  }

  offers.min_by(((holes, _, reading)) => ((reading - travel / 2).abs(), holes))
}

test "there's an offer just if some holes would cover the range, and it's the best" (
  is_crossed: Bool,
  travel: Travel,
  placing: Tolerance,
  goal: u8,
  dump: u8,
  division: Division,
) {
  set_time_limit(2m)
  var plan = if is_crossed { crossed_delay_line() } else { Example.delay_line.plan() }
  plan.tolerances.placing = placing / 2
  stage = Stage { load: :pair, travel, position: 0 }
  plan.bench.put("ST1", Part(:stage(stage), hole("D{20 + goal % 5}"), :west))
  plan.bench.put("BD2", Part(:dump, hole("D{16 + dump % 14}"), :west)) catch _ {}
  for reading in [Int(goal) * 50, travel.length - Int(goal) * 50] {
    for marks in Set.of([Division.um1, division]) {
      aimed_there = aimed_at_reading(plan, reading).with_division(marks)
      expect offer(aimed_there) == plain_offer(aimed_there)
    }
  }
}

test "it finds the range on a full table with a hundred branches or more" {
  set_time_limit(3m)
  plan = crowded_plan()
  expect plan.branches().size >= 100 and plan.bench.parts.size >= 180
  expect search_for(plan, solve(plan))?.coverage == Coverage.cut_by_beam
  expect_true_search(plan, 1000)
  expect_true_search(plan.with_division(:um100), 1000)
}
