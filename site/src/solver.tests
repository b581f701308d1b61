// The solver's proposals, held against the plain solver.
import ./examples { Example }
import ./light { Light }
import ./marks { Division }
import ./parts { Part, Stage }
import ./plan { likely_pair }
import ./sketch { hole, off }
import ./tests/helpers/bench_growth { Growth }
import ./tests/helpers/plain_solver { expect_best_answer }
import ./tests/helpers/sample_plans {
  aimed_in_vacuum, bare_michelson, folded_arm, folded_arm_with_cavities,
  folded_arm_with_side_mirror, grown_interferometer,
}
import ./units { Target }

fn summary(plan: Plan) -> (Verdict, Int, Int)? {
  :proposed(proposal) = solve(plan) else return none
  (proposal.verdict, proposal.position, proposal.error / 1_000_000)
}

expect summary(aimed_in_vacuum(bare_michelson(), 312.346)) == (Verdict.on_target, 31_173, 0)
expect summary(aimed_in_vacuum(bare_michelson(), 350)) == (Verdict.on_target, 50_000, 0)
expect summary(aimed_in_vacuum(bare_michelson(), 350.002)) == (Verdict.out_of_travel, 50_000, -2)

expect summary(aimed_in_vacuum(bare_michelson(), -99_999))
  == (Verdict.out_of_travel, 0, 100_249_000)

test "the stage can be in path A, and can start from either end" {
  plan = aimed_in_vacuum(bare_michelson(), -290)
  bench = plan.bench.slid_to(each(0, 50_000)) else panic("it has a stage")
  swapped = Plan { ..plan, bench, pair: plan.pair?.swapped() }
  expect summary(swapped) == (Verdict.on_target, 20_000, 0)
}

test "any target gets the best answer, to the micrometre" (start: u8, change: i16) {
  var plan = aimed_in_vacuum(bare_michelson(), units.Thousandths.units(300_000 + Int(change)))
  plan.bench = plan.bench.slid_to(Int(start) * 196) else panic("that's in its travel")
  expect expect_best_answer(plan)?.verdict == Verdict.on_target
}

test "and the best mark, from either side" (division: Division, start: u8, change: i16) {
  var plan = aimed_in_vacuum(bare_michelson(), units.Thousandths.units(300_000 + Int(change)))
  plan.bench = plan.bench.slid_to(Int(start) * 196) else panic("that's in its travel")
  expect expect_best_answer(plan.with_division(division))?.verdict == Verdict.on_target
}

test "an end of the travel is on target for half a division beyond it" {
  plan = bare_michelson().with_division(:um100)
  expect summary(aimed_in_vacuum(plan, 350.1)) == (Verdict.on_target, 50_000, -100)
  expect summary(aimed_in_vacuum(plan, 350.101)) == (Verdict.out_of_travel, 50_000, -101)
  expect summary(aimed_in_vacuum(plan, 249.9)) == (Verdict.on_target, 0, 100)
  expect summary(aimed_in_vacuum(plan, 249.899)) == (Verdict.out_of_travel, 0, 101)
}

test "it says why there's nothing to solve" {
  var plan = bare_michelson()
  expect solve(Plan { ..plan, pair: none }) == :unsolvable(:no_pair)
  plan.bench.remove("ST1")
  expect solve(plan) == :unsolvable(:no_stage)
  plan.bench.put("MR2", Part { kind: :mirror(false), hole: hole("J20"), facing: :west })
  plan.bench.put("ST1", Part { kind: :stage(Stage {}), hole: hole("C22") })
  expect solve(plan) == :unsolvable(:no_effect)
}

// A 3 mm beam has 3.5 mm to spare on a 10 mm detector. Sliding lengthens two legs and shortens the
// one between them, so the path grows by just what the stage moves.
test "it stops where the beam would slip off a detector" {
  expect summary(aimed_in_vacuum(Example.walk_off.plan(), 3)) == (Verdict.on_target, 28_000, 0)
  expect summary(aimed_in_vacuum(Example.walk_off.plan(), 20))
    == (Verdict.loses_beam, 28_500, -16_500)
}

// This beam slips off beyond 28.570 mm.
test "it stops at the last mark that keeps the beam, though the exact answer would keep it too" {
  var plan = aimed_in_vacuum(Example.walk_off.plan(), 3.55).with_division(:um100)
  plan.light.diameter = 2860
  expect summary(plan) == (Verdict.on_target, 28_500, -50)
  plan.target.amount = 3.56
  expect summary(plan) == (Verdict.loses_beam, 28_500, -60)
  expect summary(plan.with_division(:um20)) == (Verdict.on_target, 28_560, 0)
}

test "a beam that fills its detector leaves one position, and that's proposed" {
  var plan = aimed_in_vacuum(Example.walk_off.plan(), 0)
  plan.light.diameter = 10_000
  expect summary(plan) == (Verdict.on_target, 25_000, 0)
  plan.target.amount = 3
  expect summary(plan) == (Verdict.loses_beam, 25_000, -3000)
}

expect summary(aimed_in_vacuum(folded_arm(), 340)) == (Verdict.loses_beam, 33_500, -23_000)

test "it keeps the beam on a mirror that neither path uses" {
  var plan = aimed_in_vacuum(folded_arm(), 360)
  plan.bench.put("BS2", Part { kind: :splitter, hole: hole("F18") })
  expect summary(plan) is some((:loses_beam, 32_500, _))
  plan.bench.put("MR3", Part { kind: :mirror(true), hole: hole("F25"), facing: :west })
  expect summary(plan) is some((:loses_beam, 30_571, _))

  // It does so even if the stage has already been slid too far.
  plan.bench = plan.bench.slid_to(each(32_000, 50_000)) else panic("it has a stage")
  expect summary(plan) is some((:loses_beam, 30_571, _))
}

test "a bench can be laid out for the end of the travel, with another mirror lit at its middle" {
  var plan = aimed_in_vacuum(folded_arm(), 346)
  plan.bench.put("MR3", Part(:mirror(false), hole("D19"), :south))
  plan.bench = plan.bench.slid_to(50_000) else panic("it has a stage")
  expect summary(plan) == (Verdict.on_target, 48_000, 0)
}

// It has a long stage, whose mirror is over J18 at this reading.
fn long_arm_with_side_mirror(aligned_at: Int, walk: Int) -> Plan {
  var plan = folded_arm_with_side_mirror()
  stage = Stage { load: :left, travel: :long, position: aligned_at + walk }
  plan.bench.put("ST1", Part(:stage(stage), hole("J{20 - aligned_at / 25_000}"), :west))
  plan
}

test "it brings a beam back to its mirror on a bench that isn't laid out for mid-travel" {
  plan = aimed_in_vacuum(long_arm_with_side_mirror(75_000, each(0, 7000)), 334)
  expect summary(plan) is some((:loses_beam, 80_571, _))
}

test "whichever reading a bench is laid out for, no mirror is left dark" (
  walk: i8,
  change: i8,
  diameter: light.Diameter,
) {
  set_time_limit(2m)
  for aligned_at in [25_000, 50_000, 75_000] {
    amount = units.Thousandths.units(321_000 + Int(change) * 150)
    var plan = aimed_in_vacuum(long_arm_with_side_mirror(aligned_at, Int(walk) * 80), amount)
    plan.light.diameter = 100 + diameter % 9900
    expect expect_best_answer(plan) is not none
  }
}

test "no position that keeps the beam is nearer the target" (
  stage: Stage,
  steps: [Growth; 4],
  millimetres: i8,
) {
  set_time_limit(2m)
  bench = grown_interferometer(stage, steps)
  target = Target { amount: units.Thousandths.units(Int(millimetres) * 3000) }
  _ = expect_best_answer(Plan { bench, pair: likely_pair(trace_bench(bench, 1500)), target })
}

// A target that's this many micrometres more than the difference as it stands.
fn nudged(plan: Plan, micrometres: Int) -> Plan {
  difference = plan.pair?.difference(plan.branches(), plan.light) else panic("both paths are lit")
  amount = units.Thousandths.units(difference / 1_000_000 + micrometres)
  Plan { ..plan, target: Target { amount } }
}

// Each has a stage in path B, and both paths reach a detector at mid-travel.
fn working_plans() -> List<Plan> {
  [Example.delay_line.plan(), Example.michelson.plan(), Example.walk_off.plan(), folded_arm()]
}

test "a bench that works gets a proposal, from wherever its stage has been left" (
  light: Light,
  start: u8,
  change: i16,
  is_swapped: Bool,
  division: Division,
) {
  set_time_limit(2m)
  for example in working_plans() {
    var plan = Plan { ..example, light: Light { ..light, diameter: 100 + light.diameter % 5900 } }
    if is_swapped { plan.pair = plan.pair?.swapped() }
    plan = nudged(plan, Int(change) * 3)
    travel = plan.bench.stage()?.stage.travel.length else panic("it has a stage")
    plan.bench = plan.bench.slid_to(travel * Int(start) / 255) else panic("that's in its travel")
    proposal = expect_best_answer(plan) else panic("it got no proposal")
    if proposal.verdict == :on_target { expect proposal.error.abs() <= 1_000_285 }
    by_marks = expect_best_answer(plan.with_division(division)) else panic("it got no proposal")
    expect (by_marks.position - proposal.position).abs() < division.micrometres
  }
}

test "it solves a bench with a hundred branches or more" {
  plan = aimed_in_vacuum(folded_arm_with_cavities(), 900)
  expect plan.branches().size >= 100
  expect summary(plan) is some((:loses_beam, _, _))
}
