// Advice to rebolt the stage, held against the plain tracer: first for a target that's out of
// reach, and then for a range that isn't covered.
import ./examples { Example }
import ./light { Light }
import ./marks { Division }
import ./parts { Travel }
import ./plan { Pair }
import ./sketch { hole, off, sketch }
import ./tests/helpers/plain_solids { expect_solids_stop_beams }
import ./tests/helpers/plain_solver {
  expect_advice_if_it_helps, expect_best_answer, is_plainly_clear, plain_error,
}
import ./tests/helpers/plain_tracer { plain_trace }
import ./tests/helpers/sample_plans {
  aimed, aimed_at_reading, aimed_in_vacuum, bare_michelson, crossed_delay_line, folded_arm,
}
import ./tolerances { Tolerance, Tolerances }
import ./units { Target, Thousandths }

fn advice(plan: Plan) -> (Int, Heading, Text, Int)? {
  :proposed(proposal) = solve(plan) else return none
  rebolting = try rebolting_to_reach(plan, proposal)
  mounted = try rebolting.bench.stage()
  (rebolting.holes, rebolting.toward, mounted.part.hole.label(), mounted.stage.position)
}

expect advice(aimed_in_vacuum(bare_michelson(), 410)) == (2, Heading.east, "J26", 30_000)
expect advice(aimed_in_vacuum(bare_michelson(), 0)) == (6, Heading.west, "J18", 25_000)

// Mid-travel would put the stage over the edge for the first, and no hole will do for the second.
expect advice(aimed_in_vacuum(bare_michelson(), 540)) == (4, Heading.east, "J28", 45_000)
expect advice(aimed_in_vacuum(bare_michelson(), 551)) is none

// The stage fits from J16 to J28, which with its travel gives differences from −150 to 550 mm.
test "a target that's out of travel gets advice just if some holes would reach it" (change: i16) {
  micrometres = 200_000 + Int(change) * 12
  plan = aimed_in_vacuum(bare_michelson(), Thousandths.units(micrometres))
  proposal = expect_best_answer(plan) else panic("it got no proposal")
  if 249_999 <= micrometres <= 350_001 { return }
  expect proposal.verdict == :out_of_travel
  rebolting = rebolting_to_reach(plan, proposal) else {
    expect not (-150_000 <= micrometres <= 550_000)
    return
  }

  error = plain_error(plan, plain_trace(plan.bench, 3000), plain_trace(rebolting.bench, 3000))
  expect error is some(-1_000_000..=1_000_000)
}

// A 45° mirror that was moved by a whole hole would miss the next mirror.
expect advice(aimed_in_vacuum(folded_arm(), 400)) is none

// One hole further east, the same reading would send the beam to MR3.
test "a stage that's at the end of its travel is rebolted, though a spare mirror stands by" {
  var plan = aimed_in_vacuum(folded_arm(), 306)
  stage = Stage { load: :left, position: 50_000 }
  plan.bench.put("ST1", Part(:stage(stage), hole("J17"), :west))
  plan.bench.put("MR3", Part(:mirror(false), hole("D19"), :south))
  expect advice(plan) == (1, Heading.east, "J18", 28_000)
}

test "a 45° mirror at either end of its travel gets advice just if other holes would do" (
  is_at_far_end: Bool,
  spare: Kind,
  change: i8,
) {
  var plan = aimed_in_vacuum(folded_arm(), Thousandths.units(300_000 + Int(change) * 200))
  (label, position) = if is_at_far_end { ("J17", 50_000) } else { ("J19", 0) }
  plan.bench.put("ST1", Part(:stage(Stage { load: :left, position }), hole(label), :west))
  for beside in ["D17", "D19"] {
    plan.bench.put(beside, Part(spare, hole(beside), :south)) catch _ { continue }
  }

  proposal = expect_best_answer(plan) else panic("it got no proposal")
  expect_advice_if_it_helps(plan, proposal)
}

// The stage's arm runs south, at the laser or past either end of it, and something else stands by.
test "no proposal and no advice sends a beam through anything solid" (
  stray: Kind,
  facing: Heading,
  light: Light,
  millimetres: u8,
) {
  for column in 5..=11 {
    var bench = sketch([
      ("J10", :laser, :east), ("J14", :splitter, :west), ("J20", :mirror(false), :west),
      ("B14", :mirror(true), :south), ("B{column}", :mirror(true), :east),
      ("P14", :detector, :north), ("F{column}", :stage(Stage {}), :north),
    ])
    bench.put("stray", Part(stray, hole("L5"), facing)) catch :only_one(_) {}
    target = Target { amount: Thousandths.units(500_000 + Int(millimetres) * 2500) }
    plan = Plan { bench, light, pair: Pair { a: off("BS1", passes: 1), b: off("BS1") }, target }
    :proposed(proposal) = solve(plan) else continue
    slid = bench.slid_to(proposal.position) else panic("a proposal is within the travel")
    expect_solids_stop_beams(slid, light.radius())
    if rebolting_to_reach(plan, proposal) is some(moved) {
      expect_solids_stop_beams(moved.bench, light.radius())
    }
  }
}

// The holes, and the reading there.
fn offer(plan: Plan) -> (Int, Heading, Int)? {
  :proposed(proposal) = solve(plan) else return none
  move = try rebolting_to_cover(plan, proposal, try search_for(plan, solve(plan)))
  (move.holes, move.toward, try move.bench.stage()?.stage.position)
}

expect offer(aimed(:michelson, 328)) == (1, Heading.east, 24_453)
expect offer(aimed(:michelson, 230)) == (1, Heading.west, 25_466)
expect offer(each(Example.michelson.plan(), aimed(:walk_off, 0), crossed_delay_line())) is none

// The delay line, with a range of 14.024 mm each way.
fn loose_delay_line(reading: Int) -> Plan {
  aimed_at_reading(
    Plan { ..Example.delay_line.plan(), tolerances: Tolerances { placing: 2000 } },
    reading,
  )
}

test "it takes the holes that are nearest mid-travel, then the fewest, and then any that fit" {
  expect offer(loose_delay_line(87_501)) == (2, Heading.east, 37_501)
  expect offer(loose_delay_line(87_500)) == (1, Heading.east, 62_500)
  expect offer(loose_delay_line(12_500)) == (1, Heading.west, 37_500)
  var plan = loose_delay_line(99_000)
  plan.bench.put("BD2", Part(:dump, hole("D27"), :west))
  expect offer(plan) == (1, Heading.east, 74_000)
  plan.bench.put("BD2", Part(:dump, hole("D26"), :west))
  expect offer(plan) is none
}

// Tries every hole on the stage's line, and judges each with the plain tracer.
fn plain_offer(plan: Plan) -> (Int, Heading, Int)? {
  :proposed(proposal) = solve(plan) else return none
  search = try search_for(plan, solve(plan))
  if search.coverage == :covered { return none }
  mounted = try plan.bench.stage()
  (facing, travel) = (mounted.part.facing, mounted.stage.travel.length)
  kept = plain_trace(try plan.bench.slid_to(proposal.position), plan.light.diameter)
  var offers = List<(Int, Heading, Int)>()
  for holes in -30..=30 {
    var moved = plan
    part = Part { ..mounted.part, hole: mounted.part.hole.moved(facing, holes) }
    moved.bench.put(mounted.name, part) catch _ { continue }
    (from, to) = (search.range.from + holes * 25_000, search.range.to + holes * 25_000)
    readings = List.filled_by(51, i => from + (to - from) * i / 50)
    if not readings.all(reading => is_plainly_clear(moved, kept, reading)) { continue }
    toward = if holes > 0 { facing } else { facing.opposite() }
    offers.push((holes.abs(), toward, proposal.position + holes * 25_000))
  }

  offers.min_by(((holes, _, reading)) => ((reading - travel / 2).abs(), holes))
}

test "there's an offer just if some holes would cover the range, and it's the best" (
  is_crossed: Bool,
  travel: Travel,
  placing: Tolerance,
  goal: u8,
  dump: u8,
  division: Division,
) {
  set_time_limit(2m)
  var plan = if is_crossed { crossed_delay_line() } else { Example.delay_line.plan() }
  plan.tolerances.placing = placing / 2
  stage = Stage { load: :pair, travel, position: 0 }
  plan.bench.put("ST1", Part(:stage(stage), hole("D{20 + goal % 5}"), :west))
  plan.bench.put("BD2", Part(:dump, hole("D{16 + dump % 14}"), :west)) catch _ {}
  for reading in [Int(goal) * 50, travel.length - Int(goal) * 50] {
    for marks in Set.of([Division.um1, division]) {
      aimed_there = aimed_at_reading(plan, reading).with_division(marks)
      expect offer(aimed_there) == plain_offer(aimed_there)
    }
  }
}
