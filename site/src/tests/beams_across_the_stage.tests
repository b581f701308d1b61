// Beams that run across the stage, which its load cuts off for part of its travel.
import test_tabs { css }
import ../light { Diameter, Light }
import ../marks { Division }
import ../parts { Block, Kind, Part, Stage, Travel }
import ../paths { Reflection }
import ../plan { Pair, Plan }
import ../sketch { hole, off, sketch }
import ../solver { Verdict, solve }
import ../units { Amount, Target, Thousandths }
import ./helpers/page_steps { advice, difference, open_plan }
import ./helpers/plain_solver { expect_advice_if_it_helps, expect_best_answer }

const fold = Kind.mirror(true)

// Path A runs south over the stage's base, in this column. Path B goes to the stage and back, and
// through the cube twice. With A in column 22 and a reading of 50 mm, B − A is −39.494 mm.
fn crossed(column: Int, stage: Stage, amount: Amount) -> Plan {
  bench = sketch([
    ("J6", :laser, :east), ("J12", :splitter, :west), ("J22", :stage(stage), :west),
    ("N12", :detector, :north), ("D12", fold, :east),
    ("D{column}", fold, :south), ("N{column}", :detector, :north),
  ])
  light = Light { surroundings: :vacuum }
  Plan {
    bench,
    light,
    pair: Pair { a: off("BS1"), b: off("BS1", passes: 1) },
    target: Target { amount },
  }
}

fn answer(plan: Plan) -> (Verdict, Int)? {
  :proposed(proposal) = solve(plan) else return none
  (proposal.verdict, proposal.position)
}

// The mount is 24 mm wide and the beam 3 mm, so the readings between 36.5 and 63.5 mm cut it off.
test "a target that would cut the beam off gets the nearer side of the gap" {
  stage = Stage { travel: :long, position: each(0, 100_000) }
  expect answer(crossed(22, stage, -50)) == (Verdict.loses_beam, 36_500)
  expect answer(crossed(22, stage, -30)) == (Verdict.loses_beam, 63_500)
}

// With a 2.9 mm beam, the gap is from 36.55 to 63.45 mm.
test "the sides of the gap are marks" {
  var plan = crossed(22, Stage { travel: :long, position: each(0, 100_000), division: :um100 }, -50)
  plan.light.diameter = 2900
  expect answer(plan) == (Verdict.loses_beam, 36_500)
  plan.target.amount = -30
  expect answer(plan) == (Verdict.loses_beam, 63_500)
}

// Both paths have as much glass, and the exact answer is half a division inside the gap's far side.
fn tied(division: Division) -> Plan {
  var plan = crossed(22, Stage { travel: :long, position: 0, division }, 0)
  plan.bench.put("GL1", Part(:glass(Block {}), hole("G12"), :south))
  plan.target.amount = Thousandths.units(-23_000 - division.micrometres)
  plan
}

test "of two marks that tie, the one beyond the gap is on target, except at 1 µm" {
  expect answer(tied(each(Division.all[1..]))) == (Verdict.on_target, 63_500)
  expect answer(tied(:um1)) == (Verdict.loses_beam, 63_500)
}

test "a stage that has been left in the beam is brought out of it" {
  stage = Stage { travel: :long, position: each(36_501, 50_000, 63_499) }
  expect answer(crossed(22, stage, 20.506)) == (Verdict.on_target, 80_000)
}

// A short stage has 12.5 mm to go each way, and its mount clears a 0.8 mm beam after 12.4 mm.
test "so is one that only clears the beam at the ends of its travel" {
  var plan = crossed(22, Stage { travel: :short, position: 12_500 }, -14.494)
  plan.light.diameter = 800
  expect answer(plan) == (Verdict.on_target, 25_000)
}

test "the page slides the stage out of the beam, to the side that's nearer" with test_tabs {
  tab = open_plan(crossed(22, Stage { travel: :long, position: 50_000 }, -30))
  expect tab.texts(css(".path.side-a span")) == ["Stopped by ST1"]
  expect advice(tab) == [
    "The beam would slip off an optic first",
    "At 63.500 mm, the difference is 17.506 mm over the target.",
    "Slide to 63.500 mm",
  ]
  tab.click("Slide to 63.500 mm")
  expect difference(tab).starts_with("−12.494 mm")
}

test "wherever a beam crosses the stage, no position that keeps it is nearer the target" (
  travel: Travel,
  start: u8,
  goal: u8,
  diameter: Diameter,
  division: Division,
) {
  set_time_limit(2m)
  for column in 20..=24 {
    stage = Stage { travel, position: travel.length * Int(start) / 255 }

    // Each column lengthens path A by 25 mm, and the goal runs a little past both ends.
    change = 2 * (travel.length * Int(goal) / 230 - travel.length / 2 - 1000)
    amount = Thousandths.units(-39_494 - 25_000 * (column - 22) + change)
    plan = crossed(column, stage, amount)
    light = Light { ..plan.light, diameter: 100 + diameter % 9900 }
    for marks in Set.of([Division.um1, division]) {
      proposal = expect_best_answer(Plan { ..plan, light }.with_division(marks))

      // A short stage can only get out of a thin beam that crosses its middle.
      expect proposal is not none or (travel == :short and column == 22 and light.diameter > 1000)
    }
  }
}

// A splitter at D22 sends path A south in column 22, and what it lets through comes down column 23
// to a mirror. A 1 mm beam on each side leaves the mount just one place between them.
test "it finds the one position between two beams, and can go on from there" {
  var plan = crossed(23, Stage { travel: :long, position: 0 }, -30)
  plan.light.diameter = 1000
  plan.bench.put("BS2", Part { kind: :splitter, hole: hole("D22"), facing: :south, foot: :north })
  plan.bench.put("PD3", Part(:detector, hole("N22"), :north))
  plan.bench.put("PD2", Part(:mirror(false), hole("N23"), :north))
  plan.pair = Pair {
    a: :reflects_off([Reflection { splitter: "BS1" }, Reflection { splitter: "BS2" }]),
    b: off("BS1", passes: 1),
  }

  expect answer(plan) == (Verdict.loses_beam, 62_500)
  plan.bench = plan.bench.slid_to(62_500) else panic("it has a stage")
  plan.target.amount = 40
  expect answer(plan) == (Verdict.on_target, 95_000)
}

// The stage's 45° mirror walks the beam east, and a loop brings some of it back across the stage as
// far to the west, and on to the mirror at F14 again. So they clear each other in 6.25 mm.
test "it finds the far side of a beam that the stage walks the other way" {
  bench = sketch([
    ("J5", :laser, :east),
    ("J9", :splitter, :west),
    ("B9", :detector, :south),
    ("N9", :detector, :north),
    ("J17", :stage(Stage { load: :left, position: 31_400 }), :west),
    ("F17", :splitter, :south),
    ("C17", :mirror(false), :south),
    ("F14", :mirror(false), :east),
    ("F22", fold, :south),
    ("N22", fold, :west),
    ("N17", fold, :north),
  ])
  light = Light { diameter: 1000, surroundings: :vacuum }
  plan = Plan {
    bench,
    light,
    pair: Pair { a: off("BS1"), b: off("BS1", passes: 1) },
    target: Target { amount: 680 },
  }

  expect expect_best_answer(plan)?.position == 18_750
}

// With A in column 24, the beam is over the last 13.5 mm of the travel, and 60 mm needs a reading
// of 124.747 mm. With A in column 22, the stage has been left in the beam, and 110 mm needs the
// same.
test "a target that's out of travel gets advice, though a beam crosses the stage" with test_tabs {
  stage = Stage { travel: :long, position: 50_000 }
  (plan, reached) = each((crossed(24, stage, 60), "60.000"), (crossed(22, stage, 110), "110.000"))
  tab = open_plan(plan)
  tab.click("Bolt it 3 holes east, and solve")
  expect difference(tab).starts_with("{reached} mm") and tab.value("Stage reading") == "49.747"
}

test "wherever a beam crosses the stage, there's advice just if other holes would do" (
  travel: Travel,
  start: u8,
  goal: i8,
  division: Division,
) {
  set_time_limit(2m)
  for column in 20..=24 {
    stage = Stage { travel, position: travel.length * Int(start) / 255 }
    for marks in Set.of([Division.um1, division]) {
      plan = crossed(column, stage.with_division(marks), Thousandths.units(Int(goal) * 3001))
      if solve(plan) is :proposed(proposal) { expect_advice_if_it_helps(plan, proposal) }
    }
  }
}
